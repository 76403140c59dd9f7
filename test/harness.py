"""Helpers for the scripts, which start the built server and talk to it."""
import json
import os
import socket
import subprocess
import threading
import time

PORT = int(os.environ["PORT"])
TOKEN = "0123456789abcdef0123"


def start_server(**settings):
    server = subprocess.Popen(
        [os.environ["PROGRAM"], "--listen", f"127.0.0.1:{PORT}"],
        env={**os.environ, "MAP_TOKENS": f"test:{TOKEN}", **settings},
        stdout=subprocess.PIPE,
    )
    assert server.stdout.readline().startswith(b"listening")
    return server


def stop_server(server):
    server.terminate()
    assert server.wait(60) == 0


def megabytes_at_rest(server):
    """Returns the memory that the server holds, once it has given none back for 8 s. It keeps
    what it has freed for about 2 s."""
    readings = []
    while len(readings) < 17 or readings[-17] - readings[-1] > 1:
        with open(f"/proc/{server.pid}/statm") as pages:
            readings.append(int(pages.read().split()[1]) * os.sysconf("SC_PAGE_SIZE") // 10**6)
        time.sleep(0.5)
    return readings[-1]


class Client:
    def __init__(self):
        self.socket = socket.create_connection(("127.0.0.1", PORT), timeout=120)
        self.replies = self.socket.makefile("rb")
        self.times = []

    def send(self, line):
        began = time.monotonic()
        self.socket.sendall(line.encode() + b"\n")
        reply = self.replies.readline()
        self.times.append(time.monotonic() - began)
        return json.loads(reply)

    def stage(self, lines):
        """Begins an update that's small enough for its receipts to wait until it's all sent."""
        self.socket.sendall("\n".join([f"UPDATE {TOKEN}", *lines, ""]).encode())
        for staged in range(len(lines) + 1):
            assert json.loads(self.replies.readline()) == {"staged": staged}

    def commit(self, lines):
        self.stage(lines)
        assert "version" in self.send("COMMIT")


def update(lines):
    """Sends an update without waiting for each reply. Returns the first that isn't a receipt."""
    client = Client()
    text = "\n".join([f"UPDATE {TOKEN}", *lines, "COMMIT\n"]).encode()
    sender = threading.Thread(target=client.socket.sendall, args=(text,))
    sender.start()
    reply = next(json.loads(line) for line in client.replies if not line.startswith(b'{"staged"'))
    sender.join()
    return reply


def line_of(command, **fields):
    return f"{command} {json.dumps(fields, ensure_ascii=False, separators=(',', ':'))}"
