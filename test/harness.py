"""Helpers for the scripts, which start the built server and talk to it."""
import json
import os
import shutil
import socket
import subprocess
import tempfile
import threading
import time
from contextlib import contextmanager
from typing import Any, NamedTuple

PROGRAM = os.path.abspath(os.environ["PROGRAM"])
PORT = int(os.environ["PORT"])  # The next few are free too.
TOKEN = "0123456789abcdef0123"


def line_of(command, **fields):
    return f"{command} {json.dumps(fields, ensure_ascii=False, separators=(',', ':'))}"


class Client:
    """One connection, of a display or a supplier. `times` has the seconds that each send took."""

    def __init__(self, server):
        self.socket = socket.create_connection(("127.0.0.1", server.port), timeout=120)
        self.replies = self.socket.makefile("rb")
        self.times = []

    def send(self, line):
        began = time.monotonic()
        self.socket.sendall(line.encode() + b"\n")
        reply = self.replies.readline()
        self.times.append(time.monotonic() - began)
        return json.loads(reply)

    def update(self, lines):
        """Sends a whole update, and returns the reply that has its version or its error."""
        reply = self.stage(lines)
        return reply if "error" in reply else self.send("COMMIT")

    def stage(self, lines):
        """Sends all of an update but its COMMIT, and returns the last receipt or the error."""
        text = "\n".join([f"UPDATE {TOKEN}", *lines, ""]).encode()

        # A large update stalls unless its receipts are read while it's being sent.
        sender = threading.Thread(target=self.socket.sendall, args=(text,))
        sender.start()
        for staged in range(len(lines) + 1):
            reply = json.loads(self.replies.readline())
            if "error" in reply:
                break
            assert reply == {"staged": staged}
        sender.join()
        return reply


class Server:
    def __init__(self, folder, port, settings):
        self.folder, self.port, self.settings = folder, port, settings
        self.process = None

    def start(self):
        self.process = subprocess.Popen(
            [PROGRAM, "--listen", f"127.0.0.1:{self.port}"],
            cwd=self.folder,
            env={**os.environ, "MAP_TOKENS": f"test:{TOKEN}", **self.settings},
            stdout=subprocess.PIPE,
        )
        assert self.process.stdout.readline().startswith(b"listening")

    def stop(self):
        self.process.terminate()
        assert self.process.wait(60) == 0

    def megabytes_at_rest(self):
        """Returns the memory that the server holds, once it has given none back for 8 s. It keeps
        what it has freed for about 2 s."""
        readings = []
        while len(readings) < 17 or readings[-17] - readings[-1] > 1:
            with open(f"/proc/{self.process.pid}/statm") as pages:
                readings.append(int(pages.read().split()[1]) * os.sysconf("SC_PAGE_SIZE") // 10**6)
            time.sleep(0.5)
        return readings[-1]


@contextmanager
def running_server(port=PORT, **settings):
    """Runs a server on an empty map. It has to stop cleanly when the block ends, and whatever
    happens, neither it nor its data is left behind."""
    server = Server(tempfile.mkdtemp(dir="."), port, settings)
    try:
        server.start()
        yield server
        server.stop()
    finally:
        if server.process:
            server.process.kill()
            server.process.wait()
        shutil.rmtree(server.folder)


class Comparison(NamedTuple):
    is_memory_within_bound: bool
    before: Any
    after: Any


def compare_with_restart(run, look, port=PORT):
    """Calls run(server, supplier) to update a new server, and compares its memory with that after
    a restart. `before` and `after` are what look(display) returns on each side of the restart."""
    with running_server(port) as server:
        supplier = Client(server)  # It stays connected, so whatever it holds on to is measured.
        run(server, supplier)
        served, before = server.megabytes_at_rest(), look(Client(server))
        server.stop()
        server.start()
        restarted, after = server.megabytes_at_rest(), look(Client(server))
    print(f"{run.__name__}: {served} MB, and {restarted} MB after a restart", flush=True)
    return Comparison(served <= 2 * restarted + 30, before, after)  # README.md gives this bound.
