// speller --listen HOST:PORT [--data DIR]
//
// An address lookup server for a car's display. README.md describes the protocol. MAP_TOKENS
// has the `name:token` pairs that may update the map, and without it nobody may.

import cli
import net
import settings
import system
import tasks
import server/auth_throttle
import server/config
import server/listener
import server/saved_state
import ./state { database }
import ./supplier
import ./talk

// The map is only changed by an update whose own token was accepted.
claim before state.commit(_) inside supplier.receive_update {
  last auth_throttle.verify_token_text returned :valid(_)
}

claim never uses saved_state.Database.change except [state.commit]

data Options is cli.Cli {
  listen: net.Address,  // where clients connect
  data: cli.File?,      // the folder that holds the map (data by default)
}

fn run_listener(address: net.Address, tokens: config.Tokens) {
  has_listened = listener.serve(
    address.host,
    address.port,
    talk.options,
    port => Console.line("listening on {address.line_with_port(port)}"),
    connection => talk.handle_connection(edit connection, tokens),
    talk.send_goodbye,
  )
  if not has_listened { tasks.quit(1) }
}

// The exit code is 2 for a bad setting, 3 if the data is in use, 4 if it's damaged, and 1 for any
// other failure.
fn main() {
  system.private_file_modes()  // so that this machine's other users can't read what it saves
  options = cli.read<Options>("speller")
  data: Path = options.data?.path() else "data"
  tokens = if settings.has("MAP_TOKENS") {
    config.tokens_from_env("MAP_TOKENS")
  } else {
    config.empty_tokens()
  }

  with saved_state.Store = database.open_in(data, saved_state.Options {}) {
    with state.Startup = state.StartupAtlas.load() {
      database.upkeep().run(() => run_listener(options.listen, tokens))
    }
  }
}
