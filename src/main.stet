// TOKENS=player:token,… saves --listen HOST:PORT [--data DIR]
//
// Collects a game's files while it's still writing them, and publishes the sets that agree.
import cli
import net
import system
import tasks
import server/config
import server/listener
import server/saved_state
import server/saved_state_disk
import ./changes
import ./cleanup
import ./state { database }
import ./talk

// Nothing gets round the proof that a change stays in its slot.
claim never uses saved_state.Database.change except [changes.change]

data Options is cli.Cli {
  listen: net.Address,  // where clients connect
  data: cli.File?,      // the folder that holds the saves (data by default)
}

type Settings { address: net.Address, tokens: config.Tokens, data: Path }

fn read_settings() -> Settings {
  options = cli.read<Options>("saves")
  tokens = config.tokens_from_env("TOKENS")
  Settings { address: options.listen, tokens, data: options.data?.path() else "data" }
}

// Runs the store and the listener until the server is stopped.
fn serve(settings: Settings, background: concurrent fn() = cleanup.free_leftovers) {
  address = settings.address
  database.upkeep().run(() => {
    has_listened = listener.serve(
      address.host,
      address.port,
      talk.options,
      port => Console.line("listening on {address.line_with_port(port)}"),
      connection => talk.handle_connection(edit connection, settings.tokens),
      talk.send_goodbye,
      background: background,
    )
    if not has_listened { tasks.quit(1) }
  })
}

fn main() {
  system.private_file_modes()  // so that this machine's other users can't read the saves
  settings = read_settings()
  with saved_state.Store = saved_state_disk.open_in(database, settings.data) { serve(settings) }
}
