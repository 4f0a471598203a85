// Starts the real main on a simulated network, disk and clock, for the tests in scenes/.
import server/scenarios { close, connect_to, start }
import server/store
import ./scenes/client { send }

with scenarios

const arguments: List<Text> = [
  "TOKENS=ann:token-of-player-ann,bob:token-of-player-bob,anna:token-of-player-anna",
  "--listen",
  "127.0.0.1:8090",
]

pub fn with_server(scenario: fn()) { scenarios.run(main, settings: arguments, scenario) }

// A scene can't read a table that's on disk, so this server has a second port for `stored_pieces`.
pub fn with_counting_server(scenario: fn()) {
  scenarios.run(() => {
    counting_main() catch _ { return 1 }
    0
  }, settings: arguments, scenario)
}

const counter_port = 7401

fn counting_main() {
  settings = read_settings()
  with saved_state.Store = saved_state_disk.open_in(database, settings.data) {
    tasks.cancel_when(
      () => if Env.get("LEFTOVERS") == "keep" {
        serve(settings, () => {})
      } else {
        serve(settings)
      },
      () => serve_counter(settings.address.host),
    )
  }
}

fn serve_counter(host: net.Host) {
  _ = listener.serve(
    host,
    counter_port,
    talk.options,
    _ => {},
    connection => {
      _ = connection.read_line(10)
      count = store.read_state(database.state(), state => state.pieces.size()) catch _ { return }
      connection.send("{count}")
    },
    talk.send_goodbye,
  )
}

// How many pieces the counting server has stored, in all slots.
pub fn stored_pieces() -> Text {
  connect_to("counter", counter_port)
  count = send("counter", "count\n")
  close("counter")
  count
}

// Starts the counting server without its background work, so that what a crash left stays there.
pub fn start_without_freeing() { start(["LEFTOVERS=keep"]) }

// Starts it in the usual way again.
pub fn start_and_free() { start(["LEFTOVERS=free"]) }
