// Handles one connection. A write gets its reply only once it's safely on disk.
import error
import net
import server/auth_throttle
import server/config
import server/listener
import server/rules
import server/store
import ./cleanup
import ./download
import ./protocol { Command }
import ./publish
import ./rejection { Rejection }
import ./state { database, ReadingId, SlotId, State }
import ./upload

const max_token_line_size = 1_024
const max_line_size = 32 << 10  // The longest header, with every expectation, takes about 22 KB.

pub const options: listener.Options = listener.Options {
  idle_timeout: 5m,
  request_read_timeout: 60s,
  shutdown_timeout: 4s,
  memory_per_connection: 512 << 10,
}

pub fn handle_connection(edit connection: listener.Connection, tokens: config.Tokens) {
  player = sign_in(edit connection, tokens) catch Rejection(reason) {
    return connection.send(protocol.rejection_reply(reason))
  }

  connection.send("OK {player}\n")
  loop {
    connection.mark_idle()  // A shutdown doesn't wait for a connection that is between requests.

    // What follows a bad line may be a file's bytes, which mustn't be run as requests.
    request = protocol.parse_request(connection.read_line(max_line_size))
      else return connection.send(protocol.rejection_reply(:bad))

    slot = SlotId { player, name: request.slot }
    respond(edit connection, slot, request.command) catch e {
      match e {
        Rejection(reason) => connection.send(protocol.rejection_reply(reason))
        listener.EndReason(reason) => fail reason
        error.Error(failure) => {
          Log.line("the store failed: {failure}")
          return connection.send("ERR down\n")
        }
      }
    }
  }
}

// Returns the player's name.
fn sign_in(edit connection: listener.Connection, tokens: config.Tokens) -> Text {
  connection.mark_idle()
  line = connection.read_line(max_token_line_size)
  token = protocol.parse_token(line) else fail Rejection.denied
  match auth_throttle.verify_token_text(connection.socket, token, tokens) {
    :valid(player) => player
    :invalid => fail Rejection.denied
    :try_later => fail Rejection.busy
  }
}

fn respond(edit connection: listener.Connection, slot: SlotId, command: Command) {
  match command {
    :announce(name, header) => {
      progress = change(state => upload.announce(edit state, slot, name, header))
      connection.send(protocol.announcement_reply(progress))
    }
    :piece(name, revision, number, length) => {
      piece = upload.Piece { file: name, revision, number, bytes: connection.read_exact(length) }
      progress = change(state => upload.add_piece(edit state, slot, piece))
      connection.send(protocol.piece_reply(progress))
    }
    :publish(names) => {
      outcome = change(state => publish.attempt(edit state, slot, names))
      if outcome is :published(_) {
        remove_readings(
          store.read_state(database.state(), state => cleanup.superseded(state, slot))
        )
      }

      connection.send(protocol.publish_reply(outcome))
    }
    :download => download.send_save(edit connection, slot)
    :discard => {
      remove_readings(store.read_state(database.state(), state => cleanup.unpublished(state, slot)))
      connection.send("OK\n")
    }
  }
}

fn remove_readings(ids: [ReadingId]) {
  var done = 0
  while done < ids.size {
    left = ids[done..]
    done += change(state => cleanup.remove_batch(edit state, left))
  }
}

// Runs `apply` on a draft of the State, and waits until its edits are on disk.
fn change<T: Copy + Owned>(apply: fn(edit State) -> T fails Rejection) -> T {
  database.change(rules.no_caller(), (state, _) => apply(edit state))
}

pub fn send_goodbye(socket: net.Conn, reason: listener.EndReason) {
  match reason {
    :full => _ = Net.write(socket, protocol.rejection_reply(:busy))
    :too_long => _ = Net.write(socket, protocol.rejection_reply(:bad))
    :draining | :idle | :stopped(_) | :closed | :aborted => {}
  }
}
