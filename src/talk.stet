// Handles one connection. A write gets its reply only once it's safely on disk.
import error
import net
import server/auth_throttle
import server/config
import server/listener
import server/store
import ./changes { change }
import ./cleanup
import ./deletion
import ./download
import ./history
import ./protocol { Command }
import ./publish
import ./rejection { Rejection }
import ./restore
import ./save { Save }
import ./state { database, SlotId }
import ./upload

const max_token_line_size = 1_024
const max_line_size = 96 << 10  // The longest PUBLISH, with every hash, takes about 88 KB.

pub const options: listener.Options = listener.Options {
  idle_timeout: 5m,
  request_read_timeout: 60s,
  shutdown_timeout: 4s,
  memory_per_connection: 512 << 10,
}

pub fn handle_connection(edit connection: listener.Connection, tokens: config.Tokens) {
  // **A connection only changes, lists or downloads the slots of the player whose token it gave.**
  claim before change(slot, _) {
    any auth_throttle.verify_token_text returned :valid(owner) { slot.player == owner }
  }

  claim before download.send_save(_, slot, _) {
    any auth_throttle.verify_token_text returned :valid(owner) { slot.player == owner }
  }

  claim before read_history(slot) {
    any auth_throttle.verify_token_text returned :valid(owner) { slot.player == owner }
  }

  player = sign_in(edit connection, tokens) catch Rejection(reason) {
    return connection.send(protocol.rejection_reply(reason))
  }

  connection.send("OK {player}\n")
  loop {
    connection.mark_idle()  // A shutdown doesn't wait for a connection that is between requests.

    // What follows a bad line may be a file's bytes, which mustn't be run as requests.
    request = protocol.parse_request(connection.read_line(max_line_size))
      else return connection.send(protocol.rejection_reply(:bad))

    slot = SlotId { player, name: request.slot }
    respond(edit connection, slot, request.command) catch e {
      match e {
        Rejection(reason) => connection.send(protocol.rejection_reply(reason))
        listener.EndReason(reason) => fail reason
        error.Error(failure) => {
          Log.line("the store failed: {failure}")
          return connection.send("ERR down\n")
        }
      }
    }
  }
}

// Returns the player's name.
fn sign_in(edit connection: listener.Connection, tokens: config.Tokens) -> Text {
  connection.mark_idle()
  line = connection.read_line(max_token_line_size)
  token = protocol.parse_token(line) else fail Rejection.denied
  match auth_throttle.verify_token_text(connection.socket, token, tokens) {
    :valid(player) => player
    :invalid => fail Rejection.denied
    :try_later => fail Rejection.busy
  }
}

fn respond(edit connection: listener.Connection, slot: SlotId, command: Command) {
  // **No other request deletes a slot.**
  claim before deletion.delete_slot(_, _, current) { command == :delete(current) }

  match command {
    :announce(name, header) => {
      progress = change(slot, (state, own, _) => upload.announce(edit state, own, name, header))
      connection.send(protocol.announcement_reply(progress))
    }
    :piece(name, revision, number, length) => {
      piece = upload.Piece { file: name, revision, number, bytes: connection.read_exact(length) }
      progress = change(slot, (state, own, _) => upload.add_piece(edit state, own, piece))
      connection.send(protocol.piece_reply(progress))
    }
    :publish(current, manifest) => {
      outcome =
        change(slot, (state, own, now) => publish.attempt(edit state, own, current, manifest, now))
      if outcome is :published(_) { cleanup.after_publishing(slot) }
      connection.send(protocol.publish_reply(outcome))
    }
    :download(generation) => download.send_save(edit connection, slot, generation)
    :history => connection.send(protocol.history_reply(read_history(slot)))
    :restore(current, generation) => {
      outcome = change(
        slot,
        (state, own, now) => restore.go_back(edit state, own, current, generation, now),
      )
      cleanup.empty_trash(slot)
      connection.send(protocol.restore_reply(outcome))
    }
    :discard => {
      cleanup.discard(slot)
      connection.send("OK\n")
    }
    :delete(current) => {
      reply = {
        change(slot, (state, own, _) => deletion.delete_slot(edit state, own, current))
        "OK\n"
      } catch Rejection(reason) {
        protocol.rejection_reply(reason)
      }

      // Even a refused request may be the same one again, after a crash that cut its cleanup short.
      cleanup.empty_trash(slot)
      connection.send(reply)
    }
  }
}

fn read_history(slot: SlotId) -> List<Save> {
  store.read_state(database.state(), state => history.kept_saves(state, slot))
}

pub fn send_goodbye(socket: net.Conn, reason: listener.EndReason) {
  match reason {
    :full => _ = Net.write(socket, protocol.rejection_reply(:busy))
    :too_long => _ = Net.write(socket, protocol.rejection_reply(:bad))
    :draining | :idle | :stopped(_) | :closed | :aborted => {}
  }
}
