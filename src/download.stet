// Sends a published save. It's all read from one snapshot of the State, so a save that's published
// meanwhile doesn't disturb it.
import error
import tasks
import server/listener
import server/store
import ./file { Header }
import ./protocol
import ./rejection { Rejection }
import ./state { database, ReadingId, SlotId, State }

// The store keeps a snapshot's rows for as long as it's held, so a slow client can't hold it
// forever.
const time_limit = 30m

pub fn send_save(edit connection: listener.Connection, slot: SlotId) {
  // It only reads this slot's published files, at their published revisions.
  claim before read_header(from, id) { id.0 == slot and from.is_published(id) }
  claim before read_piece(from, id, _) { id.0 == slot and from.is_published(id) }

  snapshot = database.state()
  published = snapshot.saves.get(slot) else fail Rejection.no_save
  tasks.limit_waits(time_limit, () => {
    connection.send(protocol.save_line(published))
    for name, revision in published.revisions {
      id: ReadingId = (slot, name, revision)
      header = read_header(snapshot, id)
      connection.send(protocol.file_line(name, header))
      for number in header.piece_numbers() { connection.send(read_piece(snapshot, id, number)) }
    }
  })
}

fn read_header(snapshot: Frozen<State>, id: ReadingId) -> Header {
  read_or_abort(snapshot, state => state.header(id))
}

fn read_piece(snapshot: Frozen<State>, id: ReadingId, number: Int) -> List<u8> {
  read_or_abort(snapshot, state => state.piece(id, number))
}

// A failure aborts the connection, since the client would take an ERR line for part of the save.
fn read_or_abort<T: Copy + Owned>(snapshot: Frozen<State>, look_up: fn(State) -> T) -> T {
  store.read_state(copy snapshot, state => look_up(state)) catch error.Error(failure) {
    Log.line("can't read a published file: {failure}")
    fail listener.EndReason.aborted
  }
}
