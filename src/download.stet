// Sends a kept save. It's all read from snapshots of the State that have that very save, so one
// that's published meanwhile is never mixed into it.
import error
import tasks
import server/listener
import server/store
import ./file { Header }
import ./history
import ./protocol
import ./save { Generation, Save }
import ./state { database, FileId, saved_id, SlotId, State }

// So that a client that reads a byte now and then can't keep its connection forever.
const time_limit = 30m

// Without a `generation`, it sends the published save.
pub fn send_save(edit connection: listener.Connection, slot: SlotId, generation: Generation?) {
  // **It sends the save that was asked for,** and only that one.
  claim send_files.calls.size <= 1
  claim before send_files(_, from, own, wanted, kept) {
    own == slot
      and wanted == (generation else from.generation(slot))
      and from.kept_save_spec(slot, wanted) == kept
  }

  var snapshot = database.state()
  wanted = generation else snapshot.generation(slot)
  kept = store.read_state(copy snapshot, state => history.find(state, slot, wanted))
  tasks.limit_waits(
    time_limit,
    () => send_files(edit connection, edit snapshot, slot, wanted, kept),
  )
}

// It edits the caller's `snapshot`, so that an outdated one isn't held for the whole download.
fn send_files(
  edit connection: listener.Connection,
  edit snapshot: Frozen<State>,
  slot: SlotId,
  generation: Int,
  kept: Save,
) {
  proved require snapshot.kept_save_spec(slot, generation) == kept

  // **It only reads the files of one save,** which is the one that it announced from this slot.
  claim before protocol.save_line(announced) { identical(announced, kept) }
  claim before read_header(from, id) { is_file_of(kept, from, slot, generation, id) }
  claim before read_piece(from, id, _) { is_file_of(kept, from, slot, generation, id) }

  connection.send(protocol.save_line(kept))
  for name, version in kept.files {
    invariant snapshot.kept_save_spec(slot, generation) == kept

    id = saved_id(slot, name, version)
    refresh(edit snapshot, slot, generation, kept)
    header = read_header(snapshot, id)
    connection.send(protocol.file_line(name, header))
    for number in header.piece_numbers() {
      refresh(edit snapshot, slot, generation, kept)
      connection.send(read_piece(snapshot, id, number))
    }
  }
}

spec fn is_file_of(
  kept: Save,
  from: Frozen<State>,
  slot: SlotId,
  generation: Int,
  id: FileId,
) -> Bool {
  from.kept_save_spec(slot, generation) == kept and history.is_in(kept, slot, id)
}

// The store ends an outdated snapshot when it compacts its files, so call this after any wait for
// the client. Once the save is no longer kept, the last snapshot that had it is all that's left.
fn refresh(edit snapshot: Frozen<State>, slot: SlotId, generation: Int, kept: Save) {
  claim if (old snapshot).kept_save_spec(slot, generation) == kept {
    snapshot.kept_save_spec(slot, generation) == kept
  }

  latest = database.state()
  if read_or_abort(latest, state => state.kept_save(slot, generation) == kept) { snapshot = latest }
}

fn read_header(snapshot: Frozen<State>, id: FileId) -> Header {
  read_or_abort(snapshot, state => state.header(id))
}

fn read_piece(snapshot: Frozen<State>, id: FileId, number: Int) -> List<u8> {
  read_or_abort(snapshot, state => state.piece(id, number))
}

// A failure aborts the connection, since the client would take an ERR line for part of the save.
fn read_or_abort<T: Copy + Owned>(snapshot: Frozen<State>, look_up: fn(State) -> T) -> T {
  store.read_state(copy snapshot, state => look_up(state)) catch error.Error(failure) {
    Log.line("can't read a kept save: {failure}")
    fail listener.EndReason.aborted
  }
}
