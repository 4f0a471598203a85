// Removes the files that a slot no longer needs, with one change for each batch. There are two
// ways:
// - DISCARD and a new save *prune* the readings that they leave useless (pruning.stet). Those go a
//   batch at a time, so a crash may leave some, which are still ordinary readings.
// - RESTORE and DELETE have to drop their files all at once, as does a save that's pushed out, so
//   they put them in the *trash* (trash.stet). All that's left to do here is to free the pieces.
import tasks
import server/saved_state
import server/store
import ./changes { change }
import ./pruning
import ./state { database, SlotId, State }
import ./trash

const retry_delay = 5s

pub fn after_publishing(slot: SlotId) { prune(slot, pruning.list_superseded) }

pub fn discard(slot: SlotId) { prune(slot, pruning.list_unpublished) }

// Removes the readings that `list` chooses, and then empties the slot's trash as well.
fn prune(slot: SlotId, list: fn(State, SlotId) -> List<pruning.Listed>) {
  listed = store.read_state(database.state(), state => list(state, slot))
  var done = 0
  while done < listed.size {
    left = listed[done..]
    done += change(slot, (state, own, _) => pruning.remove_batch(edit state, own, left))
  }

  empty_trash(slot)
}

pub fn empty_trash(slot: SlotId) {
  while store.read_state(database.state(), state => trash.has_any(state, slot)) {
    change(slot, (state, own, _) => trash.free_batch(edit state, own))
  }
}

// Empties every slot's trash. It runs once, beside the connections, as the server starts.
pub fn free_leftovers() {
  // **It only frees trash.**
  claim never uses saved_state.Database.change except [empty_trash]

  loop {
    // A panic or a disk that's failing mustn't stop the server.
    tasks.isolated(() => empty_all_trash()) catch e {
      if tasks.is_canceled() { return }
      Log.line("can't free the files that a crash left: {e}")
      if tasks.sleep(retry_delay) is :woke { continue }
    }

    return
  }
}

fn empty_all_trash() {
  while store.read_state(database.state(), state => trash.first_slot(state)) is some(slot) {
    empty_trash(slot)
  }
}
