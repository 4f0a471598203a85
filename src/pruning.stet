// Removes the readings that a DISCARD or a new save leaves useless. They're listed first, and then
// removed in batches, so each stays usable until its turn. Any that a crash leaves behind are
// listed again the next time.
import ./batch
import ./file { Name, Revision }
import ./state { file_id, ReadingId, SlotId, State }

// One of a slot's readings. It doesn't say whose, so a list can't lead a removal to another slot.
pub type Listed = (Name, Revision)

// The readings that the published save has made useless, which is all but its own files and their
// later revisions.
pub fn list_superseded(state: State, slot: SlotId) -> List<Listed> {
  all_readings(state, slot).filter(((name, revision)) => {
    state.published_revision(slot, name) is not some(published) or revision < published
  })
}

// What a DISCARD removes.
pub fn list_unpublished(state: State, slot: SlotId) -> List<Listed> {
  all_readings(state, slot)
    .filter(((name, revision)) => state.published_revision(slot, name) != revision)
}

fn all_readings(state: State, slot: SlotId) -> List<Listed> {
  state.readings.all().under(slot).keys().map(((_, name, revision)) => (name, revision))
}

// Removes the first few of these readings, and returns how many of them it got through.
pub fn remove_batch(edit state: State, slot: SlotId, listed: [Listed]) -> Size {
  // **However stale the list is, a published file is safe,** and so is any that wasn't listed.
  claim every id: ReadingId {
    if (old state).is_published(id) or not listed.has((id.1, id.2)) {
      state.has_same_reading(old state, id)
    }
  }

  claim state.has_same_history(old state)
  claim state.differs_only_in(old state, slot)
  claim state.keeps_integrity(old state)

  var bytes = 0
  for done, (name, revision) in listed {
    invariant state.only_removes_from(old state)
    invariant if (old state).is_valid() { state.is_valid() }

    if bytes >= batch.max_bytes or done == batch.max_files { return done }

    // Since it was listed, another connection may have published or removed it.
    id: ReadingId = (slot, name, revision)
    if state.is_published(id) { continue }
    held = state.readings.get(id) else continue
    bytes += held.header.size
    state.remove_reading(file_id(id, held.stamp))
    release_if_empty(edit state, slot)
  }

  listed.size
}

// A slot with a published save is never empty.
fn release_if_empty(edit state: State, slot: SlotId) {
  if state.readings.count_under(slot) == 0 { state.slots.remove((slot.player, slot.name)) }
}
