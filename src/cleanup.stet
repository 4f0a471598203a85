// Removes the readings that a slot no longer needs. They may take hundreds of megabytes, which one
// change would hold in memory while every other writer waited, so they're listed first and then
// removed in batches. Any that a crash leaves behind are listed again the next time.
import ./state { ReadingId, SlotId, State }

const batch_bytes = 4 << 20
const batch_readings = 128

// The readings that the published save has made useless, which is all but its own files and their
// later revisions.
pub fn superseded(state: State, slot: SlotId) -> List<ReadingId> {
  state.readings.all().under(slot).keys().filter(((_, name, revision)) => {
    state.published_revision(slot, name) is not some(published) or revision < published
  })
}

pub fn unpublished(state: State, slot: SlotId) -> List<ReadingId> {
  state.readings.all().under(slot).keys().filter(id => not state.is_published(id))
}

// Removes the first few of these readings, and returns how many of the ids it got through.
pub fn remove_batch(edit state: State, ids: [ReadingId]) -> Size {
  claim state.keeps_integrity(old state)

  var bytes = 0
  for done, id in ids {
    if bytes >= batch_bytes or done == batch_readings { return done }

    // Since it was listed, another connection may have published or removed it.
    if state.is_published(id) { continue }
    bytes += (state.readings.get(id) else continue).header.size
    state.remove_reading(id)
    release_if_empty(edit state, id.0)
  }

  ids.size
}

// A slot with a published save is never empty.
fn release_if_empty(edit state: State, slot: SlotId) {
  if state.readings.count_under(slot) == 0 { state.slots.remove((slot.player, slot.name)) }
}
