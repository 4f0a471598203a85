// Removes the files that a slot no longer needs. They may take hundreds of megabytes, which one
// change would hold in memory while every other writer waited, so they're listed first and then
// removed in batches. Any that a crash leaves behind are listed again the next time.
import ./file { Name, Revision }
import ./state { file_id, FileId, ReadingId, SlotId, State }

const batch_bytes = 4 << 20
const batch_files = 128

// One of a slot's readings. It doesn't say whose, so a list can't lead a removal to another slot.
pub type Listed = (Name, Revision)

// The readings that the published save has made useless, which is all but its own files and their
// later revisions.
pub fn superseded(state: State, slot: SlotId) -> List<Listed> {
  all_readings(state, slot).filter(((name, revision)) => {
    state.published_revision(slot, name) is not some(published) or revision < published
  })
}

pub fn unpublished(state: State, slot: SlotId) -> List<Listed> {
  all_readings(state, slot)
    .filter(((name, revision)) => state.published_revision(slot, name) != revision)
}

fn all_readings(state: State, slot: SlotId) -> List<Listed> {
  state.readings.all().under(slot).keys().map(((_, name, revision)) => (name, revision))
}

// Removes the first few of these readings, and returns how many of them it got through.
pub fn remove_batch(edit state: State, slot: SlotId, listed: [Listed]) -> Size {
  // **However stale the list is, a published file is safe,** and so is any that wasn't listed.
  claim every id: ReadingId {
    if (old state).is_published(id) or not listed.has((id.1, id.2)) {
      state.has_same_reading(old state, id)
    }
  }

  claim state.has_same_history(old state)
  claim state.differs_only_in(old state, slot)
  claim state.keeps_integrity(old state)

  var bytes = 0
  for done, (name, revision) in listed {
    invariant state.only_removes_from(old state)
    invariant if (old state).is_valid() { state.is_valid() }

    if bytes >= batch_bytes or done == batch_files { return done }

    // Since it was listed, another connection may have published or removed it.
    id: ReadingId = (slot, name, revision)
    if state.is_published(id) { continue }
    held = state.readings.get(id) else continue
    bytes += held.header.size
    state.remove_reading(file_id(id, held.stamp))
    release_if_empty(edit state, slot)
  }

  listed.size
}

pub fn has_trash(state: State, slot: SlotId) -> Bool { state.trash.count_under(slot) > 0 }

// Returns the first slot that has any trash, whichever player's it is.
pub fn slot_with_trash(state: State) -> SlotId? {
  (try state.trash.all().limit(1).keys().first()).0
}

// Removes the first few files of the slot's trash.
pub fn free_batch(edit state: State, slot: SlotId) {
  // **Every published file and unpublished revision is safe,** whole or not.
  claim if (old state).is_valid() {
    every id: ReadingId { state.has_same_reading(old state, id) }
  }

  claim state.has_same_history(old state)
  claim state.differs_only_in(old state, slot)
  claim state.keeps_integrity(old state)

  var bytes = 0
  batch = state.trash.all().under(slot).limit(batch_files).to_list()
  prove every (id, _) in batch { id.0 == slot and state.trash.row(id) is not none }
  for (id, size) in batch {
    invariant state.has_only_freed_trash(old state, slot)

    if bytes >= batch_bytes { return }
    bytes += size
    state.remove_pieces(id)
    state.trash.remove(id)
  }
}

// A slot with a published save is never empty.
fn release_if_empty(edit state: State, slot: SlotId) {
  if state.readings.count_under(slot) == 0 { state.slots.remove((slot.player, slot.name)) }
}

// Moves all the slot's unpublished readings to the trash at once, and leaves their pieces for
// `free_batch`.
pub fn drop_unpublished(edit state: State, slot: SlotId) {
  claim has_dropped_unpublished(state, old state, slot)

  ids = state.readings.keys_in(:under(slot))
  prove every id in ids { id.0 == slot }
  prove every id: ReadingId {
    if id.0 == slot and state.readings.row(id) is not none { ids.has(id) }
  }

  for done, id in ids {
    invariant has_dropped_some(state, old state, slot)
    invariant every i in 0..done {
      state.is_published(ids[i]) or state.readings.row(ids[i]) is none
    }

    if state.is_published(id) { continue }
    held = state.readings.get(id) else panic("a reading that was just listed is there")
    state.trash.insert(file_id(id, held.stamp), held.header.size)
    state.readings.remove(id)
  }
}

pub spec fn has_dropped_unpublished(now: State, was: State, slot: SlotId) -> Bool {
  has_dropped_some(now, was, slot) and every id: ReadingId {
    id.0 != slot or was.is_published(id) or now.readings.row(id) is none
  }
}

// Some of the slot's unpublished readings have gone to the trash, and nothing else has changed.
spec fn has_dropped_some(now: State, was: State, slot: SlotId) -> Bool {
  now.has_same_history(was)
    and identical(now.slots, was.slots)
    and identical(now.pieces, was.pieces)
    and (every id: ReadingId {
      identical(now.readings.row(id), was.readings.row(id))
        or (id.0 == slot and not was.is_published(id) and now.readings.row(id) is none)
    })
    and every id: FileId {
      if was.is_reading(id) and not now.is_reading(id) {
        now.trash.row(id) is not none
      } else {
        now.trash.row(id) == was.trash.row(id)
      }
    }
}
