// The trash lists the files that nothing has any more, but whose pieces are still stored. Any
// number of files can be put there in one change, and are then out of reach, even after a crash.
// Their pieces are freed afterward, in fileses.
import ./batch
import ./state { file_id, FileId, ReadingId, SlotId, State }

// Moves all the slot's unpublished readings to the trash.
pub fn add_unpublished(edit state: State, slot: SlotId) {
  claim has_dropped_unpublished(state, old state, slot)

  ids = state.readings.keys_in(:under(slot))
  prove every id in ids { id.0 == slot }
  prove every id: ReadingId {
    if id.0 == slot and state.readings.row(id) is not none { ids.has(id) }
  }

  for done, id in ids {
    invariant has_dropped_some(state, old state, slot)
    invariant every i in 0..done {
      state.is_published(ids[i]) or state.readings.row(ids[i]) is none
    }

    if state.is_published(id) { continue }
    held = state.readings.get(id) else panic("a reading that was just listed is there")
    state.trash.insert(file_id(id, held.stamp), held.header.size)
    state.readings.remove(id)
  }
}

// Moves an earlier save's file to the trash.
pub fn add_earlier_file(edit state: State, id: FileId) {
  state.trash.insert(id, state.header(id).size)
  state.earlier_files.remove(id)
}

pub fn has_any(state: State, slot: SlotId) -> Bool { state.trash.count_under(slot) > 0 }

// Returns the first slot that has any trash, whichever player's it is.
pub fn first_slot(state: State) -> SlotId? { (try state.trash.all().limit(1).keys().first()).0 }

// Removes the first few files of the slot's trash.
pub fn free_batch(edit state: State, slot: SlotId) {
  // **Every published file and unpublished revision is safe,** whole or not.
  claim if (old state).is_valid() {
    every id: ReadingId { state.has_same_reading(old state, id) }
  }

  claim state.has_same_history(old state)
  claim state.differs_only_in(old state, slot)
  claim state.keeps_integrity(old state)

  var bytes = 0
  files = state.trash.all().under(slot).limit(batch.max_files).to_list()
  prove every (id, _) in files { id.0 == slot and state.trash.row(id) is not none }
  for (id, size) in files {
    invariant state.has_only_freed_trash(old state, slot)

    if bytes >= batch.max_bytes { return }
    bytes += size
    state.remove_pieces(id)
    state.trash.remove(id)
  }
}

pub spec fn has_dropped_unpublished(now: State, was: State, slot: SlotId) -> Bool {
  has_dropped_some(now, was, slot) and every id: ReadingId {
    id.0 != slot or was.is_published(id) or now.readings.row(id) is none
  }
}

// Some of the slot's unpublished readings have gone to the trash, and nothing else has changed.
spec fn has_dropped_some(now: State, was: State, slot: SlotId) -> Bool {
  now.has_same_history(was)
    and identical(now.slots, was.slots)
    and identical(now.pieces, was.pieces)
    and (every id: ReadingId {
      identical(now.readings.row(id), was.readings.row(id))
        or (id.0 == slot and not was.is_published(id) and now.readings.row(id) is none)
    })
    and every id: FileId {
      if was.is_reading(id) and not now.is_reading(id) {
        now.trash.row(id) is not none
      } else {
        now.trash.row(id) == was.trash.row(id)
      }
    }
}
