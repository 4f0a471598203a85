// Deletes a slot. This edits a draft of the State, so all of it goes in one step. Its files' pieces
// may be too many for one change, so those are left in the trash for the cleanup.
import ./rejection { Rejection }
import ./save { Generation }
import ./state { FileId, reading_id, ReadingId, SlotId, State }
import ./trash

// `current` is the generation that the client believes is published.
pub fn delete_slot(edit state: State, slot: SlotId, current: Generation) fails Rejection {
  spec was = old state

  // **It only deletes the save that it names,** and is refused for no other reason.
  claim (fails Rejection.moved) == (current != was.generation(slot))
  claim succeeds == (current == was.generation(slot))
  claim succeeds or identical(state, was)

  // **The whole slot goes,** and any of its pieces that's still stored is in the trash.
  claim if was.is_valid() and succeeds {
    state.has_nothing_in(slot) and every id: FileId {
      id.0 != slot or state.has_no_pieces(id) or state.trash.row(id) is not none
    }
  }

  claim state.differs_only_in(was, slot)
  claim state.may_follow(was)

  if current != state.generation(slot) { fail Rejection.moved }
  state.slots.remove((slot.player, slot.name))

  // Nothing is remembered of a name that isn't in use.
  if not state.saves.has(slot) and state.readings.count_under(slot) == 0 {
    prove every id: FileId {
      if was.is_valid() and id.0 == slot {
        was.is_accounted_for(id) and was.readings.row(reading_id(id)) is none
      }
    }

    return
  }

  drop_saves(edit state, slot)
  trash.add_unpublished(edit state, slot)  // Without a save, that's every reading.
  drop_earlier_files(edit state, slot)
  prove if was.is_valid() { state.is_valid() } by { deleting_is_valid(state, was, slot) }
}

fn drop_saves(edit state: State, slot: SlotId) {
  claim state.differs_only_in(old state, slot)
  claim state.saves.row(slot) is none
    and every generation: Int { state.earlier_saves.row((slot, generation)) is none }
  claim state.last_generation_spec(slot) == (old state).last_generation_spec(slot)
    and state.next_stamp_spec(slot) == (old state).next_stamp_spec(slot) + 1

  state.count_deletion(slot)
  state.saves.remove(slot)
  _ = state.earlier_saves.remove_range(:under(slot))
}

fn drop_earlier_files(edit state: State, slot: SlotId) {
  claim has_dropped_earlier_files(state, old state, slot)
  claim every id: FileId { id.0 != slot or state.earlier_files.row(id) is none }

  ids = state.earlier_files.keys_in(:under(slot))
  prove every id in ids { id.0 == slot and state.earlier_files.row(id) is not none }

  for id in ids { trash.add_earlier_file(edit state, id) }
}

// Some of the slot's earlier files have gone to the trash, and nothing else has changed.
spec fn has_dropped_earlier_files(now: State, was: State, slot: SlotId) -> Bool {
  identical(now, State { ..was, earlier_files: now.earlier_files, trash: now.trash })
    and every id: FileId {
      (identical(now.earlier_files.row(id), was.earlier_files.row(id))
          and now.trash.row(id) == was.trash.row(id))
        or (id.0 == slot
          and was.earlier_files.row(id) is not none
          and now.earlier_files.row(id) is none
          and now.trash.row(id) is not none)
    }
}

proof fn deleting_is_valid(now: State, was: State, slot: SlotId) {
  require was.is_valid(), now.has_deleted(was, slot)
  require every id: FileId {
    if id.0 == slot {
      (now.trash.row(id) is not none) == (was.is_reading(id) or was.is_retired(id))
    }
  }

  claim now.is_valid()

  prove every key: (SlotId, Int) { now.has_earlier_files(key) }
}
