// Goes back to a kept save. This edits a draft of the State, so the save is published and the
// unpublished readings are dropped in one step.
import ./history
import ./publish { Outcome }
import ./rejection { Rejection }
import ./save { Generation, Save }
import ./state { file_id, FileId, reading_id, ReadingId, SlotId, State }

// `current` is the generation that the client believes is published.
pub fn go_back(
  edit state: State,
  slot: SlotId,
  current: Generation,
  generation: Generation,
  now: Moment,
) -> Outcome fails Rejection {
  spec was = old state

  // **It only replaces the save that it names.** Any other outcome changes nothing.
  claim (fails Rejection.moved) == (current != was.generation(slot))
  claim (succeeds and result is :published(_)) or identical(state, was)

  // **Any kept save can be restored,** and only the published one gives CURRENT.
  claim if was.is_valid() and current == was.generation(slot) {
    succeeds == (was.kept_row(slot, generation) is not none)
  }

  claim if succeeds {
    if generation == current {
      result == :current(current)
    } else {
      result is :published(number) and number == current + 1
    }
  }

  // **It publishes exactly the chosen save's files,** and leaves the slot no other reading.
  claim if succeeds and result is :published(number) {
    was.earlier_saves.row((slot, generation)) is some(chosen)
      and state.saves.row(slot) is some(next)
      and next.generation == number
      and identical(next.files, chosen.files)
  }

  claim if succeeds and result is :published(_) {
    every id: ReadingId {
      if id.0 == slot and state.readings.row(id) is not none { state.is_published(id) }
    }
  }

  claim state.differs_only_in(was, slot)
  claim state.keeps_integrity(was)

  if current != state.generation(slot) { fail Rejection.moved }
  chosen = history.find(state, slot, generation)
  if generation == current { return :current(current) }

  drop_unpublished(edit state, slot)
  next = chosen.again_after(current, now)
  prove if was.is_valid() {
    history.is_ready_for(state, slot, next) and state.only_moves_files(was)
  } by {
    dropping_leaves_it_ready(state, was, slot, generation, next)
  }

  history.replace_save(edit state, slot, next)
  :published(next.generation)
}

// Their pieces may be too many for one change, so those are left for the cleanup.
fn drop_unpublished(edit state: State, slot: SlotId) {
  claim has_dropped_unpublished(state, old state, slot)

  ids = state.readings.keys_in(:under(slot))
  prove every id in ids { id.0 == slot }
  prove every id: ReadingId {
    if id.0 == slot and state.readings.row(id) is not none { ids.has(id) }
  }

  for done, id in ids {
    invariant has_dropped_some(state, old state, slot)
    invariant every i in 0..done {
      state.is_published(ids[i]) or state.readings.row(ids[i]) is none
    }

    if state.is_published(id) { continue }
    held = state.readings.get(id) else panic("a reading that was just listed is there")
    state.trash.insert(file_id(id, held.stamp), held.header.size)
    state.readings.remove(id)
  }
}

spec fn has_dropped_unpublished(now: State, was: State, slot: SlotId) -> Bool {
  has_dropped_some(now, was, slot) and every id: ReadingId {
    id.0 != slot or was.is_published(id) or now.readings.row(id) is none
  }
}

// Some of the slot's unpublished readings have gone to the trash, and nothing else has changed.
spec fn has_dropped_some(now: State, was: State, slot: SlotId) -> Bool {
  now.has_same_history(was)
    and identical(now.slots, was.slots)
    and identical(now.pieces, was.pieces)
    and (every id: ReadingId {
      identical(now.readings.row(id), was.readings.row(id))
        or (id.0 == slot and not was.is_published(id) and now.readings.row(id) is none)
    })
    and every id: FileId {
      if was.is_reading(id) and not now.is_reading(id) {
        now.trash.row(id) is not none
      } else {
        now.trash.row(id) == was.trash.row(id)
      }
    }
}

proof fn dropping_leaves_it_ready(
  now: State,
  was: State,
  slot: SlotId,
  generation: Int,
  next: Save,
) {
  require was.is_valid(), has_dropped_unpublished(now, was, slot)
  require was.earlier_saves.row((slot, generation)) is some(chosen)
    and identical(chosen.files, next.files)
  require next.generation == was.generation(slot) + 1
  claim history.is_ready_for(now, slot, next) and now.only_moves_files(was)

  prove every id: FileId { identical(now.kept_header(id), was.kept_header(id)) }
  prove every id: ReadingId { now.is_sound(id) } by { prove was.is_sound(id) }
  prove every id: FileId { now.is_accounted_for(id) } by {
    prove was.is_accounted_for(id) and was.is_sound(reading_id(id))
  }

  prove every other: SlotId { now.has_saved_files(other) } by { prove was.has_saved_files(other) }
  prove every key: (SlotId, Int) { now.has_earlier_files(key) } by {
    prove was.has_earlier_files(key)
  }

  prove was.has_earlier_files((slot, generation))
}
