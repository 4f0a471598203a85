// Goes back to a kept save. This edits a draft of the State, so the save is published and the
// unpublished readings are dropped in one step.
import ./history
import ./rejection { Rejection }
import ./save { Generation, Save }
import ./state { file_id, FileId, reading_id, ReadingId, SlotId, State }
import ./trash

pub type Outcome =
  | published(generation: Int)
  | current(generation: Int)  // The chosen save is the published one, so no save is added.

// `current` is the generation that the client believes is published.
pub fn go_back(
  edit state: State,
  slot: SlotId,
  current: Generation,
  generation: Generation,
  now: Moment,
) -> Outcome fails Rejection {
  spec was = old state

  // **It only replaces the save that it names.** A refusal changes nothing.
  claim (fails Rejection.moved) == (current != was.generation(slot))
  claim succeeds or identical(state, was)

  // **Any kept save can be restored,** and only the published one gives CURRENT.
  claim if was.is_valid() and current == was.generation(slot) {
    succeeds == (was.kept_save_spec(slot, generation) is not none)
  }

  claim if succeeds {
    if generation == current {
      result == :current(current)
    } else {
      result is :published(number) and number == current + 1
    }
  }

  // **CURRENT adds no save, and alters none.**
  claim if succeeds and result is :current(_) {
    identical(state.saves, was.saves)
      and identical(state.earlier_saves, was.earlier_saves)
      and identical(state.earlier_files, was.earlier_files)
  }

  // **It publishes exactly the chosen save's files.**
  claim if succeeds and result is :published(number) {
    was.earlier_saves.row((slot, generation)) is some(chosen)
      and state.saves.row(slot) is some(next)
      and next.generation == number
      and identical(next.files, chosen.files)
  }

  // **Whichever save is restored, the slot is left no other reading** for a PUBLISH to draw on.
  claim if succeeds {
    every id: ReadingId {
      if id.0 == slot and state.readings.row(id) is not none { state.is_published(id) }
    }
  }

  claim state.differs_only_in(was, slot)
  claim state.keeps_integrity(was)

  if current != state.generation(slot) { fail Rejection.moved }
  chosen = history.find(state, slot, generation)
  trash.add_unpublished(edit state, slot)
  spec dropped = state

  if generation == current {
    state.count_abandonment(slot)
    prove state.keeps_integrity(was) by {
      if was.is_valid() { abandoning_keeps_integrity(state, dropped, was, slot) }
    }

    return :current(current)
  }

  next = chosen.again_after(current, now)
  prove if was.is_valid() {
    history.is_ready_for(state, slot, next) and state.only_moves_files(was)
  } by {
    dropping_leaves_it_ready(state, was, slot, generation, next)
  }

  history.replace_save(edit state, slot, next)
  :published(next.generation)
}

proof fn dropping_is_consistent(now: State, was: State, slot: SlotId) {
  require was.is_valid(), trash.has_dropped_unpublished(now, was, slot)
  claim now.is_consistent() and now.only_moves_files(was)
  claim every id: FileId { identical(now.kept_header(id), was.kept_header(id)) }

  prove every key: (SlotId, Int) { now.has_earlier_files(key) }
}

proof fn abandoning_keeps_integrity(now: State, dropped: State, was: State, slot: SlotId) {
  require was.is_valid(), trash.has_dropped_unpublished(dropped, was, slot)
  require identical(now, State { ..dropped, abandonments: now.abandonments })
  require every other: SlotId {
    now.next_stamp_spec(other) == dropped.next_stamp_spec(other) + if other == slot { 1 } else { 0 }
  }

  claim now.keeps_integrity(was)

  dropping_is_consistent(dropped, was, slot)
  prove every id: ReadingId { now.is_sound(id) } by { prove dropped.is_sound(id) }
  prove every id: FileId { now.is_accounted_for(id) } by { prove dropped.is_accounted_for(id) }

  prove every key: (SlotId, Int) { now.has_earlier_files(key) } by {
    prove dropped.has_earlier_files(key)
  }
}

proof fn dropping_leaves_it_ready(
  now: State,
  was: State,
  slot: SlotId,
  generation: Int,
  next: Save,
) {
  require was.is_valid(), trash.has_dropped_unpublished(now, was, slot)
  require was.earlier_saves.row((slot, generation)) is some(chosen)
    and identical(chosen.files, next.files)
  require next.generation == was.generation(slot) + 1
  claim history.is_ready_for(now, slot, next) and now.only_moves_files(was)

  dropping_is_consistent(now, was, slot)
  prove was.has_earlier_files((slot, generation))
}
