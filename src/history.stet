// Keeps a slot's last few saves. A file's pieces never move or get copied. Only its header does,
// between the readings, which uploads see, and the earlier files, which they don't.
part history_proof

import ./reading { Reading }
import ./rejection { Rejection }
import ./save { Generation, Save }
import ./state { file_id, FileId, max_kept_saves, reading_id, ReadingId, saved_id, SlotId, State }
import ./trash

pub fn find(state: State, slot: SlotId, generation: Generation) -> Save fails Rejection {
  claim if state.is_valid() {
    succeeds == (state.kept_save_spec(slot, generation) is not none)
  }

  claim if succeeds {
    identical(state.kept_save_spec(slot, generation), some(result))
  }

  if not state.saves.has(slot) { fail Rejection.no_save }
  state.kept_save(slot, generation) else fail Rejection.not_kept
}

// From the published save to the earliest. The claims here say 10 for `max_kept_saves`, on purpose.
pub fn kept_saves(state: State, slot: SlotId) -> List<Save> {
  claim every generation: Int {
    if 0 <= state.generation(slot) - generation < 10
        and state.kept_save_spec(slot, generation) is some(kept) {
      any each in result { identical(each, kept) }
    }
  }

  latest = state.generation(slot)
  List
    .filled_by(max_kept_saves, age => latest - age)
    .filter_map(generation => state.kept_save(slot, generation))
}

// Publishes `next`, and keeps the save that it replaces.
pub fn replace_save(edit state: State, slot: SlotId, next: Save) {
  spec was = old state
  claim identical(state.saves.row(slot), some(next))
  claim state.differs_only_in(was, slot)
  claim if is_ready_for(was, slot, next) {
    state.is_valid() and state.only_moves_files(was) and state.keeps_saves(was)
  }

  // A reading is only added for an earlier file of `next`.
  claim every id: ReadingId {
    if state.readings.row(id) is some(held) and not identical(was.readings.row(id), some(held)) {
      is_in(next, slot, file_id(id, held.stamp))
        and was.earlier_files.row(file_id(id, held.stamp)) is not none
    }
  }

  // The replaced save's other files are no longer readings.
  claim every id: ReadingId {
    if id.0 == slot and was.is_published(id) and state.readings.row(id) is not none {
      state.is_published(id)
    }
  }

  switch_save(edit state, slot, next)
  spec switched = state
  drop_save(edit state, slot, next.generation - max_kept_saves)
  prove if is_ready_for(was, slot, next) {
    state.is_valid() and state.only_moves_files(was) and state.keeps_saves(was)
  } by {
    switch_is_consistent(switched, was, slot, next)
    drop_is_consistent(state, switched, slot, next.generation - 10)
  }
}

fn switch_save(edit state: State, slot: SlotId, next: Save) {
  claim is_switched(state, old state, slot, next)

  if state.saves.get(slot) is some(last) {
    set_aside(edit state, slot, last, next)
    state.earlier_saves.insert((slot, last.generation), last)
  }

  bring_back(edit state, slot, next)
  state.saves.put(slot, next)
}

// Takes the files that `last` has and `next` doesn't out of the readings.
fn set_aside(edit state: State, slot: SlotId, last: Save, next: Save) {
  claim has_set_aside(state, old state, slot, last, next, SpecMap())

  for name, version in last.files {
    invariant has_set_aside(state, old state, slot, last, next, _rest)

    if next.has_file(name, version) { continue }
    id = saved_id(slot, name, version)
    prove is_in(last, slot, id)
      and not is_in(next, slot, id)
      and is_left_out(last, next, slot, reading_id(id))
    prove identical(state.readings.row(reading_id(id)), (old state).readings.row(reading_id(id)))
    prove every other: FileId {
      if other.1 == name and is_in(last, slot, other) { other == id }
    }

    prove every other: ReadingId {
      if other.1 == name and is_left_out(last, next, slot, other) { other == reading_id(id) }
    }

    state.earlier_files.insert(id, state.header(id))
    prove identical(state.earlier_files.row(id), reading_header(old state, id))
    state.readings.remove(reading_id(id))
  }
}

// Makes a reading of each earlier file that `next` has. Only a restored save has any.
fn bring_back(edit state: State, slot: SlotId, next: Save) {
  claim has_brought_back(state, old state, slot, next, SpecMap())

  for name, version in next.files {
    invariant has_brought_back(state, old state, slot, next, _rest)

    id = saved_id(slot, name, version)
    header = state.earlier_files.get(id) else continue
    state.readings.insert(reading_id(id), Reading {
      header,
      progress: :whole,
      stamp: version.stamp,
    })

    state.earlier_files.remove(id)
  }
}

// Drops an earlier save, if the slot has it, and the files that no other has.
fn drop_save(edit state: State, slot: SlotId, generation: Int) {
  claim is_dropped(state, old state, slot, generation)

  dropped = state.earlier_saves.get((slot, generation)) else return
  state.earlier_saves.remove((slot, generation))

  others = kept_saves(state, slot)
  for name, version in dropped.files {
    if others.any(other => other.has_file(name, version)) { continue }
    trash.add_earlier_file(edit state, saved_id(slot, name, version))
  }
}
