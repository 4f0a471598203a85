// Keeps a slot's last few saves. A file's pieces never move or get copied. Only its header does,
// between the readings, which uploads see, and the earlier files, which they don't.
import ./reading { Reading }
import ./rejection { Rejection }
import ./save { Generation, Save }
import ./state { max_kept_saves, reading_id, saved_id, SlotId, State }

pub fn find(state: State, slot: SlotId, generation: Generation) -> Save fails Rejection {
  if not state.saves.has(slot) { fail Rejection.no_save }
  state.kept_save(slot, generation) else fail Rejection.not_kept
}

// From the published save to the earliest.
pub fn kept_saves(state: State, slot: SlotId) -> List<Save> {
  latest = state.generation(slot)
  List
    .filled_by(max_kept_saves, age => latest - age)
    .filter_map(generation => state.kept_save(slot, generation))
}

// Publishes `next`, and keeps the save that it replaces.
pub fn replace_save(edit state: State, slot: SlotId, next: Save) {
  if state.saves.get(slot) is some(last) {
    set_aside(edit state, slot, last, next)
    state.earlier_saves.insert((slot, last.generation), last)
  }

  bring_back(edit state, slot, next)
  state.saves.put(slot, next)
  drop_save(edit state, slot, next.generation - max_kept_saves)
}

// Takes the files that `last` has and `next` doesn't out of the readings.
fn set_aside(edit state: State, slot: SlotId, last: Save, next: Save) {
  for name, version in last.files {
    if next.has_file(name, version) { continue }
    id = saved_id(slot, name, version)
    state.earlier_files.insert(id, state.header(id))
    state.readings.remove(reading_id(id))
  }
}

// Makes a reading of each earlier file that `next` has. Only a restored save has any.
fn bring_back(edit state: State, slot: SlotId, next: Save) {
  for name, version in next.files {
    id = saved_id(slot, name, version)
    header = state.earlier_files.get(id) else continue
    state.readings.insert(reading_id(id), Reading {
      header,
      progress: :whole,
      stamp: version.stamp,
    })

    state.earlier_files.remove(id)
  }
}

// Drops an earlier save, if the slot has it, and the files that no other has.
fn drop_save(edit state: State, slot: SlotId, generation: Int) {
  dropped = state.earlier_saves.get((slot, generation)) else return
  state.earlier_saves.remove((slot, generation))

  others = kept_saves(state, slot)
  for name, version in dropped.files {
    if others.any(other => other.has_file(name, version)) { continue }
    id = saved_id(slot, name, version)
    state.trash.insert(id, state.header(id).size)
    state.earlier_files.remove(id)
  }
}
