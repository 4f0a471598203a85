// The terms and lemmas which show that replacing a save keeps the State valid. Each step is first
// described row by row, and a lemma then works from that description.
part of history

import ./file { Header, Name }
import ./save { Version }
import ./state { is_content_with }

// `next` is the slot's next generation, and its files are whole and agree. The slot's own trash may
// have the stamp that's in use, since that's about to change.
pub spec fn is_ready_for(state: State, slot: SlotId, next: Save) -> Bool {
  state.is_consistent()
    and (every other: SlotId {
      state.has_ten_saves_at_most(other) and (other == slot or state.has_unused_stamp(other))
    })
    and next.generation == state.last_generation_spec(slot) + 1
    and every name, version in next.files {
      state.whole_header(saved_id(slot, name, version)) is some(header)
        and is_content_with(header, next)
    }
}

pub spec fn is_in(kept: Save, slot: SlotId, id: FileId) -> Bool {
  id.0 == slot
    and kept.files.get(id.1) is some(version)
    and version.revision == id.2
    and version.stamp == id.3
}

spec fn is_left_out(last: Save, next: Save, slot: SlotId, id: ReadingId) -> Bool {
  last.files.get(id.1) is some(version)
    and is_in(last, slot, file_id(id, version.stamp))
    and not is_in(next, slot, file_id(id, version.stamp))
}

spec fn reading_header(state: State, id: FileId) -> Header? {
  (try state.readings.row(reading_id(id))).header
}

// The reading that an earlier file of `next` becomes.
spec fn brought_back(state: State, slot: SlotId, next: Save, id: ReadingId) -> Reading? {
  version = try next.files.get(id.1)
  if id.0 != slot or version.revision != id.2 { return none }
  header = try state.earlier_files.row(file_id(id, version.stamp))
  Reading { header, progress: :whole, stamp: version.stamp }
}

spec fn has_only_moved_headers(now: State, was: State) -> Bool {
  identical(now.slots, was.slots)
    and identical(now.deleted, was.deleted)
    and identical(now.abandonments, was.abandonments)
    and identical(now.saves, was.saves)
    and identical(now.pieces, was.pieces)
    and identical(now.earlier_saves, was.earlier_saves)
    and identical(now.trash, was.trash)
}

// The names in `left` are still to be done.
spec fn has_set_aside(
  now: State,
  was: State,
  slot: SlotId,
  last: Save,
  next: Save,
  left: SpecMap<Name, Version>,
) -> Bool {
  has_only_moved_headers(now, was)
    and (every id: ReadingId {
      is_moved = not left.has(id.1) and is_left_out(last, next, slot, id)
      identical(now.readings.row(id), if is_moved { none } else { was.readings.row(id) })
    })
    and every id: FileId {
      is_moved = not left.has(id.1) and is_in(last, slot, id) and not is_in(next, slot, id)
      identical(
        now.earlier_files.row(id),
        if is_moved { reading_header(was, id) } else { was.earlier_files.row(id) },
      )
    }
}

spec fn has_brought_back(
  now: State,
  was: State,
  slot: SlotId,
  next: Save,
  left: SpecMap<Name, Version>,
) -> Bool {
  has_only_moved_headers(now, was)
    and (every id: ReadingId {
      if not left.has(id.1) and brought_back(was, slot, next, id) is some(back) {
        was.readings.row(id) is none and identical(now.readings.row(id), some(back))
      } else {
        identical(now.readings.row(id), was.readings.row(id))
      }
    })
    and every id: FileId {
      is_moved = not left.has(id.1) and is_in(next, slot, id)
      identical(now.earlier_files.row(id), if is_moved { none } else { was.earlier_files.row(id) })
    }
}

spec fn is_switched(now: State, was: State, slot: SlotId, next: Save) -> Bool {
  last = was.saves.row(slot)
  identical(now.slots, was.slots)
    and identical(now.deleted, was.deleted)
    and identical(now.abandonments, was.abandonments)
    and identical(now.pieces, was.pieces)
    and identical(now.trash, was.trash)
    and (every other: SlotId {
      identical(now.saves.row(other), if other == slot { some(next) } else { was.saves.row(other) })
    })
    and (every key: (SlotId, Int) {
      identical(
        now.earlier_saves.row(key),
        if key.0 == slot and last?.generation == key.1 { last } else { was.earlier_saves.row(key) },
      )
    })
    and (every id: ReadingId { is_switched_reading(now, was, slot, next, id) })
    and every id: FileId { is_switched_file(now, was, slot, next, id) }
}

spec fn is_switched_reading(
  now: State,
  was: State,
  slot: SlotId,
  next: Save,
  id: ReadingId,
) -> Bool {
  is_set_aside = was.saves.row(slot) is some(last) and is_left_out(last, next, slot, id)
  if brought_back(was, slot, next, id) is some(back) {
    (is_set_aside or was.readings.row(id) is none) and identical(now.readings.row(id), some(back))
  } else {
    identical(now.readings.row(id), if is_set_aside { none } else { was.readings.row(id) })
  }
}

spec fn is_switched_file(now: State, was: State, slot: SlotId, next: Save, id: FileId) -> Bool {
  if is_in(next, slot, id) { return now.earlier_files.row(id) is none }
  is_set_aside = was.saves.row(slot) is some(last) and is_in(last, slot, id)
  identical(
    now.earlier_files.row(id),
    if is_set_aside { reading_header(was, id) } else { was.earlier_files.row(id) },
  )
}

// The save is gone, and any file that has gone to the trash is in none of the last ten.
spec fn is_dropped(now: State, was: State, slot: SlotId, generation: Int) -> Bool {
  identical(now.slots, was.slots)
    and identical(now.deleted, was.deleted)
    and identical(now.abandonments, was.abandonments)
    and identical(now.saves, was.saves)
    and identical(now.readings, was.readings)
    and identical(now.pieces, was.pieces)
    and (every key: (SlotId, Int) {
      identical(
        now.earlier_saves.row(key),
        if key == (slot, generation) { none } else { was.earlier_saves.row(key) },
      )
    })
    and every id: FileId {
      is_left_alone(now, was, id)
        or (was.earlier_saves.row((slot, generation)) is some(dropped)
          and is_in(dropped, slot, id)
          and now.earlier_files.row(id) is none
          and now.trash.row(id) is not none
          and is_in_no_save(now, slot, id))
    }
}

spec fn is_left_alone(now: State, was: State, id: FileId) -> Bool {
  identical(now.earlier_files.row(id), was.earlier_files.row(id))
    and now.trash.row(id) == was.trash.row(id)
}

spec fn is_in_no_save(state: State, slot: SlotId, id: FileId) -> Bool {
  every generation: Int {
    if 0 <= state.generation(slot) - generation < 10
        and state.kept_save_spec(slot, generation) is some(kept) {
      not is_in(kept, slot, id)
    }
  }
}

proof fn switch_is_consistent(now: State, was: State, slot: SlotId, next: Save) {
  require is_ready_for(was, slot, next), is_switched(now, was, slot, next)
  claim now.is_consistent() and now.only_moves_files(was) and now.has_unused_stamp(slot)

  prove every other: SlotId {
    now.next_stamp_spec(other) == was.next_stamp_spec(other) + if other == slot { 1 } else { 0 }
  }

  prove every id: FileId { identical(now.whole_header(id), was.whole_header(id)) } by {
    switch_moves_file(now, was, slot, next, id)
  }

  prove every id: FileId { now.is_accounted_for(id) } by {
    switch_moves_file(now, was, slot, next, id)
  }

  prove every id: FileId {
    was.kept_header(id) is none or identical(now.kept_header(id), was.kept_header(id))
  } by {
    switch_moves_file(now, was, slot, next, id)
  }

  prove every id: FileId {
    if id.0 == slot and now.is_retired(id) { id.3 < now.next_stamp_spec(slot) }
  } by {
    switch_moves_file(now, was, slot, next, id)
  }

  prove every id: ReadingId { now.is_sound(id) } by {
    prove was.is_sound(id) and is_switched_reading(now, was, slot, next, id)
    if next.files.get(id.1) is some(version) {
      prove was.is_accounted_for(file_id(id, version.stamp))
    }
  }

  prove every other: SlotId { now.has_saved_files(other) } by { prove was.has_saved_files(other) }
  prove every key: (SlotId, Int) { now.has_earlier_files(key) } by {
    prove was.has_earlier_files(key) and was.has_saved_files(key.0)
  }
}

proof fn switch_moves_file(now: State, was: State, slot: SlotId, next: Save, id: FileId) {
  require is_ready_for(was, slot, next), is_switched(now, was, slot, next)
  claim identical(now.whole_header(id), was.whole_header(id))
  claim now.is_accounted_for(id)
  claim was.kept_header(id) is none or identical(now.kept_header(id), was.kept_header(id))
  claim if id.0 == slot and now.is_retired(id) { id.3 < now.next_stamp_spec(slot) }

  prove was.is_accounted_for(id) and was.is_sound(reading_id(id)) and was.has_saved_files(slot)
  prove is_switched_reading(now, was, slot, next, reading_id(id))
    and is_switched_file(now, was, slot, next, id)
}

proof fn drop_is_consistent(now: State, was: State, slot: SlotId, generation: Int) {
  require was.is_consistent(), is_dropped(now, was, slot, generation)
  require every other: Int {
    was.earlier_saves.row((slot, other)) is none or other >= generation
  }

  require generation == was.generation(slot) - 10
  claim now.is_consistent() and now.only_moves_files(was)
  claim every id: FileId { now.is_retired(id) == was.is_retired(id) }

  prove was.has_earlier_files((slot, generation))
  prove every id: FileId {
    is_left_alone(now, was, id) or was.earlier_files.row(id) is not none
  } by {
    prove if not is_left_alone(now, was, id) {
      is_in_no_save(now, slot, id) and was.kept_header(id) is not none
    }

    prove identical(now.kept_save_spec(slot, now.generation(slot)), was.saves.row(slot))
  }

  prove every id: FileId { now.is_accounted_for(id) } by { prove was.is_accounted_for(id) }
  prove every id: ReadingId { now.is_sound(id) } by { prove was.is_sound(id) }
  prove every other: SlotId { now.has_saved_files(other) } by { prove was.has_saved_files(other) }
}
