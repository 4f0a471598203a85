// What's true of the stored files after every change. `State.rules` has that proved, and none of
// this runs.
//
// A function whose name ends in `_spec` is the twin of the code that has the rest of that name, and
// the code is proved to give the same answer. Keep the two apart, or one slip would change both.
// For the same reason, the claims have 10 where the code has `max_kept_saves`.
part of state

import sha256
import ./file
import ./reading { Progress }

type Pieces = store.Table<PieceId, List<u8>, store.OnDisk>

// What every change has to do.
pub spec fn State.may_follow(self, was: State) -> Bool {
  @keeps_integrity(was) or any slot: SlotId { @is_valid() and @has_deleted(was, slot) }
}

// The slot has gone, its name's generations are remembered, and nothing else has changed.
pub spec fn State.has_deleted(self, was: State, slot: SlotId) -> Bool {
  @has_nothing_in(slot)
    and @last_generation_spec(slot) == was.last_generation_spec(slot)
    and @next_stamp_spec(slot) > was.next_stamp_spec(slot)
    and identical(@pieces, was.pieces)
    and @differs_only_in(was, slot)
}

// The slot isn't counted, and has nothing to download, restore or publish. Only trash may be left.
pub spec fn State.has_nothing_in(self, slot: SlotId) -> Bool {
  @slots.row((slot.player, slot.name)) is none
    and @saves.row(slot) is none
    and (every generation: Int { @earlier_saves.row((slot, generation)) is none })
    and (every id: ReadingId { id.0 != slot or @readings.row(id) is none })
    and every id: FileId { id.0 != slot or @earlier_files.row(id) is none }
}

// What every change but a deletion does.
pub spec fn State.keeps_integrity(self, was: State) -> Bool {
  not was.is_valid()
    or (@is_valid() and @keeps_whole_files(was) and @keeps_saved_files(was) and @keeps_saves(was))
}

// Each file that a save now has was whole before the change, with the same header and pieces.
spec fn State.keeps_saved_files(self, was: State) -> Bool {
  every id: FileId {
    if @kept_header(id) is some(header) {
      identical(was.whole_header(id), some(header)) and has_same_pieces(@pieces, was.pieces, id)
    }
  }
}

// A new save has the next generation, and a save stays as it is until there are ten later ones.
pub spec fn State.keeps_saves(self, was: State) -> Bool {
  identical(@deleted, was.deleted) and every slot: SlotId {
    (identical(@saves.row(slot), was.saves.row(slot))
        or (@saves.row(slot) is some(next)
          and next.generation == was.last_generation_spec(slot) + 1))
      and every generation: Int {
        if was.kept_save_spec(slot, generation) is some(kept)
            and generation > @generation(slot) - 10 {
          identical(@kept_save_spec(slot, generation), some(kept))
        }
      }
  }
}

pub spec fn State.is_valid(self) -> Bool {
  @is_consistent()
    and every slot: SlotId { @has_unused_stamp(slot) and @has_ten_saves_at_most(slot) }
}

// This much also holds partway through replacing a save.
pub spec fn State.is_consistent(self) -> Bool {
  (every id: ReadingId { @is_sound(id) })
    and (every id: FileId { @is_accounted_for(id) })
    and (every slot: SlotId { @has_saved_files(slot) })
    and every key: (SlotId, Int) { @has_earlier_files(key) }
}

// No earlier file or trash has the stamp that the next upload will get.
pub spec fn State.has_unused_stamp(self, slot: SlotId) -> Bool {
  every id: FileId {
    if id.0 == slot and @is_retired(id) { id.3 < @next_stamp_spec(slot) }
  }
}

pub spec fn State.has_ten_saves_at_most(self, slot: SlotId) -> Bool {
  every generation: Int {
    @earlier_saves.row((slot, generation)) is none or generation > @generation(slot) - 10
  }
}

// How many saves have been published under the slot's name, counting those that were deleted.
pub spec fn State.last_generation_spec(self, slot: SlotId) -> Int {
  @saves.row(slot)?.generation else @deleted.row(slot)?.last_generation else 0
}

// The stamp that the slot's next upload will get.
pub spec fn State.next_stamp_spec(self, slot: SlotId) -> Int {
  @last_generation_spec(slot)
    + (@deleted.row(slot)?.times else 0)
    + (@abandonments.row(slot) else 0)
}

// The slot's save of this generation, if it's kept.
pub spec fn State.kept_save_spec(self, slot: SlotId, generation: Int) -> Save? {
  if generation == @generation(slot) {
    @saves.row(slot)
  } else {
    @earlier_saves.row((slot, generation))
  }
}

// The header of an earlier file, or of a whole reading.
pub spec fn State.whole_header(self, id: FileId) -> Header? {
  if @earlier_files.row(id) is some(header) { return header }
  held = try @readings.row(reading_id(id))
  if held.stamp == id.3 and held.progress is :whole { held.header } else { none }
}

// The same, unless the file is unpublished.
pub spec fn State.kept_header(self, id: FileId) -> Header? {
  if @earlier_files.row(id) is not none or @is_published_file(id) {
    @whole_header(id)
  } else {
    none
  }
}

pub proof fn new_state_is_valid() { claim State {}.is_valid() }

// **A kept save's file is the one that was announced.** All of its pieces are stored under its
// revision, each has its right length, and together they have the announced SHA-256.
pub proof fn kept_file_is_intact(
  state: State,
  slot: SlotId,
  generation: Int,
  kept: Save,
  name: Name,
) {
  require state.is_valid(),
    identical(state.kept_save_spec(slot, generation), some(kept)),
    kept.files.has(name)

  spec id = saved_id(slot, name, kept.files[name])
  claim state.kept_header(id) is some(header)
    and header.revision == id.2
    and state.has_file(id, header)
}

// **No change but a deletion touches one of the last ten saves,** nor the header or any piece of
// one of its files.
pub proof fn kept_save_is_unchanged(
  now: State,
  was: State,
  slot: SlotId,
  generation: Int,
  kept: Save,
  name: Name,
) {
  require was.is_valid(), now.keeps_integrity(was), generation > now.generation(slot) - 10
  require identical(was.kept_save_spec(slot, generation), some(kept)), kept.files.has(name)

  spec id = saved_id(slot, name, kept.files[name])
  claim identical(now.kept_save_spec(slot, generation), some(kept))
  claim identical(now.kept_header(id), was.kept_header(id))
    and has_same_pieces(now.pieces, was.pieces, id)

  kept_file_is_intact(now, slot, generation, kept, name)
}

// **A stale `@current` never names another save,** even that of a new game in a deleted slot. Once
// a generation has been used under a name, it stays used, and no other save gets it.
pub proof fn generation_is_never_reused(now: State, was: State, slot: SlotId, used: Int) {
  require was.is_valid(), now.may_follow(was), used <= was.last_generation_spec(slot)
  claim used <= now.last_generation_spec(slot)
  claim if now.saves.row(slot) is some(published) and published.generation == used {
    identical(was.saves.row(slot), some(published))
  }
}

// **A save agrees with itself.** It has each file that a member expects, at just that revision.
pub proof fn published_save_agrees(state: State, id: ReadingId) {
  require state.is_valid(), state.is_published(id)
  claim state.readings.row(id) is some(held)
    and every name, revision in held.header.expects { state.is_published((id.0, name, revision)) }
}

pub spec fn State.is_sound(self, id: ReadingId) -> Bool {
  @readings.row(id) is not some(held)
    or (held.header.revision == id.2
      and held.stamp <= @next_stamp_spec(id.0)
      and @has_what_arrived(file_id(id, held.stamp), held.header, held.progress))
}

// A reading has just the pieces that it says have arrived. If it's whole, they have its digest.
pub spec fn State.has_what_arrived(self, id: FileId, header: Header, progress: Progress) -> Bool {
  match progress {
    :torn => @has_no_pieces(id)
    :open(missing) => @has_pieces_except(id, header, missing)
    :whole => @has_file(id, header)
  }
}

// A file that has pieces is a reading, an earlier file or trash, and only one of those.
pub spec fn State.is_accounted_for(self, id: FileId) -> Bool {
  if not @is_retired(id) { return @is_reading(id) or @has_no_pieces(id) }
  not @is_reading(id)
    and id.3 <= @next_stamp_spec(id.0)
    and (@earlier_files.row(id) is not some(header)
      or (@saves.row(id.0) is not none
        and @trash.row(id) is none
        and header.revision == id.2
        and @has_file(id, header)))
}

pub spec fn State.is_retired(self, id: FileId) -> Bool {
  @earlier_files.row(id) is not none or @trash.row(id) is not none
}

pub spec fn State.is_reading(self, id: FileId) -> Bool {
  @readings.row(reading_id(id)) is some(held) and held.stamp == id.3
}

pub spec fn State.has_no_pieces(self, id: FileId) -> Bool {
  every number: Int { @pieces.row(piece_id(id, number)) is none }
}

// Each piece of the file is there at its right length, unless it's `missing`, and no other is.
pub spec fn State.has_pieces_except(self, id: FileId, header: Header, missing: [Int]) -> Bool {
  every number: Int {
    @pieces.row(piece_id(id, number))?.size
      == if missing.has(number) { none } else { header.piece_length(number) }
  }
}

pub spec fn State.has_file(self, id: FileId, header: Header) -> Bool {
  @has_pieces_except(id, header, [])
    and sha256.sha256_of(joined(@pieces, id, header.piece_count())) == header.digest
}

// The bytes of a file's first `count` pieces, in order.
pub spec fn joined(pieces: Pieces, id: FileId, count: Int) -> [u8] {
  if not (0 < count <= file.max_pieces) { return [] }
  joined(pieces, id, count - 1) + (pieces.row(piece_id(id, count - 1)) else [])
}

pub spec fn State.has_saved_files(self, slot: SlotId) -> Bool {
  @saves.row(slot) is not some(published) or every name, version in published.files {
    @readings.row((slot, name, version.revision)) is some(held)
      and held.stamp == version.stamp
      and held.progress is :whole
      and is_content_with(held.header, published)
  }
}

pub spec fn State.has_earlier_files(self, key: (SlotId, Int)) -> Bool {
  @earlier_saves.row(key) is not some(earlier)
    or (earlier.generation == key.1
      and key.1 < @generation(key.0)
      and @saves.row(key.0) is not none
      and every name, version in earlier.files {
        @kept_header(saved_id(key.0, name, version)) is some(header)
          and is_content_with(header, earlier)
      })
}

pub spec fn is_content_with(header: Header, kept: Save) -> Bool {
  every other, expected in header.expects { kept.revision_of(other) == expected }
}

pub spec fn State.has_same_history(self, was: State) -> Bool {
  identical(@saves, was.saves)
    and identical(@earlier_saves, was.earlier_saves)
    and identical(@earlier_files, was.earlier_files)
    and identical(@deleted, was.deleted)
    and identical(@abandonments, was.abandonments)
}

// The reading and all of its pieces are the same in both states.
pub spec fn State.has_same_reading(self, was: State, id: ReadingId) -> Bool {
  identical(@readings.row(id), was.readings.row(id))
    and (@readings.row(id) is not some(held)
      or has_same_pieces(@pieces, was.pieces, file_id(id, held.stamp)))
}

pub spec fn has_same_pieces(now: Pieces, was: Pieces, id: FileId) -> Bool {
  every number: Int {
    now.row(piece_id(id, number)) == was.row(piece_id(id, number))
  }
}

pub spec fn State.differs_only_at(self, was: State, id: FileId) -> Bool {
  @has_same_history(was)
    and identical(@trash, was.trash)
    and (every other: ReadingId {
      other == reading_id(id) or identical(@readings.row(other), was.readings.row(other))
    })
    and every other: FileId { other == id or has_same_pieces(@pieces, was.pieces, other) }
}

proof fn same_pieces_join_alike(now: Pieces, was: Pieces, id: FileId, count: Int) {
  about joined(now, id, count), joined(was, id, count)
  claim if has_same_pieces(now, was, id) { joined(now, id, count) == joined(was, id, count) }
}

// A file that's still whole, under the same header, has the very pieces that it had.
pub spec fn State.keeps_whole_files(self, was: State) -> Bool {
  every id: FileId {
    if was.whole_header(id) is some(header) and @whole_header(id) is some(now) and header == now {
      has_same_pieces(@pieces, was.pieces, id)
    }
  }
}

// No piece has changed, and no file has become whole or got another header.
pub spec fn State.only_moves_files(self, was: State) -> Bool {
  identical(@pieces, was.pieces) and every id: FileId {
    @whole_header(id) is none or identical(@whole_header(id), was.whole_header(id))
  }
}

// A change to one unpublished reading only has to leave that one sound.
pub proof fn one_edit_keeps_valid(now: State, was: State, id: FileId) {
  about now.differs_only_at(was, id)

  require was.is_valid(), not was.is_published(reading_id(id)), now.differs_only_at(was, id)
  require was.is_reading(id)
    or (was.readings.row(reading_id(id)) is none and id.3 == was.next_stamp_spec(id.0))
  require now.is_reading(id) or (now.readings.row(reading_id(id)) is none and now.has_no_pieces(id))
  require now.is_sound(reading_id(id))

  claim now.is_valid()
}

// Each reading is either as it was, or gone along with all of its pieces.
pub spec fn State.only_removes_from(self, was: State) -> Bool {
  @has_same_history(was)
    and identical(@trash, was.trash)
    and (every id: FileId {
      has_same_pieces(@pieces, was.pieces, id)
        or (was.is_reading(id) and not @is_reading(id) and @has_no_pieces(id))
    })
    and every id: ReadingId {
      identical(@readings.row(id), was.readings.row(id)) or @readings.row(id) is none
    }
}

// Some of the slot's trash has gone, along with all of its pieces, and nothing else has changed.
pub spec fn State.has_only_freed_trash(self, was: State, slot: SlotId) -> Bool {
  @has_same_history(was)
    and identical(@slots, was.slots)
    and identical(@readings, was.readings)
    and every id: FileId {
      (has_same_pieces(@pieces, was.pieces, id) and @trash.row(id) == was.trash.row(id))
        or (id.0 == slot
          and was.trash.row(id) is not none
          and @trash.row(id) is none
          and @has_no_pieces(id))
    }
}

pub proof fn freeing_trash_keeps_integrity(now: State, was: State, slot: SlotId) {
  about now.has_only_freed_trash(was, slot)

  require now.has_only_freed_trash(was, slot)

  claim now.keeps_integrity(was)

  if was.is_valid() {
    prove every id: ReadingId { now.is_sound(id) } by { prove was.is_sound(id) }
    prove every key: (SlotId, Int) { now.has_earlier_files(key) }
  }
}

pub proof fn removing_keeps_integrity(now: State, was: State) {
  about now.only_removes_from(was)

  require now.only_removes_from(was), now.is_valid()

  claim now.keeps_integrity(was)
}

pub spec fn State.has_no_new_pieces(self, was: State) -> Bool {
  every id: FileId {
    has_same_pieces(@pieces, was.pieces, id) or @has_no_pieces(id)
  }
}

pub spec fn State.are_readings_of(self, slot: SlotId, name: Name, readings: [Reading]) -> Bool {
  is_earliest_first(readings)
    and (every held in readings {
      identical(@readings.row((slot, name, held.header.revision)), some(held))
    })
    and every revision: Revision {
      @readings.row((slot, name, revision)) is none
        or any held in readings { held.header.revision == revision }
    }
}

pub spec fn is_earliest_first(readings: [Reading]) -> Bool {
  every j in 0..readings.size {
    every i in 0..j { readings[i].header.revision < readings[j].header.revision }
  }
}

// Every other slot has the same saves, files and pieces as it had, and is still counted or not.
pub spec fn State.differs_only_in(self, was: State, slot: SlotId) -> Bool {
  (every other: SlotId {
    other == slot
      or (identical(@saves.row(other), was.saves.row(other))
        and @deleted.row(other) == was.deleted.row(other)
        and @abandonments.row(other) == was.abandonments.row(other)
        and @slots.row((other.player, other.name)) == was.slots.row((other.player, other.name)))
  })
    and (every id: ReadingId {
      id.0 == slot or identical(@readings.row(id), was.readings.row(id))
    })
    and (every key: (SlotId, Int) {
      key.0 == slot or identical(@earlier_saves.row(key), was.earlier_saves.row(key))
    })
    and every id: FileId {
      id.0 == slot
        or (has_same_pieces(@pieces, was.pieces, id)
          and identical(@earlier_files.row(id), was.earlier_files.row(id))
          and @trash.row(id) == was.trash.row(id))
    }
}
