// What's true of the stored files after every change. `State.rules` has that proved, and none of
// this runs.
part of state

import sha256
import ./file
import ./reading { Progress }

type Pieces = store.Table<PieceId, List<u8>, store.OnDisk>

// What every change has to do.
pub spec fn State.keeps_integrity(self, was: State) -> Bool {
  not was.is_valid() or (@is_valid() and @keeps_whole_files(was) and @keeps_published_files(was))
}

spec fn State.keeps_published_files(self, was: State) -> Bool {
  every id: ReadingId {
    if @is_published(id) { @has_same_reading(was, id) }
  }
}

pub spec fn State.is_valid(self) -> Bool {
  (every id: ReadingId { @is_sound(id) })
    and (every id: FileId { @is_accounted_for(id) })
    and every slot: SlotId { @has_saved_files(slot) }
}

// The slot's save of this generation, if it's kept.
pub spec fn State.kept_row(self, slot: SlotId, generation: Int) -> Save? {
  if @saves.row(slot)?.generation == generation {
    @saves.row(slot)
  } else {
    @earlier_saves.row((slot, generation))
  }
}

pub proof fn new_state_is_valid() { claim State {}.is_valid() }

// **A published file is the one that was announced.** All of its pieces are stored under its
// revision, each has its right length, and together they have the announced SHA-256.
pub proof fn published_file_is_intact(state: State, id: FileId) {
  require state.is_valid(), state.is_published_file(id)
  claim state.readings.row(reading_id(id)) is some(held)
    and held.header.revision == id.2
    and state.has_file(id, held.header)
}

// **A save agrees with itself.** It has each file that a member expects, at just that revision.
pub proof fn published_save_agrees(state: State, id: ReadingId) {
  require state.is_valid(), state.is_published(id)
  claim state.readings.row(id) is some(held)
    and every name, revision in held.header.expects { state.is_published((id.0, name, revision)) }
}

pub spec fn State.is_sound(self, id: ReadingId) -> Bool {
  @readings.row(id) is not some(held)
    or (held.header.revision == id.2
      and @has_what_arrived(file_id(id, held.stamp), held.header, held.progress))
}

// A reading has just the pieces that it says have arrived. If it's whole, they have its digest.
pub spec fn State.has_what_arrived(self, id: FileId, header: Header, progress: Progress) -> Bool {
  match progress {
    :torn => @has_no_pieces(id)
    :open(missing) => @has_pieces_except(id, header, missing)
    :whole => @has_file(id, header)
  }
}

spec fn State.is_accounted_for(self, id: FileId) -> Bool { @is_reading(id) or @has_no_pieces(id) }

pub spec fn State.is_reading(self, id: FileId) -> Bool {
  @readings.row(reading_id(id)) is some(held) and held.stamp == id.3
}

pub spec fn State.has_no_pieces(self, id: FileId) -> Bool {
  every number: Int { @pieces.row(piece_id(id, number)) is none }
}

// Each piece of the file is there at its right length, unless it's `missing`, and no other is.
pub spec fn State.has_pieces_except(self, id: FileId, header: Header, missing: [Int]) -> Bool {
  every number: Int {
    @pieces.row(piece_id(id, number))?.size
      == if missing.has(number) { none } else { header.piece_length(number) }
  }
}

pub spec fn State.has_file(self, id: FileId, header: Header) -> Bool {
  @has_pieces_except(id, header, [])
    and sha256.sha256_of(joined(@pieces, id, header.piece_count())) == header.digest
}

// The bytes of a file's first `count` pieces, in order.
pub spec fn joined(pieces: Pieces, id: FileId, count: Int) -> [u8] {
  if not (0 < count <= file.max_pieces) { return [] }
  joined(pieces, id, count - 1) + (pieces.row(piece_id(id, count - 1)) else [])
}

spec fn State.has_saved_files(self, slot: SlotId) -> Bool {
  @saves.row(slot) is not some(published) or every name, version in published.files {
    @readings.row((slot, name, version.revision)) is some(held)
      and held.stamp == version.stamp
      and held.progress is :whole
      and every other, expected in held.header.expects { published.revision_of(other) == expected }
  }
}

// The reading and all of its pieces are the same in both states.
pub spec fn State.has_same_reading(self, was: State, id: ReadingId) -> Bool {
  identical(@readings.row(id), was.readings.row(id))
    and (@readings.row(id) is not some(held)
      or has_same_pieces(@pieces, was.pieces, file_id(id, held.stamp)))
}

pub spec fn has_same_pieces(now: Pieces, was: Pieces, id: FileId) -> Bool {
  every number: Int {
    now.row(piece_id(id, number)) == was.row(piece_id(id, number))
  }
}

pub spec fn State.differs_only_at(self, was: State, id: FileId) -> Bool {
  identical(@saves, was.saves)
    and (every other: ReadingId {
      other == reading_id(id) or identical(@readings.row(other), was.readings.row(other))
    })
    and every other: FileId { other == id or has_same_pieces(@pieces, was.pieces, other) }
}

proof fn same_pieces_join_alike(now: Pieces, was: Pieces, id: FileId, count: Int) {
  about joined(now, id, count), joined(was, id, count)
  claim if has_same_pieces(now, was, id) { joined(now, id, count) == joined(was, id, count) }
}

// A file that's still whole, under the same header, has the very pieces that it had.
pub spec fn State.keeps_whole_files(self, was: State) -> Bool {
  every id: ReadingId {
    if was.readings.row(id) is some(held)
        and held.progress is :whole
        and @readings.row(id) is some(now)
        and now.progress is :whole
        and held.header == now.header {
      held.stamp == now.stamp and has_same_pieces(@pieces, was.pieces, file_id(id, held.stamp))
    }
  }
}

// A change to one unpublished reading only has to leave that one sound.
pub proof fn one_edit_keeps_valid(now: State, was: State, id: FileId) {
  about now.differs_only_at(was, id)

  require was.is_valid(), not was.is_published(reading_id(id)), now.differs_only_at(was, id)
  require was.is_reading(id) or was.readings.row(reading_id(id)) is none
  require now.is_sound(reading_id(id)), now.is_accounted_for(id)

  claim now.is_valid()
}

// Each reading is either as it was, or gone along with all of its pieces.
pub spec fn State.only_removes_from(self, was: State) -> Bool {
  identical(@saves, was.saves)
    and @has_no_new_pieces(was)
    and every id: ReadingId { @has_same_reading(was, id) or @readings.row(id) is none }
}

pub spec fn State.has_no_new_pieces(self, was: State) -> Bool {
  every id: FileId {
    has_same_pieces(@pieces, was.pieces, id) or @has_no_pieces(id)
  }
}

pub spec fn State.are_readings_of(self, slot: SlotId, name: Name, readings: [Reading]) -> Bool {
  is_earliest_first(readings)
    and (every held in readings {
      identical(@readings.row((slot, name, held.header.revision)), some(held))
    })
    and every revision: Revision {
      @readings.row((slot, name, revision)) is none
        or any held in readings { held.header.revision == revision }
    }
}

pub spec fn is_earliest_first(readings: [Reading]) -> Bool {
  every j in 0..readings.size {
    every i in 0..j { readings[i].header.revision < readings[j].header.revision }
  }
}

// Every other slot has the same save, readings and pieces as it had, and is still counted or not.
pub spec fn State.differs_only_in(self, was: State, slot: SlotId) -> Bool {
  (every other: SlotId {
    other == slot
      or (identical(@saves.row(other), was.saves.row(other))
        and @slots.row((other.player, other.name)) == was.slots.row((other.player, other.name)))
  })
    and (every id: ReadingId {
      id.0 == slot or identical(@readings.row(id), was.readings.row(id))
    })
    and every id: FileId { id.0 == slot or has_same_pieces(@pieces, was.pieces, id) }
}
