// Receives files, and notices those that change while they're read. Each function edits a draft of
// the State, which is discarded if it fails.
import sha256 { Sha256 }
import ./file { Header, Name, Revision }
import ./quota
import ./reading { Progress, Reading }
import ./rejection { Rejection }
import ./state { file_id, FileId, joined, piece_id, reading_id, ReadingId, SlotId, State }

// `revision` is the one that the file had just after these bytes were read.
pub data Piece { file: Name, revision: Revision, number: Int, bytes: List<u8> }

// Begins a reading, or resumes the one that has the same header.
pub fn announce(edit state: State, slot: SlotId, name: Name, header: Header) -> Progress
    fails Rejection {
  claim if succeeds {
    state.readings.row((slot, name, header.revision)) is some(held)
      and held.header == header
      and held.progress == result
  }

  claim state.has_same_history(old state) and identical(state.trash, (old state).trash)
  claim state.differs_only_in(old state, slot)
  claim state.has_no_new_pieces(old state)
  claim if succeeds { state.keeps_integrity(old state) }

  if state.published_revision(slot, name) is some(published) and header.revision < published {
    fail Rejection.old
  }

  id: ReadingId = (slot, name, header.revision)
  if state.readings.get(id) is some(earlier) {
    if earlier.header == header and earlier.progress is not :torn { return earlier.progress }
    if state.is_published(id) { fail Rejection.conflict }

    // If one revision has two headers, the earlier one was read before the game finished writing.
    state.remove_reading(file_id(id, earlier.stamp))
  }

  quota.make_room(edit state, slot, name, header.size)
  advance(edit state, file_id(id, state.next_stamp(slot)), header, header.piece_numbers())
}

pub fn add_piece(edit state: State, slot: SlotId, piece: Piece) -> Progress fails Rejection {
  // **Revisions are never joined.** All that it stores is this piece, under the piece's own
  // revision and number.
  claim every at: FileId {
    every number: Int {
      if state.pieces.row(piece_id(at, number)) is some(bytes)
          and (old state).pieces.row(piece_id(at, number)) != bytes {
        reading_id(at) == (slot, piece.file, piece.revision)
          and (old state).is_reading(at)
          and number == piece.number
          and bytes == piece.bytes
      }
    }
  }

  claim if succeeds and result is :whole {
    state.readings.row((slot, piece.file, piece.revision))?.progress == :whole
  }

  claim state.has_same_history(old state) and identical(state.trash, (old state).trash)
  claim state.differs_only_in(old state, slot)
  claim if succeeds { state.keeps_integrity(old state) }

  sent: ReadingId = (slot, piece.file, piece.revision)
  Reading { header, progress, stamp } =
    state.readings.get(sent) else return tear_overtaken(edit state, sent)
  id = file_id(sent, stamp)
  :open(missing) = progress else return progress

  // A piece of the wrong length means that the file has shrunk or grown.
  if header.piece_length(piece.number) != piece.bytes.size { return tear(edit state, id, header) }
  if not missing.has(piece.number) { return progress }

  state.pieces.insert(piece_id(id, piece.number), piece.bytes)
  still_missing = missing.filter(number => number != piece.number)
  prove if (old state).is_valid() {
    state.has_pieces_except(id, header, still_missing) and not (old state).is_published(sent)
  }

  next = advance(edit state, id, header, still_missing)
  prove state.differs_only_at(old state, id)
  next
}

// Records which pieces are still missing. Once none is, the digest decides if the file is whole.
fn advance(edit state: State, id: FileId, header: Header, missing: List<Int>) -> Progress {
  claim state.readings.row(reading_id(id)) is some(now)
    and identical(now.header, header)
    and now.progress == result
    and now.stamp == id.3
  claim state.differs_only_at(old state, id) and state.has_no_new_pieces(old state)
  claim if header.revision == id.2 and (old state).has_pieces_except(id, header, missing) {
    state.has_what_arrived(id, header, result)
  }

  if missing.is_empty() and not pieces_match_digest(state, id, header) {
    return tear(edit state, id, header)
  }

  progress: Progress = if missing.is_empty() { :whole } else { :open(missing) }
  state.readings.put(reading_id(id), Reading { header, progress, stamp: id.3 })
  progress
}

fn pieces_match_digest(state: State, id: FileId, header: Header) -> Bool {
  claim if state.has_pieces_except(id, header, []) { result == state.has_file(id, header) }

  var hash = Sha256()
  for number in 0..header.piece_count() {
    spec so_far = joined(state.pieces, id, number)

    invariant if state.has_pieces_except(id, header, []) {
      hash.has_input(so_far) and so_far.size <= number * file.piece_size
    }

    hash.add(state.piece(id, number))
  }

  hash.digest()[..] == header.digest
}

// A piece of a revision that was never announced shows that the game has rewritten the file, so the
// unfinished readings of earlier revisions can't be finished.
fn tear_overtaken(edit state: State, later: ReadingId) -> Progress fails Rejection {
  claim state.differs_only_in(old state, later.0)
  claim state.has_no_new_pieces(old state)
  claim if succeeds { state.keeps_integrity(old state) }

  (slot, name, revision) = later
  overtaken = state.readings_of(slot, name)
    .filter(each => each.header.revision < revision and each.progress is not :whole)
  if overtaken.is_empty() { fail Rejection.unannounced }

  for each in overtaken {
    _ = tear(edit state, (slot, name, each.header.revision, each.stamp), each.header)
  }

  :torn
}

fn tear(edit state: State, id: FileId, header: Header) -> Progress {
  claim result is :torn
    and identical(
      state.readings.row(reading_id(id)),
      some(Reading { header, progress: :torn, stamp: id.3 }),
    )
  claim state.has_no_pieces(id) and state.differs_only_at(old state, id)

  state.remove_pieces(id)
  state.readings.put(reading_id(id), Reading { header, progress: :torn, stamp: id.3 })
  :torn
}
