import ./samples { bare, Sample, sample, slot }
import ./steps { try_publish, upload_all }

const three_pieces = 2 * file.piece_size + 10

fn begin(edit state: State, game_file: Sample) -> Progress {
  announce(edit state, slot, game_file.name, game_file.header)
}

fn send(edit state: State, piece: Piece) -> Progress { add_piece(edit state, slot, piece) }

test "pieces may come in any order, and more than once" {
  var state = State {}
  party = sample("party", 1, size: three_pieces)
  expect begin(edit state, party) == :open([0, 1, 2])
  expect send(edit state, party.piece(2)) == :open([0, 1])
  expect send(edit state, party.piece(2)) == :open([0, 1])
  expect send(edit state, party.piece(0)) == :open([1])
  expect begin(edit state, party) == :open([1])
  expect send(edit state, party.piece(1)) == :whole
  expect send(edit state, party.piece(1)) == :whole
  expect begin(edit state, party) == :whole
}

test "an empty file is whole at once, if it has the digest of nothing" {
  var state = State {}
  expect begin(edit state, sample("flags", 1, size: 0)) == :whole
  expect announce(edit state, slot, "bag", Header { ..sample("bag", 1).header, size: 0 }) == :torn
}

test "a file that changes partway through is torn, and can be read again" {
  var state = State {}
  before = sample("party", 1, size: three_pieces)
  after = sample("party", 2, size: three_pieces)
  _ = begin(edit state, before)
  _ = send(edit state, before.piece(0))
  _ = send(edit state, before.piece(2))

  sign_of_change = each(
    after.piece(1),
    Piece { ..after.piece(1), revision: 1 },
    Piece { ..before.piece(1), bytes: copy "shrunk".bytes },
    Piece { ..before.piece(1), number: 3 },
  )
  expect send(edit state, sign_of_change) == :torn
  expect state.pieces.size() == 0
  expect send(edit state, before.piece(1)) == :torn
  expect begin(edit state, before) == :open([0, 1, 2])
}

test "two revisions of a file can arrive side by side" {
  var state = State {}
  both = [sample("party", 1, size: three_pieces), sample("party", 2, size: three_pieces)]
  for party in both { _ = begin(edit state, party) }
  for number in 0..3 {
    for party in both {
      expect (send(edit state, party.piece(number)) is :whole) == (number == 2)
    }
  }
}

test "a stray piece harms neither a whole file nor a later reading" {
  var state = State {}
  _ = begin(edit state, sample("party", 2))
  expect send(edit state, sample("party", 1).piece(0)) fails :unannounced
  expect send(edit state, sample("party", 2).piece(0)) == :whole
  expect send(edit state, sample("party", 3).piece(0)) fails :unannounced
  expect send(edit state, Piece { ..sample("party", 3).piece(0), revision: 2 }) == :whole
  expect state.pieces.all().values() == [sample("party", 2).bytes]
}

test "a new header for the same revision starts the file again" {
  var state = State {}
  half_written = sample("party", 1, size: file.piece_size)
  _ = begin(edit state, half_written)
  expect send(edit state, half_written.piece(0)) == :whole
  expect begin(edit state, sample("party", 1, size: three_pieces)) == :open([0, 1, 2])
  expect state.pieces.size() == 0
}

test "an upload keeps the stamp that it began with, and one that starts again gets a new one" {
  var state = State {}
  party = sample("party", 1, size: three_pieces)
  _ = begin(edit state, party)
  _ = send(edit state, party.piece(0))
  upload_all(edit state, [sample("bag", 1)])
  _ = try_publish(edit state, bare(["bag"]))

  expect begin(edit state, party) == :open([1, 2])
  _ = send(edit state, party.piece(1))
  expect state.pieces.all().under((slot, "party")).keys().map(key => key.3) == [0, 0]

  upload_all(edit state, [sample("party", 1)])
  expect state.pieces.all().under((slot, "party")).keys().map(key => key.3) == [1]
}
