// Game files for the tests, and the requests that upload them.
import codec
import sha256
import ./file { Header, Name, Revision }
import ./state { SlotId }
import ./upload { Piece }

pub const slot = SlotId { player: "ann", name: "quest" }

pub data Sample { name: Name, header: Header, bytes: List<u8> }

// `expects` is like "inventory=4 town=2". Each revision of each file has different bytes.
pub fn sample(name: Str, revision: Revision, expects: Str = "", size: Int = 20) -> Sample {
  pattern = "<{revision} {name}>"
  bytes = copy pattern.repeat(size / pattern.size + 1).bytes[..size]
  var expected = Map<Name, Revision>()
  for word in expects.words() {
    (other, some(digits)) = word.cut('=') else panic("an expectation has no revision")
    expected[other] = digits.to_int() else panic("a revision isn't a number")
  }

  digest = copy sha256.sha256(bytes)[..]
  Sample { name, header: Header { revision, size, digest, expects: expected }, bytes }
}

// The header as it's written in a FILE line.
pub fn Sample.description(self) -> Text {
  expects = @header.expects.map((name, revision) => " {name}={revision}").join("")
  "{@name} {@header.revision} {@header.size} {codec.hex(@header.digest)}{expects}"
}

pub fn Sample.announcement(self) -> Text { "FILE quest {@description()}\n" }

pub fn Sample.piece(self, number: Int) -> Piece {
  bytes = copy @bytes[number * file.piece_size..].first_items(file.piece_size)
  Piece { file: @name, revision: @header.revision, number, bytes }
}

pub fn piece_request(piece: Piece) -> List<u8> {
  line = "PIECE quest {piece.file} {piece.revision} {piece.number} {piece.bytes.size}\n"
  concat([line, piece.bytes])
}
