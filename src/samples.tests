// Game files for the tests, and the requests that upload them.
import codec
import sha256
import ./file { Header, Name, Revision }
import ./publish { Given, Manifest }
import ./state { SlotId }
import ./upload { Piece }

pub const slot = SlotId { player: "ann", name: "quest" }
pub const noon = Moment.epoch() + 12h

pub data Sample { name: Name, header: Header, bytes: List<u8> }

// `expects` is like "inventory=4 town=2". Each revision of each file has different bytes.
pub fn sample(name: Str, revision: Revision, expects: Str = "", size: Int = 20) -> Sample {
  pattern = "<{revision} {name}>"
  bytes = copy pattern.repeat(size / pattern.size + 1).bytes[..size]
  digest = copy sha256.sha256(bytes)[..]
  Sample {
    name,
    header: Header { revision, size, digest, expects: parse_revisions(expects) },
    bytes,
  }
}

// The same revision of the file, with other contents.
pub fn Sample.with_text(self, text: Str) -> Sample {
  header = Header { ..@header, size: text.size, digest: copy sha256.sha256(text)[..] }
  Sample { name: @name, header, bytes: copy text.bytes }
}

pub fn parse_revisions(text: Str) -> Map<Name, Revision> {
  var revisions = Map<Name, Revision>()
  for word in text.words() {
    (name, some(digits)) = word.cut('=') else panic("a name has no revision")
    revisions[name] = digits.to_int() else panic("a revision isn't a number")
  }

  revisions
}

// Lists the files without giving their revisions.
pub fn bare(names: [Name]) -> Manifest { Map.of(names, name => (name, none)) }

// `revisions` is like "inventory=4 town=2".
pub fn giving(revisions: Str) -> Manifest {
  Map.of_pairs(parse_revisions(revisions).map((name, revision) => (name, some(Given { revision }))))
}

pub fn files_of(game_files: [Sample]) -> Map<Name, Header> {
  Map.of(game_files, each => (each.name, each.header))
}

// The header as it's written in a FILE line.
pub fn Sample.description(self) -> Text {
  expects = @header.expects.map((name, revision) => " {name}={revision}").join("")
  "{@name} {@header.revision} {@header.size} {@hash()}{expects}"
}

pub fn Sample.hash(self) -> Text { codec.hex(@header.digest) }

pub fn Sample.announcement(self) -> Text { "FILE quest {@description()}\n" }

pub fn Sample.piece(self, number: Int) -> Piece {
  bytes = copy @bytes[number * file.piece_size..].first_items(file.piece_size)
  Piece { file: @name, revision: @header.revision, number, bytes }
}

pub fn piece_request(piece: Piece) -> List<u8> {
  line = "PIECE quest {piece.file} {piece.revision} {piece.number} {piece.bytes.size}\n"
  concat([line, piece.bytes])
}

// The requests that announce the file and send all of it.
pub fn Sample.requests(self) -> List<u8> {
  var requests = copy @announcement().bytes
  for number in @header.piece_numbers() { requests.extend(piece_request(@piece(number))) }

  requests
}
