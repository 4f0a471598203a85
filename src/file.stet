// What one revision of a game file says about itself, and how it's cut into pieces.

pub const max_files = 256  // in one save
pub const max_file_size = 16 << 20
pub const piece_size = 64 << 10
pub const max_pieces = max_file_size / piece_size

const name_bytes = ascii_set_where(c => c is 'a'..='z' | 'A'..='Z' | '0'..='9' | '.' | '_' | '-')

// The name of a file or a slot. A downloader can put it in a path without leaving its folder.
pub type Name = Text
  where 1 <= it.size <= 64 and not it.starts_with(".") and it.bytes.all(c => name_bytes.has(c))

pub type Revision = Int where it >= 0
pub type FileSize = Int where 0 <= it <= max_file_size
pub type PieceLength = Int where 0 <= it <= piece_size
pub type Digest = List<u8> where it.size == 32  // SHA-256

pub data Header { revision: Revision, size: FileSize, digest: Digest, expects: Map<Name, Revision> }

// An empty file has no pieces.
pub fn Header.piece_count(self) -> Int { @size.ceil_div(piece_size) }

// The pieces are numbered from 0.
pub fn Header.piece_numbers(self) -> List<Int> { List.filled_by(@piece_count(), n => n) }

// Returns none if the file has no such piece.
pub fn Header.piece_length(self, number: Int) -> Int? {
  // The pieces cover the file exactly, and only the last may be short.
  claim (result is not none) == (0 <= number * piece_size < @size)
  claim if result is some(length) {
    number * piece_size + length == min((number + 1) * piece_size, @size)
  }

  if not (0 <= number < @piece_count()) { return none }
  min(piece_size, @size - number * piece_size)
}
