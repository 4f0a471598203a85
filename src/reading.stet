// A reading is an uploader's attempt to send one revision of one file.
import ./file { Header }

pub type Progress = open(missing: List<Int>)  // These pieces haven't arrived yet.

pub data Reading { header: Header, progress: Progress }

pub fn Reading.new(header: Header) -> Reading {
  Reading { header, progress: :open(header.piece_numbers()) }
}
