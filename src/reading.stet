// A reading is an uploader's attempt to send one revision of one file.
import ./file { Header }

pub type Progress =
  | open(missing: List<Int>)  // These pieces haven't arrived yet.
  | whole                     // Every piece arrived, and together they have the announced digest.
  | torn                      // The file changed while it was read, so its pieces were dropped.

// Tells apart the uploads of one revision of a file. stamps.stet explains how.
pub type Stamp = Int where it >= 0

pub data Reading { header: Header, progress: Progress, stamp: Stamp = 0 }
