// Why a request was rejected. The client gets "ERR" and the case's name, and nothing is changed.
pub type Rejection =
  | bad  // The line isn't a request, or one of its words is malformed or out of range.
  | denied  // The client didn't begin with a valid token.
  | busy  // The server is full, or the client's address has sent too many wrong tokens.
  | unannounced  // The piece belongs to no reading that the server has.
  | old  // The published save has a later revision of this file.
  | conflict  // The published save has this revision of the file, with another header or hash.
  | moved  // The published generation isn't the one that the request gave as current.
  | not_newer  // The files agree, but they drop one of the published save's and advance none.
  | no_save  // Nothing has been published in this slot.
  | not_kept  // The slot has no save of this generation, or no longer does.
  | too_many_slots  // The player has all the slots that one may.
  | full  // The slot has no room for another reading. DISCARD makes some.
  | too_large  // The files add up to more than a save may.
