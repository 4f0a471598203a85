// The stored data, and the rules that every change to it has to follow.
import server/saved_state
import server/store
import ./file { Name, Revision }
import ./reading { Reading }

// A slot is where a player keeps one save. Every key begins with one, so players share no rows.
pub data SlotId { player: Text, name: Name }
pub SlotId is Ordered

pub type ReadingId = (SlotId, Name, Revision)
pub type PieceId = (SlotId, Name, Revision, Int)

pub fn piece_id(id: ReadingId, number: Int) -> PieceId { (id.0, id.1, id.2, number) }

pub type State {
  pub readings: store.Table<ReadingId, Reading, store.OnDisk> = store.Table(),

  // The key includes the revision, so the pieces of two revisions are never side by side.
  pub pieces: store.Table<PieceId, List<u8>, store.OnDisk> = store.Table(),
}

pub State is store.Tables

pub const database = saved_state.Database<State>.new()

pub State is saved_state.Stored {
  fn rules(_before: State, _after: State, edit _tx: saved_state.Tx) {}
}

// The readings of one file, from its earliest revision to its latest.
pub fn State.readings_of(self, slot: SlotId, name: Name) -> List<Reading> {
  @readings.all().under((slot, name)).values()
}

pub fn State.piece(self, id: ReadingId, number: Int) -> List<u8> {
  @pieces.get(piece_id(id, number))
    else panic("a piece that arrived is kept as long as its reading")
}

pub fn State.remove_reading(edit self, id: ReadingId) {
  @remove_pieces(id)
  @readings.remove(id)
}

pub fn State.remove_pieces(edit self, id: ReadingId) {
  for key in @pieces.all().under(id).keys() { @pieces.remove(key) }
}
