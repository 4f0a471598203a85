// The stored data, and the rules that every change to it has to follow.
import server/saved_state
import server/store
import ./file { Name, Revision }
import ./reading { Reading }
import ./save { Save }

// A slot is where a player keeps one save. Every key begins with one, so players share no rows.
pub data SlotId { player: Text, name: Name }
pub SlotId is Ordered

pub type ReadingId = (SlotId, Name, Revision)
pub type PieceId = (SlotId, Name, Revision, Int)

pub fn piece_id(id: ReadingId, number: Int) -> PieceId { (id.0, id.1, id.2, number) }

pub data ReadingIndexes { bytes: store.Index<SlotId> }

pub ReadingIndexes is store.Indexes<ReadingId, Reading> {
  fn add_keys(edit self, id: ReadingId, row: Reading) { @bytes.add_amount(id.0, row.header.size) }
}

pub type State {
  // The set of slots in use, by player.
  pub slots: store.Table<(Text, Name), Bool> = store.Table(),
  pub saves: store.Table<SlotId, Save> = store.Table(),
  pub readings: store.Table<ReadingId, Reading, store.OnDisk, ReadingIndexes> = store.Table(),

  // The key includes the revision, so the pieces of two revisions are never side by side.
  pub pieces: store.Table<PieceId, List<u8>, store.OnDisk> = store.Table(),
}

pub State is store.Tables

pub const database = saved_state.Database<State>.new()

pub State is saved_state.Stored {
  // This runs after every change, and nothing is saved if a rule is broken.
  fn rules(before: State, after: State, edit tx: saved_state.Tx) {
    only_advances = after.saves.all_changes(before.saves, (_, was, now) => {
      now is some(next) and (was is not some(last) or save.is_newer(next.files, last.files))
    })

    kept_only_advances = tx.keeps_rule("a save stays until a newer one replaces it", only_advances)
    proved require kept_only_advances

    is_complete = after.saves.all_changes(before.saves, (slot, _, now) => {
      now is not some(next) or after.has_whole_files(slot, next)
    })

    tx.guard_rule("every file of a published save has arrived whole", is_complete)

    keeps_readings =
      after.readings.all_changes(before.readings, (id, _, _) => { not after.is_published(id) })

    keeps_pieces = after.pieces.all_changes(before.pieces, ((slot, name, revision, _), _, _) => {
      not after.is_published((slot, name, revision))
    })

    tx.guard_rule("a published file is never changed or removed", keeps_readings and keeps_pieces)
  }
}

fn State.has_whole_files(self, slot: SlotId, published: Save) -> Bool {
  published.files.all((name, header) => {
    @readings.get((slot, name, header.revision)) == Reading { header, progress: :whole }
  })
}

pub fn State.published_revision(self, slot: SlotId, name: Name) -> Revision? {
  try @saves.read(slot, published => published.revision_of(name))
}

pub fn State.is_published(self, id: ReadingId) -> Bool { @published_revision(id.0, id.1) == id.2 }

// The readings of one file, from its earliest revision to its latest.
pub fn State.readings_of(self, slot: SlotId, name: Name) -> List<Reading> {
  @readings.all().under((slot, name)).values()
}

pub fn State.piece(self, id: ReadingId, number: Int) -> List<u8> {
  @pieces.get(piece_id(id, number))
    else panic("a piece that arrived is kept as long as its reading")
}

pub fn State.remove_reading(edit self, id: ReadingId) {
  @remove_pieces(id)
  @readings.remove(id)
}

pub fn State.remove_pieces(edit self, id: ReadingId) {
  for key in @pieces.all().under(id).keys() { @pieces.remove(key) }
}
