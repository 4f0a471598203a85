// The stored data, and the rules that every change to it has to follow.
part integrity, stamps

import server/saved_state
import server/store
import ./file { FileSize, Header, Name, Revision }
import ./reading { Reading, Stamp }
import ./save { Save, Version }

// In one slot, counting the published one. The claims say 10 outright, since that's what players
// are promised. If they used this constant, a slip here would change the promise too, and still be
// proved.
pub const max_kept_saves = 10

// A slot is where a player keeps one game's saves. Every key begins with one, so players share no
// rows.
pub data SlotId { player: Text, name: Name }
pub SlotId is Ordered

pub type ReadingId = (SlotId, Name, Revision)
pub type FileId = (SlotId, Name, Revision, Stamp)  // one upload of a revision
pub type PieceId = (SlotId, Name, Revision, Stamp, Int)

pub fn file_id(id: ReadingId, stamp: Stamp) -> FileId { (id.0, id.1, id.2, stamp) }

pub fn saved_id(slot: SlotId, name: Name, version: Version) -> FileId {
  (slot, name, version.revision, version.stamp)
}

pub fn reading_id(id: FileId) -> ReadingId { (id.0, id.1, id.2) }

pub fn piece_id(id: FileId, number: Int) -> PieceId { (id.0, id.1, id.2, id.3, number) }

pub data ReadingIndexes { bytes: store.Index<SlotId> }

pub ReadingIndexes is store.Indexes<ReadingId, Reading> {
  fn add_keys(edit self, id: ReadingId, row: Reading) { @bytes.add_amount(id.0, row.header.size) }
}

// A published save stays in memory, and each download copies one, so it has to be small. This is
// enough for the name and the version of each of its files.
const max_save_row_bytes = 128 * file.max_files

pub type State {
  // The set of slots in use, by player.
  pub slots: store.Table<(Text, Name), Bool> = store.Table(),
  pub saves: store.Table<SlotId, Save> = store.Table(max_row_bytes: max_save_row_bytes),
  pub readings: store.Table<ReadingId, Reading, store.OnDisk, ReadingIndexes> = store.Table(),

  // The key includes the revision and the stamp, so the pieces of two uploads are never side by
  // side.
  pub pieces: store.Table<PieceId, List<u8>, store.OnDisk> = store.Table(),

  // The kept saves that have been replaced, by generation, and those of their files that the
  // published save doesn't have. These files aren't readings, so uploads never see them.
  pub earlier_saves: store.Table<(SlotId, Int), Save, store.OnDisk> = store.Table(),
  pub earlier_files: store.Table<FileId, Header, store.OnDisk> = store.Table(),

  // The files that nothing has any more, until their pieces have been removed.
  pub trash: store.Table<FileId, FileSize, store.OnDisk> = store.Table(),

  // All that's left of a deleted slot once its trash is freed. stamps.stet says what they're for.
  pub deleted: store.Table<SlotId, Deleted, store.OnDisk> = store.Table(),
  pub abandonments: store.Table<SlotId, Int, store.OnDisk> = store.Table(),
}

pub State is store.Tables { pieces as store.key_version(2, by: with_first_stamp) }

fn with_first_stamp(key: (SlotId, Name, Revision, Int)) -> PieceId? {
  (key.0, key.1, key.2, 0, key.3)
}

pub const database = saved_state.Database<State>.new()

pub State is saved_state.Stored {
  // This runs after every change, and nothing is saved if a rule is broken.
  fn rules(before: State, after: State, edit tx: saved_state.Tx) {
    only_advances = after.saves.all_changes(before.saves, (slot, was, now) => {
      match now {
        some(next) => was is not some(last)
          or save.is_newer(next.revisions(), last.revisions())
          or before.has_earlier_save_of(slot, next.files)
        none => after.times_deleted(slot) > before.times_deleted(slot)
      }
    })

    kept_only_advances = tx.keeps_rule(
      "a save stays until a newer or a restored one replaces it, or it's deleted",
      only_advances,
    )
    proved require kept_only_advances

    is_complete = after.saves.all_changes(before.saves, (slot, _, now) => {
      now is not some(next) or after.is_complete(slot, next)
    })

    tx.guard_rule("every file of a published save is whole, and has what it expects", is_complete)

    keeps_readings = after.readings.all_changes(before.readings, (id, _, now) => {
      not after.is_published(id)
        or (now is some(Reading { header, progress: :whole, stamp })
          and before.earlier_files.get(file_id(id, stamp)) == header)
    })

    keeps_pieces = after.pieces.all_changes(
      before.pieces,
      ((slot, name, revision, stamp, _), _, _) => {
        not after.is_kept_file((slot, name, revision, stamp))
      },
    )

    tx.guard_rule("a kept save's file is never changed or removed", keeps_readings and keeps_pieces)

    has_all_pieces = after.readings.all_changes(before.readings, (id, _, now) => {
      now is not some(Reading { header, progress: :whole, stamp })
        or after.pieces.count_under(file_id(id, stamp)) == header.piece_count()
    })

    tx.guard_rule("a file is marked whole only with all of its pieces", has_all_pieces)

    keeps_whole = after.pieces.all_changes(
      before.pieces,
      ((slot, name, revision, stamp, _), _, _) => {
        now = after.readings.get((slot, name, revision))
        now?.progress != :whole
          or now?.stamp != stamp
          or before.readings.get((slot, name, revision)) != now
      },
    )

    tx.guard_rule(
      "a whole file's pieces stay as they were when its digest was checked",
      keeps_whole,
    )

    // Checking this would mean hashing every file, so it's proved instead.
    if not tx.skips_proof {
      proved require after.may_follow(before)
    }
  }
}

fn State.has_earlier_save_of(self, slot: SlotId, files: Map<Name, Version>) -> Bool {
  claim every generation: Int {
    if @earlier_saves.row((slot, generation)) is some(earlier) and earlier.files == files { result }
  }

  @earlier_saves.all().under(slot).values().any(earlier => earlier.files == files)
}

fn State.is_complete(self, slot: SlotId, published: Save) -> Bool {
  published.files.all((name, version) => {
    @readings.get((slot, name, version.revision))
        is some(Reading { header, progress: :whole, stamp })
      and stamp == version.stamp
      and header.expects.all((other, expected) => published.revision_of(other) == expected)
  })
}

// The published save's generation, or 0 if the slot has none.
pub fn State.generation(self, slot: SlotId) -> Int {
  claim result == (@saves.row(slot)?.generation else 0)

  @saves.read(slot, published => published.generation) else 0
}

pub fn State.published_revision(self, slot: SlotId, name: Name) -> Revision? {
  try @saves.read(slot, published => published.revision_of(name))
}

pub fn State.is_published(self, id: ReadingId) -> Bool { @published_revision(id.0, id.1) == id.2 }

pub fn State.is_published_file(self, id: FileId) -> Bool {
  @saves.read(id.0, published => published.has_file(id.1, Version { revision: id.2, stamp: id.3 }))
    else false
}

pub fn State.is_kept_file(self, id: FileId) -> Bool {
  @is_published_file(id) or @earlier_files.has(id)
}

pub fn State.kept_save(self, slot: SlotId, generation: Int) -> Save? {
  claim identical(result, @kept_save_spec(slot, generation))

  if generation == @generation(slot) {
    @saves.get(slot)
  } else {
    @earlier_saves.get((slot, generation))
  }
}

// The readings of one file, from its earliest revision to its latest.
pub fn State.readings_of(self, slot: SlotId, name: Name) -> List<Reading> {
  claim if @is_valid() { @are_readings_of(slot, name, result) }

  rows = @readings.all().under((slot, name)).to_list()
  prove every (id, held) in rows {
    id.0 == slot and id.1 == name and identical(@readings.row(id), some(held))
  }

  prove every revision: Revision {
    if @readings.row((slot, name, revision)) is not none {
      any (id, _) in rows { id.2 == revision }
    }
  }

  prove every j in 0..rows.size {
    every i in 0..j { rows[i].0.2 < rows[j].0.2 }
  }

  var readings = List<Reading>()
  for (_, held) in take rows { readings.push(held) }

  readings
}

// The header of a file that a kept save has.
pub fn State.header(self, id: FileId) -> Header {
  claim @whole_header(id) is none or identical(@whole_header(id), some(result))

  if @earlier_files.get(id) is some(header) { return header }
  (@readings.get(reading_id(id)) else panic("a published file's reading is kept")).header
}

pub fn State.piece(self, id: FileId, number: Int) -> List<u8> {
  @pieces.get(piece_id(id, number)) else panic("a piece that arrived is kept as long as its file")
}

pub fn State.remove_reading(edit self, id: FileId) {
  claim @readings.row(reading_id(id)) is none and @has_no_pieces(id)
  claim @differs_only_at(old self, id)

  @remove_pieces(id)
  @readings.remove(reading_id(id))
}

pub fn State.remove_pieces(edit self, id: FileId) {
  claim identical(@readings, old @readings)
  claim @has_no_pieces(id)
  claim @differs_only_at(old self, id)

  keys = @pieces.keys_in(:under(id))
  prove every key in keys {
    key.0 == id.0 and key.1 == id.1 and key.2 == id.2 and key.3 == id.3
  }

  for key in keys { @pieces.remove(key) }
}
