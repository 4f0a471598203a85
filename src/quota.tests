import ./file { Header }
import ./pruning
import ./reading { Reading }
import ./reread { Reread }
import ./samples { bare, giving, Sample, sample, slot }
import ./steps { remove_all, try_publish, upload_all }
import ./upload

fn revisions_held(state: State, name: Name) -> List<Int> {
  state.readings_of(slot, name).map(each => each.header.revision)
}

fn discard(edit state: State, from: SlotId) {
  remove_all(edit state, pruning.list_unpublished(state, from), from)
}

// Nothing is sent, so the size needn't match the digest.
fn announce(edit state: State, name: Name, revision: Int, size: Int, to: SlotId = slot) {
  _ = upload.announce(edit state, to, name, Header { ..sample(name, revision).header, size })
}

// This stands in for uploading a large file.
fn mark_whole(edit state: State, game_file: Sample, size: Int) {
  header = Header { ..game_file.header, size }
  state.readings.put((slot, game_file.name, header.revision), Reading { header, progress: :whole })
}

test "a ninth unpublished revision evicts an unfinished one, or else the earliest" {
  var state = State {}
  upload_all(edit state, [sample("party", 1)])
  _ = try_publish(edit state, bare(["party"]))
  upload_all(edit state, List.filled_by(8, i => sample("party", i + 2)))

  announce(edit state, "party", 10, size: 5)
  expect revisions_held(state, "party") == [1, 3, 4, 5, 6, 7, 8, 9, 10]
  announce(edit state, "party", 11, size: 5)
  expect revisions_held(state, "party") == [1, 3, 4, 5, 6, 7, 8, 9, 11]
  expect state.pieces.size() == 8
}

test "a slot holds nine of the largest saves' worth, in bytes and in readings" {
  var state = State {}
  (count, size) = each((36, 16 << 20), (2_304, 1))
  for i in 0..count { announce(edit state, "town-{i}", 1, size) }

  expect announce(edit state, "party", 1, size: 1) fails :full
  discard(edit state, slot)
  announce(edit state, "party", 1, size: 1)
}

test "a player has 32 slots, and gets back one that was never published by discarding it" {
  var state = State {}
  upload_all(edit state, [sample("party", 1)])
  _ = try_publish(edit state, bare(["party"]))
  for i in 1..32 {
    announce(edit state, "party", 1, 5, SlotId { ..slot, name: "slot-{i}" })
  }

  extra = SlotId { ..slot, name: "extra" }
  discard(edit state, slot)
  expect announce(edit state, "party", 1, 5, extra) fails :too_many_slots
  announce(edit state, "party", 1, 5, SlotId { ..extra, player: "bob" })

  discard(edit state, SlotId { ..slot, name: "slot-1" })
  announce(edit state, "party", 1, 5, extra)
}

test "a save may take 64 MiB and no more" {
  var state = State {}
  sizes = [16 << 20, 16 << 20, 16 << 20, 16 << 20, 1]
  names: List<Name> = ["a", "b", "c", "d", "e"]
  for i, name in names { mark_whole(edit state, sample(name, 1), sizes[i]) }

  expect try_publish(edit state, bare(names)) fails :too_large
  expect try_publish(edit state, bare(names[..4])) == :published(1)
}

test "an earlier set that's too large doesn't hide the files to read again" {
  var state = State {}
  names: List<Name> = ["a", "b", "c", "bag", "party"]
  for name in names { mark_whole(edit state, sample(name, 1), 16 << 20) }

  upload_all(edit state, [sample("party", 2, "bag=2")])
  expect try_publish(edit state, bare(names))
    == :reread([Reread { file: "bag", reason: :behind("party") }], false)

  upload_all(edit state, [sample("bag", 2)])
  expect try_publish(edit state, bare(names)) == :published(1)
}

test "a smaller revision that's passed over doesn't stand in for one that's too large" {
  var state = State {}
  for name in ["a", "b", "c", "d", "party"] { mark_whole(edit state, sample(name, 1), 16 << 20) }

  upload_all(edit state, [sample("party", 92, size: 0)])
  expect try_publish(edit state, giving("a=1 b=1 c=1 d=1 party=1")) fails :too_large
}

test "revisions that are passed over take up room until they're discarded" {
  var state = State {}
  for i in 0..36 { announce(edit state, "town-{i}", 92, 16 << 20) }

  expect try_publish(edit state, giving("town-0=1"))
    == :reread([Reread { file: "town-0", reason: :missing }], false)
  expect announce(edit state, "town-0", 1, size: 1) fails :full
  discard(edit state, slot)
  announce(edit state, "town-0", 1, size: 1)
}
