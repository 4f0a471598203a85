import ./cleanup
import ./samples {
  bare, files_of, giving, noon, published_files, remove_all, sample, slot, upload_all,
}
import ./upload

test "files that disagree are published once the one that's behind has been read again" {
  var state = State {}
  party = sample("party", 2, "bag=2")
  upload_all(edit state, [party, sample("bag", 1)])
  expect attempt(edit state, slot, bare(["party", "bag"]), noon)
    == :reread([Reread { file: "bag", reason: :behind("party") }], false)
  expect state.saves.get(slot) is none

  upload_all(edit state, [sample("bag", 2)])
  expect attempt(edit state, slot, bare(["party", "bag"]), noon) == :published(1)
  expect published_files(state) == files_of([party, sample("bag", 2)])
  expect attempt(edit state, slot, bare(["bag", "party"]), noon) == :current(1)
}

test "the next save needs only the files that changed, and sets aside what it replaces" {
  var state = State {}
  upload_all(edit state, [sample("party", 1), sample("bag", 1), sample("cave", 1)])
  expect attempt(edit state, slot, bare(["party", "bag", "cave"]), noon) == :published(1)

  upload_all(edit state, [sample("party", 2, "bag=1")])
  expect attempt(edit state, slot, bare(["party", "bag"]), noon) == :published(2)
  remove_all(edit state, cleanup.superseded(state, slot))
  expect state.readings.all().keys() == [(slot, "bag", 1), (slot, "party", 2)]
  expect state.earlier_files.all().keys() == [(slot, "cave", 1, 0), (slot, "party", 1, 0)]
  expect state.pieces.size() == 4
}

test "a published file can't be taken back, altered or left out" {
  var state = State {}
  upload_all(edit state, [sample("party", 2), sample("bag", 2)])
  expect attempt(edit state, slot, bare(["party", "bag"]), noon) == :published(1)

  expect upload.announce(edit state, slot, "bag", sample("bag", 1).header) fails :old
  expect upload.announce(edit state, slot, "bag", sample("bag", 2, size: 5).header) fails :conflict
  expect upload.announce(edit state, slot, "bag", sample("bag", 2).header) == :whole
  expect attempt(edit state, slot, bare(["party"]), noon) fails :not_newer
}

test "a save isn't called current while a later revision is on its way" {
  var state = State {}
  upload_all(edit state, [sample("party", 1)])
  expect attempt(edit state, slot, bare(["party"]), noon) == :published(1)

  _ = upload.announce(edit state, slot, "party", sample("party", 2).header)
  expect attempt(edit state, slot, bare(["party"]), noon)
    == :reread([Reread { file: "party", reason: :unfinished }], false)
}

test "an earlier moment is published while a later one is still incomplete" {
  var state = State {}
  earlier = [sample("party", 1, "bag=1"), sample("bag", 1)]
  upload_all(edit state, earlier + [sample("party", 2, "bag=2")])
  expect attempt(edit state, slot, bare(["party", "bag"]), noon) == :published(1)
  expect published_files(state) == files_of(earlier)
  expect attempt(edit state, slot, bare(["party", "bag"]), noon)
    == :reread([Reread { file: "bag", reason: :behind("party") }], false)

  upload_all(edit state, [sample("bag", 2)])
  expect attempt(edit state, slot, bare(["party", "bag"]), noon) == :published(2)
}

test "a file that isn't whole is never published, even if its header fits" {
  var state = State {}
  upload_all(edit state, [sample("party", 1, "bag=1")])
  _ = upload.announce(edit state, slot, "bag", sample("bag", 1).header)
  if each(false, true) {
    _ = upload.add_piece(edit state, slot, sample("bag", 2).piece(0))
  }

  expect attempt(edit state, slot, bare(["party", "bag"]), noon)
    is :reread([Reread { file: "bag", .. }], _)
}

test "a set that advances a published file is preferred to one with a later new file" {
  var state = State {}
  upload_all(edit state, [sample("party", 1), sample("inn", 1)])
  expect attempt(edit state, slot, bare(["party", "inn"]), noon) == :published(1)

  // The inn is dropped, so only the set with the later party is newer.
  newer = [sample("party", 2), sample("cave", 1)]
  upload_all(edit state, newer + [sample("cave", 2, "party=1")])
  expect attempt(edit state, slot, bare(["party", "cave"]), noon) == :published(2)
  expect published_files(state) == files_of(newer)
}

test "a revision that a crash left behind doesn't hide a newer save" {
  var state = State {}
  upload_all(edit state, [sample("bag", 1), sample("party", 1), sample("party", 2)])
  expect attempt(edit state, slot, bare(["bag", "party"]), noon) == :published(1)

  upload_all(edit state, [sample("bag", 2), sample("bag", 3, "party=1")])
  expect attempt(edit state, slot, bare(["bag", "party"]), noon) == :published(2)
  expect published_files(state) == files_of([sample("bag", 2), sample("party", 2)])
}

test "a given revision is old even if a crash left it behind" {
  var state = State {}
  upload_all(edit state, [sample("party", 1), sample("party", 2)])
  expect attempt(edit state, slot, giving("party=2"), noon) == :published(1)
  expect attempt(edit state, slot, giving("party=1"), noon) fails :old
}

test "a revision that's passed over doesn't make a save that only drops a file newer" {
  var state = State {}
  upload_all(edit state, [sample("party", 1), sample("inn", 1), sample("party", 92)])
  expect attempt(edit state, slot, giving("party=1 inn=1"), noon) == :published(1)
  expect attempt(edit state, slot, giving("party=1"), noon) fails :not_newer

  upload_all(edit state, [sample("party", 2)])
  expect attempt(edit state, slot, giving("party=2"), noon) == :published(2)
}

test "a misreading under the given revision is taken at its word until it's replaced" {
  var state = State {}
  upload_all(edit state, [sample("party", 2)])
  expect attempt(edit state, slot, giving("party=12"), noon) == :published(1)
  expect attempt(edit state, slot, giving("party=12"), noon)
    == :reread([Reread { file: "party", reason: :missing }], false)

  upload_all(edit state, [sample("party", 12)])
  expect attempt(edit state, slot, giving("party=12"), noon) == :published(2)
}

test "of two sets that fit, the one that's later in the first file by name is published" {
  var state = State {}
  preferred = [sample("bag", 2, "party=1"), sample("party", 1)]
  upload_all(edit state, preferred + [sample("bag", 1), sample("party", 2, "bag=1")])
  names: List<Name> = ["bag", "party"]
  expect attempt(edit state, slot, bare(each(names, names.reversed())), noon) == :published(1)
  expect published_files(state) == files_of(preferred)
}
