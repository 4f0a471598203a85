import ./pruning
import ./samples { bare, files_of, giving, sample, slot }
import ./steps { published_files, remove_all, try_publish, upload_all }
import ./upload

test "files that disagree are published once the one that's behind has been read again" {
  var state = State {}
  party = sample("party", 2, "bag=2")
  upload_all(edit state, [party, sample("bag", 1)])
  expect try_publish(edit state, bare(["party", "bag"]))
    == :reread([Reread { file: "bag", reason: :behind("party") }], false)
  expect state.saves.get(slot) is none

  upload_all(edit state, [sample("bag", 2)])
  expect try_publish(edit state, bare(["party", "bag"])) == :published(1)
  expect published_files(state) == files_of([party, sample("bag", 2)])
  expect try_publish(edit state, bare(["bag", "party"])) == :current(1)
}

test "the next save needs only the files that changed, and sets aside what it replaces" {
  var state = State {}
  upload_all(edit state, [sample("party", 1), sample("bag", 1), sample("cave", 1)])
  expect try_publish(edit state, bare(["party", "bag", "cave"])) == :published(1)

  upload_all(edit state, [sample("party", 2, "bag=1")])
  expect try_publish(edit state, bare(["party", "bag"])) == :published(2)
  remove_all(edit state, pruning.list_superseded(state, slot))
  expect state.readings.all().keys() == [(slot, "bag", 1), (slot, "party", 2)]
  expect state.earlier_files.all().keys() == [(slot, "cave", 1, 0), (slot, "party", 1, 0)]
  expect state.pieces.size() == 4
}

test "a published file can't be taken back, altered or left out" {
  var state = State {}
  upload_all(edit state, [sample("party", 2), sample("bag", 2)])
  expect try_publish(edit state, bare(["party", "bag"])) == :published(1)

  expect upload.announce(edit state, slot, "bag", sample("bag", 1).header) fails :old
  expect upload.announce(edit state, slot, "bag", sample("bag", 2, size: 5).header) fails :conflict
  expect upload.announce(edit state, slot, "bag", sample("bag", 2).header) == :whole
  expect try_publish(edit state, bare(["party"])) fails :not_newer
}

test "a save isn't called current while a later revision is on its way" {
  var state = State {}
  upload_all(edit state, [sample("party", 1)])
  expect try_publish(edit state, bare(["party"])) == :published(1)

  _ = upload.announce(edit state, slot, "party", sample("party", 2).header)
  expect try_publish(edit state, bare(["party"]))
    == :reread([Reread { file: "party", reason: :unfinished }], false)
}

test "an earlier moment is published while a later one is still incomplete" {
  var state = State {}
  earlier = [sample("party", 1, "bag=1"), sample("bag", 1)]
  upload_all(edit state, earlier + [sample("party", 2, "bag=2")])
  expect try_publish(edit state, bare(["party", "bag"])) == :published(1)
  expect published_files(state) == files_of(earlier)
  expect try_publish(edit state, bare(["party", "bag"]))
    == :reread([Reread { file: "bag", reason: :behind("party") }], false)

  upload_all(edit state, [sample("bag", 2)])
  expect try_publish(edit state, bare(["party", "bag"])) == :published(2)
}

test "a file that isn't whole is never published, even if its header fits" {
  var state = State {}
  upload_all(edit state, [sample("party", 1, "bag=1")])
  _ = upload.announce(edit state, slot, "bag", sample("bag", 1).header)
  if each(false, true) {
    _ = upload.add_piece(edit state, slot, sample("bag", 2).piece(0))
  }

  expect try_publish(edit state, bare(["party", "bag"])) is :reread([Reread { file: "bag", .. }], _)
}

test "a set that advances a published file is preferred to one with a later new file" {
  var state = State {}
  upload_all(edit state, [sample("party", 1), sample("inn", 1)])
  expect try_publish(edit state, bare(["party", "inn"])) == :published(1)

  // The inn is dropped, so only the set with the later party is newer.
  newer = [sample("party", 2), sample("cave", 1)]
  upload_all(edit state, newer + [sample("cave", 2, "party=1")])
  expect try_publish(edit state, bare(["party", "cave"])) == :published(2)
  expect published_files(state) == files_of(newer)
}

test "a revision that a crash left behind doesn't hide a newer save" {
  var state = State {}
  upload_all(edit state, [sample("bag", 1), sample("party", 1), sample("party", 2)])
  expect try_publish(edit state, bare(["bag", "party"])) == :published(1)

  upload_all(edit state, [sample("bag", 2), sample("bag", 3, "party=1")])
  expect try_publish(edit state, bare(["bag", "party"])) == :published(2)
  expect published_files(state) == files_of([sample("bag", 2), sample("party", 2)])
}

test "a given revision is old even if a crash left it behind" {
  var state = State {}
  upload_all(edit state, [sample("party", 1), sample("party", 2)])
  expect try_publish(edit state, giving("party=2")) == :published(1)
  expect try_publish(edit state, giving("party=1")) fails :old
}

test "a revision that's passed over doesn't make a save that only drops a file newer" {
  var state = State {}
  upload_all(edit state, [sample("party", 1), sample("inn", 1), sample("party", 92)])
  expect try_publish(edit state, giving("party=1 inn=1")) == :published(1)
  expect try_publish(edit state, giving("party=1")) fails :not_newer

  upload_all(edit state, [sample("party", 2)])
  expect try_publish(edit state, giving("party=2")) == :published(2)
}

test "a misreading under the given revision is taken at its word until it's replaced" {
  var state = State {}
  upload_all(edit state, [sample("party", 2)])
  expect try_publish(edit state, giving("party=12")) == :published(1)
  expect try_publish(edit state, giving("party=12"))
    == :reread([Reread { file: "party", reason: :missing }], false)

  upload_all(edit state, [sample("party", 12)])
  expect try_publish(edit state, giving("party=12")) == :published(2)
}

test "of two sets that fit, the one that's later in the first file by name is published" {
  var state = State {}
  preferred = [sample("bag", 2, "party=1"), sample("party", 1)]
  upload_all(edit state, preferred + [sample("bag", 1), sample("party", 2, "bag=1")])
  names: List<Name> = ["bag", "party"]
  expect try_publish(edit state, bare(each(names, names.reversed()))) == :published(1)
  expect published_files(state) == files_of(preferred)
}
