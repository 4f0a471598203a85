import ./file
import ./samples { bare, sample, slot }
import ./steps { remove_all, try_publish, upload_all }
import ./upload

test "a save supersedes earlier revisions and the files that it leaves out" {
  var state = State {}
  upload_all(edit state, [sample("party", 1), sample("party", 2), sample("cave", 1)])
  upload_all(edit state, [sample("party", 3, "bag=1")])
  expect try_publish(edit state, bare(["party"])) == :published(1)

  remove_all(edit state, list_superseded(state, slot))
  expect state.readings.all().keys() == [(slot, "party", 2), (slot, "party", 3)]
  expect state.pieces.size() == 2
}

test "a reading that's published after it was listed is kept" {
  var state = State {}
  upload_all(edit state, [sample("party", 1), sample("cave", 1)])
  listed = list_unpublished(state, slot)
  expect try_publish(edit state, bare(["party"])) == :published(1)

  remove_all(edit state, listed + listed)
  expect state.readings.all().keys() == [(slot, "party", 1)]
}

test "a batch is limited in bytes and in readings" {
  var state = State {}
  (size, batch) = each((2 << 20, 2), (1, 128))
  header = file.Header { ..sample("town", 1).header, size }
  for i in 0..200 { _ = upload.announce(edit state, slot, "town-{i}", header) }

  expect remove_batch(edit state, slot, list_unpublished(state, slot)) == batch
  expect state.readings.size() == 200 - batch
}
