import ./samples { sample, slot }
import ./steps { upload_all }
import ./trash

test "nothing is stored for deleting a name that isn't in use" {
  var state = State {}
  delete_slot(edit state, slot, 0)
  expect state.deleted.size() == 0
}

test "a file that's sent again isn't freed with its deleted copy, even if nothing was published" {
  var state = State {}
  for text in ["first", "second"] {
    upload_all(edit state, [sample("party", 1).with_text(text)])
    delete_slot(edit state, slot, 0)
  }

  upload_all(edit state, [sample("party", 1).with_text("third")])
  trash.free_batch(edit state, slot)
  expect state.pieces.all().values().join([]) == "third".bytes
}
