import ./samples { slot }

test "a batch of trash is limited in bytes and in files, and is all of one slot" {
  var state = State {}
  (size, batch) = each((2 << 20, 2), (1, 128))
  state.trash.put((SlotId { ..slot, name: "other" }, "town", 1, 0), size)
  for i in 0..200 { state.trash.put((slot, "town-{i}", 1, 0), size) }

  free_batch(edit state, slot)
  expect state.trash.count_under(slot) == 200 - batch
}
