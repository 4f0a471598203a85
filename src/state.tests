// These tests break each rule in `State.rules` on purpose, which no request does.
import ./deletion
import ./restore
import ./samples { bare, files_of, noon, sample, slot }
import ./steps { keeps_rules, try_publish, upload_all }

// Returns whether the rules allow this edit, when revision 2 of the party is published and
// revision 3 has arrived. Their stamps are 0 and 1.
fn is_allowed<E>(make_edit: fn(edit State) fails E) -> Bool {
  var before = State {}
  upload_all(edit before, [sample("party", 2)])
  _ = try_publish(edit before, bare(["party"]))
  upload_all(edit before, [sample("party", 3)])

  var after = copy before
  make_edit(edit after)
  keeps_rules(before, after)
}

fn put_save(edit state: State, revision: Revision, stamp: Stamp = 1) {
  stamps = Map<Name, Stamp>.of_pairs([("party", stamp)])
  state.saves.put(slot, save.after(none, 1, files_of([sample("party", revision)]), stamps, noon))
}

test "a save is replaced only by a newer one whose files have all arrived" {
  expect is_allowed(state => put_save(edit state, 3))
  expect not is_allowed(state => put_save(edit state, 4))
  expect not is_allowed(state => put_save(edit state, 3, stamp: 0))
  expect not is_allowed(state => state.saves.remove(slot))
  expect not is_allowed(state => {
    state.readings.put((slot, "party", 1), Reading {
      header: sample("party", 1).header,
      progress: :whole,
    })

    state.pieces.put((slot, "party", 1, 0, 0), sample("party", 1).bytes)
    put_save(edit state, 1, stamp: 0)
  })
}

test "a save is only removed by a deletion that's remembered" {
  expect is_allowed(state => deletion.delete_slot(edit state, slot, 1))
  expect not is_allowed(state => {
    deletion.delete_slot(edit state, slot, 1)
    state.deleted.remove(slot)
  })
}

test "an earlier save may come back, but not with another header" {
  var before = State {}
  for revision in 1..=2 {
    upload_all(edit before, [sample("party", revision)])
    _ = try_publish(edit before, bare(["party"]))
  }

  var after = copy before
  _ = restore.go_back(edit after, slot, 2, 1, noon)
  is_altered = each(false, true)
  if is_altered {
    _ = after.readings.update((slot, "party", 1), held => { held.header.size -= 1 })
  }

  expect keeps_rules(before, after) == not is_altered
}

test "a save can't be stored if its readings expect something else" {
  expect not is_allowed(state => {
    upload_all(edit state, [sample("party", 4, "bag=1")])
    put_save(edit state, 4)
  })
}

test "a published file can't be touched" {
  expect is_allowed(state => state.remove_reading((slot, "party", 3, 1)))
  expect not is_allowed(state => state.readings.remove((slot, "party", 2)))
  expect not is_allowed(state => state.remove_pieces((slot, "party", 2, 0)))
  expect not is_allowed(state => state.pieces.put((slot, "party", 2, 0, 0), [1]))
}

test "an earlier save's file can't be touched" {
  expect not is_allowed(state => {
    _ = try_publish(edit state, bare(["party"]))
    state.remove_pieces((slot, "party", 2, 0))
  })
}

test "a whole file's pieces can't be touched while it waits to be published" {
  expect not is_allowed(state => state.remove_pieces((slot, "party", 3, 1)))
  expect not is_allowed(
    state => state.pieces.put((slot, "party", 3, 1, each(0, 1)), sample("party", 4).bytes)
  )
}

test "a file can't be marked whole with too few pieces, or too many" {
  count = each(0..3)
  party = sample("party", 4)
  is_kept = is_allowed(state => {
    for number in 0..count { state.pieces.put((slot, "party", 4, 0, number), party.bytes) }
    state.readings.put((slot, "party", 4), Reading { header: party.header, progress: :whole })
  })

  expect is_kept == (count == 1)
}
