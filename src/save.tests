import ./samples { files_of, noon, sample }

// `revisions` is like "party=2 bag=1", and the files expect nothing.
fn loose_files(revisions: Str) -> Files {
  files_of(samples.parse_revisions(revisions).map((name, revision) => sample(name, revision)))
}

fn following(last: Save?, files: Files) -> Save {
  after(last, (last?.generation else 0) + 1, files, Map.of(files.keys(), name => (name, 0)), noon)
}

test "a save needs each expected file, at exactly the expected revision" {
  party = sample("party", 5, "bag=2")
  expect following(none, files_of([party, sample("bag", 2, "party=5")])).generation == 1

  bag = each(sample("bag", 1), sample("bag", 3), sample("bag", 2, "party=4"), sample("town", 2))
  expect following(none, files_of([party, bag])) fails :disagrees
}

test "a save is replaced by one that advances a file, or only adds files" {
  last = following(none, loose_files("party=2 bag=2"))
  revisions = each("party=3 bag=2", "party=2 bag=2 town=0", "party=3", "party=3 town=1")
  expect following(last, loose_files(revisions)).generation == 2
}

test "a save isn't replaced by itself, by one that goes back, or by one that just drops a file" {
  last = following(none, loose_files("party=2 bag=2"))
  revisions = each("bag=2 party=2", "party=9 bag=1", "party=2", "party=2 town=9", "town=9", "")
  expect following(last, loose_files(revisions)) fails :not_newer
}

test "a save that was stored with its headers keeps its generation, and its revisions in order" {
  upgraded =
    Save.upgrade(SaveV2.upgrade(SaveV1 { generation: 7, files: loose_files("party=5 bag=2") }))
  expect upgraded.generation == 7 and upgraded.published_at.seconds() == 0
  expect upgraded.revisions().into_list() == [("party", 5), ("bag", 2)]
  expect upgraded.files.all((_, version) => version.stamp == 0)
}
