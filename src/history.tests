import ./file { Header }
import ./samples { bare, Sample, sample, slot }
import ./state { Deleted }
import ./steps { publish_and_clean_up, try_publish, upload_all }
import ./upload

fn play(edit state: State, game_files: [Sample]) {
  upload_all(edit state, game_files)
  expect publish_and_clean_up(edit state, bare(game_files.map(each => each.name))) is :published(_)
}

// The revision of each piece that's stored of this file.
fn stored_revisions(state: State, name: Str) -> List<Int> {
  state.pieces.all().under((slot, name)).keys().map(key => key.2)
}

test "an eleventh save drops the earliest, and frees the files that only it had" {
  var state = State {}
  for at in 1..=12 {
    play(edit state, [sample("map", 1), sample("party", at), sample("town", (at + 1) / 2)])

    earliest = max(at - 9, 1)
    generations = List.filled_by(at + 1 - earliest, i => earliest + i)
    expect kept_saves(state, slot).map(each => each.generation) == generations.reversed()
    expect stored_revisions(state, "map") == [1]
    expect stored_revisions(state, "party") == generations
    expect stored_revisions(state, "town") == Set.of(generations.map(each => (each + 1) / 2)).keys()
    expect state.readings.size() + state.earlier_files.size() == state.pieces.size()
    expect state.trash.size() == 0
  }
}

test "earlier saves take none of the slot's room" {
  var state = State {}
  for at in 1..=10 {
    play(edit state, [sample("party", at, size: if at < 10 { 20 } else { 0 })])
  }

  (count, size) = each((36, 16 << 20), (2_303, 1))
  header = Header { ..sample("town", 1).header, size }
  for i in 0..count { _ = upload.announce(edit state, slot, "town-{i}", header) }

  expect upload.announce(edit state, slot, "inn", header) fails :full
}

test "PUBLISH doesn't draw on the last save's files, even before any cleanup" {
  var state = State {}
  play(edit state, [sample("bag", 1), sample("town", 1)])
  upload_all(edit state, [sample("bag", 2)])
  expect try_publish(edit state, bare(["bag"])) == :published(2)
  expect try_publish(edit state, bare(["bag", "town"])) is :reread(_, _)
}

test "a game under a deleted slot's name reuses none of its generations or stamps" {
  var state = State {}
  state.deleted.put(slot, Deleted { times: 1, last_generation: 12 })
  expect state.generation(slot) == 0

  for at in 1..=2 { play(edit state, [sample("party", at)]) }

  expect kept_saves(state, slot).map(each => (each.generation, each.files["party"].stamp))
    == [(14, 14), (13, 13)]
}
