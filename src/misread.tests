// An uploader often reads a revision that's higher than any that the game reaches. What the server
// publishes and asks for is compared with what the game really saved.
import random
import ./publish { Given, Manifest, Outcome }
import ./samples { files_of, Sample, sample, slot }
import ./state { State }
import ./steps { publish_and_clean_up, published_files, upload_all }
import ./upload { Piece }

const last_moment = 5

// The party and the bag expect each other. The town, which changes less often, is founded at the
// second moment, and nothing expects the map.
fn moment(at: Int) -> List<Sample> {
  files: List<Sample> = [sample("bag", at, "party={at}"), sample("map", at / 3)]
  if at < 2 { return files + [sample("party", at, "bag={at}")] }
  files + [sample("party", at, "bag={at} town={at / 2}"), sample("town", at / 2)]
}

// It expects what the true file does, or nothing, or something that the game never had.
fn misread(edit rng: random.Rng, truth: Sample) -> Sample {
  revision = last_moment + 1 + rng.below(20)
  var wrong = sample(truth.name, revision, ["", "cave=1"][rng.below(2)])
  match rng.below(3) {
    0 => wrong.header.expects = truth.header.expects
    1 => for other, _ in truth.header.expects { wrong.header.expects[other] = revision }
    else => {}
  }

  wrong
}

// Leaves the file unfinished, torn or whole.
fn send_somehow(edit state: State, edit rng: random.Rng, game_file: Sample) {
  _ = upload.announce(edit state, slot, game_file.name, game_file.header)
  match rng.below(4) {
    0 => {}
    1 => _ = upload.add_piece(edit state, slot, Piece { ..game_file.piece(0), bytes: [] })
    else => _ = upload.add_piece(edit state, slot, game_file.piece(0))
  }
}

fn publish_giving_revisions(edit state: State, files: [Sample]) -> Outcome {
  manifest: Manifest =
    Map.of(files, each => (each.name, some(Given { revision: each.header.revision })))
  outcome = publish_and_clean_up(edit state, manifest)
  if outcome is :published(_) {
    for each in files {
      expect state.published_revision(slot, each.name) is some(at) and at <= each.header.revision
    }
  }

  outcome
}

fn has_arrived(state: State, game_file: Sample) -> Bool {
  state.readings.get((slot, game_file.name, game_file.header.revision))?.progress == :whole
}

test "whatever higher revisions were misread, one reread gets the last save published" (seed: u32) {
  var rng = random.new(seed), state = State {}
  for at in 1..=last_moment {
    files = moment(at)

    // This is often enough to evict some of a file's revisions.
    for _ in 0..rng.below(40) {
      truth = files[rng.below(files.size)]
      game_file = if rng.below(2) == 0 { truth } else { misread(edit rng, truth) }
      send_somehow(edit state, edit rng, game_file)
    }

    if rng.below(2) == 0 { _ = publish_giving_revisions(edit state, files) }
  }

  // The game has stopped. The first request may still publish an earlier moment.
  disk = moment(last_moment)
  _ = publish_giving_revisions(edit state, disk)
  if publish_giving_revisions(edit state, disk) is :reread(asked, _) {
    stale = disk.filter(each => not has_arrived(state, each))
    expect asked.map(each => each.file) == stale.map(each => each.name)
    upload_all(edit state, stale)
    expect publish_giving_revisions(edit state, disk) is :published(_)
  }

  expect publish_giving_revisions(edit state, disk) is :current(_)
  expect published_files(state) == files_of(disk)
}
