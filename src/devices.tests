// Two devices have their own copies of the same few revisions, and send them to one slot at random.
// Whatever a device publishes with its hashes has to be all its own.
import random
import ./file { Name }
import ./publish { Given, Manifest }
import ./restore
import ./samples { noon, Sample, sample, slot }
import ./state { State }
import ./steps { publish_and_clean_up, published_files, upload_all }
import ./upload

const names: List<Name> = ["bag", "map", "party"]
const last_revision = 4

// The party expects a bag that may be earlier, and nothing expects the map.
fn copy_of(device: Int, name: Name, revision: Int) -> Sample {
  expects = if name == "party" { "bag={(revision + 1) / 2}" } else { "" }
  sample(name, revision, expects).with_text("{device} {name} {revision}")
}

// Gives a revision of each file, with its hash and those of some earlier ones.
fn random_manifest(edit rng: random.Rng, device: Int) -> Manifest {
  var manifest: Manifest = Map()
  for name in names {
    var given = Given { revision: 1 + rng.below(last_revision) }
    for revision in 1..=given.revision {
      if revision == given.revision or rng.below(4) > 0 {
        given.digests.push(copy_of(device, name, revision).header.digest)
      }
    }

    manifest[name] = given
  }

  manifest
}

// Returns the kind of reply.
fn publish_as(edit state: State, device: Int, manifest: Manifest) -> Text {
  outcome = publish_and_clean_up(edit state, manifest) catch reason { return reason.name }
  if outcome is :reread(_, _) { return "reread" }

  for name, header in published_files(state) else panic("a save is published") {
    expect header == copy_of(device, name, header.revision).header
    expect manifest[name] is some(given) and given.digests.has(header.digest)
  }

  if outcome is :current(_) { "current" } else { "published" }
}

test "whatever another device sends or publishes, a save with hashes has only the sender's files" {
  set_time_limit(120s)
  var seen = Set<Text>()
  for seed in 0..30 {
    var rng = random.new(seed), state = State {}
    for _ in 0..200 {
      device = rng.below(2)
      sent = copy_of(device, names[rng.below(names.size)], 1 + rng.below(last_revision))
      match rng.below(40) {
        0 => _ = restore.go_back(edit state, slot, state.generation(slot), 1, noon) catch _ {}
        1..=2 => _ = upload.announce(edit state, slot, sent.name, sent.header) catch _ {}
        3..=20 => upload_all(edit state, [sent]) catch _ {}
        else => seen.add(publish_as(edit state, device, random_manifest(edit rng, device)))
      }
    }
  }

  expect seen.keys().sorted() == ["conflict", "current", "old", "published", "reread"]
}
