// Random uploads, PUBLISHes, DISCARDs, RESTOREs and DELETEs are compared with a plain model of a
// whole slot, which keeps a copy of every save. The same few revisions keep coming back with other
// contents.
import random
import ./deletion
import ./file { Name }
import ./history
import ./pruning
import ./publish { Given, Manifest }
import ./rejection { Rejection }
import ./restore
import ./samples { noon, Sample, sample, slot }
import ./state { saved_id, State }
import ./steps { change, empty_trash, remove_all, upload_all }
import ./trash

// No file here expects anything, and every upload is whole.
type Model {
  saves: List<Map<Name, Sample>> = [],
  deleted: Int = 0,  // This many of the first saves were in games that have been deleted.
  unpublished: List<Sample> = [],
}

fn Model.published(self) -> Map<Name, Sample> { @saves[@deleted..].last() else Map() }

fn Model.current(self) -> Int {
  if @saves.size == @deleted { 0 } else { @saves.size }
}

fn Model.is_kept(self, generation: Int) -> Bool {
  max(@saves.size - 10, @deleted) < generation <= @saves.size
}

fn is_same_revision(one: Sample, other: Sample) -> Bool {
  one.name == other.name and one.header.revision == other.header.revision
}

fn Model.upload(edit self, sent: Sample) -> Text {
  if @published().get(sent.name) is some(held) {
    if sent.header.revision < held.header.revision { return "old" }
    if is_same_revision(sent, held) {
      return if sent == held { "ok" } else { "conflict" }
    }
  }

  @unpublished.retain(each => not is_same_revision(each, sent))
  @unpublished.push(sent)
  "ok"
}

fn Model.publish(edit self, current: Int, manifest: Manifest) -> Text {
  if current != @current() { return "moved" }
  last = @published()
  if last.any(
    (name, was) => given_for(manifest, name) is some(given) and given.revision < was.header.revision
  ) {
    return "old"
  }

  if last.any(
    (name, was) => given_for(manifest, name) is some(given)
      and given.revision == was.header.revision
      and is_foreign(was, given)
  ) {
    return "conflict"
  }

  var next = Map<Name, Sample>()
  for name, given in manifest {
    held = (last.values() + @unpublished).filter(
      each => each.name == name
        and (given is not some(own)
          or (each.header.revision <= own.revision and not is_foreign(each, own)))
    )
    next[name] = held.max_by(each => each.header.revision) else return "reread"
  }

  advances = last.any((name, was) => next.get(name) is some(now) and now != was)
  if next == last or (not advances and last.any((name, _) => not next.has(name))) {
    if manifest.any(
      (name, given) => given is some(own) and own.revision != next[name].header.revision
    ) {
      return "reread"
    }

    return if next == last { "current" } else { "not_newer" }
  }

  @saves.push(next)
  @unpublished.retain(
    each => next.get(each.name) is some(now) and each.header.revision > now.header.revision
  )
  "published"
}

fn given_for(manifest: Manifest, name: Name) -> Given? { try manifest.get(name) }

fn is_foreign(held: Sample, given: Given) -> Bool {
  given.digests.size > 0 and given.digests.all(digest => digest != held.header.digest)
}

fn Model.restore(edit self, current: Int, generation: Int) -> Text {
  if current != @current() { return "moved" }
  if current == 0 { return "no_save" }
  if not @is_kept(generation) { return "not_kept" }

  @unpublished.clear()
  if generation == @saves.size { return "current" }
  @saves.push(@saves[generation - 1])
  "published"
}

fn Model.delete(edit self, current: Int) -> Text {
  if current != @current() { return "moved" }
  @deleted = @saves.size
  @unpublished.clear()
  "ok"
}

// Makes the change, and returns the kind of reply that it gets, as the model words it.
fn reply_to(edit state: State, apply: fn(edit State) -> Text fails Rejection) -> Text {
  change(edit state, apply) catch reason { reason.name }
}

fn outcome_name(outcome: publish.Outcome) -> Text {
  match outcome {
    :published(_) => "published"
    :current(_) => "current"
    :reread(_, _) => "reread"
  }
}

fn random_current(model: Model, edit rng: random.Rng) -> Int {
  if rng.below(8) == 0 { rng.below(model.saves.size + 2) } else { model.current() }
}

const texts: List<Text> = ["", "a", "b"]

// Most names are bare. The others get a revision, with the hashes of any of the texts.
fn random_manifest(names: [Name], edit rng: random.Rng) -> Manifest {
  var manifest = samples.bare(names)
  for name in names {
    if rng.below(6) > 0 { continue }
    own = texts.filter(_ => rng.below(2) == 0)
    digests = own.map(text => sample(name, 0).with_text(text).header.digest)
    manifest[name] = Given { revision: rng.below(6), digests }
  }

  manifest
}

fn take_random_step(edit state: State, edit model: Model, edit rng: random.Rng) {
  names: List<Name> = ["bag", "map", "town"]
  current = random_current(model, edit rng)
  match rng.below(16) {
    0..=7 => {
      sent = sample(names[rng.below(3)], rng.below(6)).with_text(texts[rng.below(3)])
      expect model.upload(sent) == reply_to(edit state, draft => {
        upload_all(edit draft, [sent])
        "ok"
      })
    }
    8..=11 => {
      listed = names.filter(name => name == "bag" or rng.below(3) > 0)
      manifest = random_manifest(listed, edit rng)
      reply = reply_to(edit state, draft => {
        outcome_name(publish.attempt(edit draft, slot, current, manifest, noon))
      })

      expect reply == model.publish(current, manifest)
      if reply == "published" { remove_all(edit state, pruning.list_superseded(state, slot)) }
    }
    12..=13 => {
      generation = max(model.saves.size + 1 - rng.below(13), 0)
      expect model.restore(current, generation) == reply_to(edit state, draft => {
        match restore.go_back(edit draft, slot, current, generation, noon) {
          :published(_) => "published"
          :current(_) => "current"
        }
      })
    }
    14 => {
      model.unpublished.clear()
      remove_all(edit state, pruning.list_unpublished(state, slot))
    }

    // The trash may stay for a while, as it does after a crash.
    else => change(edit state, draft => trash.free_batch(edit draft, slot))
  }
}

// Returns how many kept saves it deleted, or none if it was refused.
fn try_deleting(edit state: State, edit model: Model, edit rng: random.Rng) -> Int? {
  current = random_current(model, edit rng)
  size = history.kept_saves(state, slot).size
  reply = reply_to(edit state, draft => {
    deletion.delete_slot(edit draft, slot, current)
    "ok"
  })

  expect reply == model.delete(current)
  if reply == "ok" { size } else { none }
}

fn expect_same_saves(state: State, model: Model) {
  kept = history.kept_saves(state, slot)
  expect kept.size == min(model.saves.size - model.deleted, 10)
  for i, each in kept {
    expect each.generation == model.saves.size - i
    files = each.files.map((name, version) => {
      id = saved_id(slot, name, version)
      bytes = state.pieces.all().under(id).values().join([])
      (name, Sample { name, header: state.header(id), bytes })
    })

    expect Map.of_pairs(files) == model.saves[each.generation - 1]
  }
}

// Once the trash is gone, all that's stored belongs to a kept save or an unpublished revision.
fn expect_nothing_left_over(take state: State, model: Model) {
  empty_trash(edit state)

  kept = history.kept_saves(state, slot)
  ids = Set.of(
    kept.flat_map(each => each.files.map((name, version) => saved_id(slot, name, version)))
  )
  expect state.saves.size() + state.earlier_saves.size() == kept.size
  expect state.readings.size() + state.earlier_files.size() == ids.size + model.unpublished.size
  expect state.pieces.size()
    == ids.count(id => state.header(id).size > 0)
      + model.unpublished.count(each => each.header.size > 0)
}

// What a run reached, so that a test can tell that it tried enough.
type Reached { saves: Int, deleted_sizes: List<Int> }

// Takes random steps in the State and in the model, and compares them after each. If there's a
// `deletes_one_in`, about that share of the steps are DELETEs.
fn compare_with_model(seed: Int, deletes_one_in: Int?) -> Reached {
  var rng = random.new(seed), state = State {}, model = Model {}, deleted_sizes = List<Int>()
  for step in 0..300 {
    if deletes_one_in is some(odds) and rng.below(odds) == 0 {
      if try_deleting(edit state, edit model, edit rng) is some(size) { deleted_sizes.push(size) }
    } else {
      take_random_step(edit state, edit model, edit rng)
    }

    expect_same_saves(state, model)
    expect state.slots.size() == min(state.saves.size() + model.unpublished.size, 1)
    if step % 10 == 9 { expect_nothing_left_over(copy state, model) }
  }

  Reached { saves: model.saves.size, deleted_sizes }
}

test "whatever is uploaded, discarded or restored, the last ten saves are those that were published" {
  set_time_limit(120s)
  runs = List.filled_by(20, seed => compare_with_model(seed, deletes_one_in: none))
  expect runs.count(run => run.saves > 20) > 10
}

test "whenever the slot is deleted, the next game has nothing of the last, and nothing is left over" {
  set_time_limit(120s)
  runs = List.filled_by(20, seed => compare_with_model(seed, deletes_one_in: [10, 150][seed % 2]))
  deleted_sizes = runs.flat_map(run => run.deleted_sizes)
  expect [0, 1, 10].all(size => deleted_sizes.has(size))
}
