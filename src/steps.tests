// What the server does to the State, for the tests that work on one directly. The slot is `slot`.
import server/saved_state
import ./file { Header, Name }
import ./pruning
import ./publish { Manifest, Outcome }
import ./rejection { Rejection }
import ./samples { noon, Sample, slot }
import ./state { saved_id, SlotId, State }
import ./trash
import ./upload

// Whether `State.rules` allows this change.
pub fn keeps_rules(before: State, after: State) -> Bool {
  var tx = saved_state.fake_tx("", noon)
  saved_state.run_rules(before, after, edit tx)
  tx.broken_rule is none
}

// Makes a change on a draft, as the store does, and expects it to keep the stored rules.
pub fn change<T: Copy + Owned>(edit state: State, apply: fn(edit State) -> T fails Rejection) -> T {
  var draft = copy state
  result = apply(edit draft)
  expect keeps_rules(state, draft)
  state = draft
  result
}

pub fn upload_all(edit state: State, game_files: [Sample]) {
  for each in game_files {
    _ = upload.announce(edit state, slot, each.name, each.header)
    for number in each.header.piece_numbers() {
      _ = upload.add_piece(edit state, slot, each.piece(number))
    }
  }
}

// A PUBLISH without `@current`, and without the cleanup that follows one.
pub fn try_publish(edit state: State, manifest: Manifest) -> Outcome {
  publish.attempt(edit state, slot, none, manifest, noon)
}

pub fn publish_and_clean_up(edit state: State, manifest: Manifest) -> Outcome {
  outcome = try_publish(edit state, manifest)
  if outcome is :published(_) {
    remove_all(edit state, pruning.list_superseded(state, slot))
    empty_trash(edit state)
  }

  outcome
}

pub fn remove_all(edit state: State, listed: [pruning.Listed], from: SlotId = slot) {
  var done = 0
  while done < listed.size {
    done += pruning.remove_batch(edit state, from, listed[done..])
  }
}

pub fn empty_trash(edit state: State) {
  while trash.has_any(state, slot) { trash.free_batch(edit state, slot) }
}

// The published save's files, with the headers that a download would send.
pub fn published_files(state: State) -> Map<Name, Header>? {
  files = (try state.saves.get(slot)).files
  Map.of_pairs(files.map((name, version) => (name, state.header(saved_id(slot, name, version)))))
}
