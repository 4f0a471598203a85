// Publishes a slot's save, or says why it can't be. This edits a draft of the State, so the save
// is replaced in one step or not at all.
import ./file { Name }
import ./quota
import ./rejection { Rejection }
import ./reread { Reread }
import ./save { Files, Save }
import ./state { SlotId, State }

pub type Outcome =
  | published(generation: Int)
  | current(generation: Int)  // The published save already has the latest of every file.
  | reread(List<Reread>)

// `names` are the files that make up the save.
pub fn attempt(edit state: State, slot: SlotId, names: [Name]) -> Outcome fails Rejection {
  last = state.saves.get(slot)
  latest = Map.of(names.sorted(), name => (name, state.readings_of(slot, name).last()))
  rereads = reread.needed(latest)
  if not rereads.is_empty() { return :reread(rereads) }

  files: Files = Map.of_pairs(latest.filter_map((name, held) => (name, (try held).header)))
  if last is some(kept) and kept.files == files { return :current(kept.generation) }

  next = save.after(last, files) catch refusal {
    match refusal {
      :not_newer => fail Rejection.not_newer
      :disagrees => panic("files that need no rereading agree")
    }
  }

  replace_save(edit state, slot, next)
  :published(next.generation)
}

// Keeps just the new save's files and their later revisions, since nothing else can be in the next.
fn replace_save(edit state: State, slot: SlotId, next: Save) fails Rejection {
  if next.files.values().sum(header => header.size) > quota.max_save_size {
    fail Rejection.too_large
  }

  state.saves.put(slot, next)
  for id in state.readings.all().under(slot).keys() {
    (_, name, revision) = id
    is_needed = next.revision_of(name) is some(published) and revision >= published
    if not is_needed { state.remove_reading(id) }
  }
}
