// Publishes a slot's save, or says why it can't be. This edits a draft of the State, so the save
// is replaced in one step or not at all.
import ./file { Name }
import ./quota
import ./reading { Reading }
import ./rejection { Rejection }
import ./reread { Reread }
import ./save { Files, Save }
import ./search { Candidates }
import ./state { SlotId, State }

pub type Outcome =
  | published(generation: Int)
  | current(generation: Int)  // The published save already has the latest of every file.
  | reread(files: List<Reread>, search_gave_up: Bool)

// `names` are the files that make up the save.
pub fn attempt(edit state: State, slot: SlotId, names: [Name]) -> Outcome fails Rejection {
  claim if succeeds { state.keeps_integrity(old state) }

  last = state.saves.get(slot)
  held = Map.of(names.sorted(), name => (name, state.readings_of(slot, name)))
  prove if state.is_valid() {
    every name, readings in held {
      every one in readings {
        identical(state.readings.row((slot, name, one.header.revision)), some(one))
      }
    }
  }

  answer = search.best_set(candidates(held, last))
  if answer is :found(files) and quota.allows_save(files) and successor(last, files) is some(next) {
    state.saves.put(slot, next)
    return :published(next.generation)
  }

  rereads = reread.needed(Map.of_pairs(held.map((name, readings) => (name, readings.last()))))
  if not rereads.is_empty() { return :reread(rereads, answer is :gave_up) }

  // The latest revisions agree, so the search has found them, and they can't be published.
  :found(latest) = answer else panic("the search always finds latest revisions that agree")
  if last is some(kept) and kept.files == latest { return :current(kept.generation) }
  is_newer = successor(last, latest) is not none
  fail if is_newer { Rejection.too_large } else { Rejection.not_newer }
}

// The files of the last save come first, so that the search advances one of them if it can.
fn candidates(held: Map<Name, List<Reading>>, last: Save?) -> List<Candidates> {
  claim every each in result {
    held.has(each.name) and every header in each.headers {
      any one in held[each.name] { one.progress is :whole and identical(one.header, header) }
    }
  }

  files = held.map((name, readings) => {
    // Revisions from before the last save may not have been cleaned up yet.
    earliest = last?.revision_of(name) else 0
    usable = readings.filter(each => each.progress is :whole and each.header.revision >= earliest)
    Candidates { name, headers: usable.reversed().map(each => each.header) }
  })

  files.sorted_by(each => if last is some(kept) and kept.files.has(each.name) { 0 } else { 1 })
}

// Returns none if the files aren't newer than the last save.
fn successor(last: Save?, files: Files) -> Save? {
  save.after(last, files) catch refusal {
    match refusal {
      :not_newer => none
      :disagrees => panic("the search proposed files that disagree")
    }
  }
}
