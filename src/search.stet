// Searches the revisions that have arrived for a set that fits together.
//
// It settles one file at a time, trying its latest revision first. After each choice it rules out
// every revision that no longer fits with any that's left of some other file. A real game's history
// seldom needs a choice to be undone, but expectations can encode any satisfiability problem, so
// the work is limited. The answer is only a proposal, which save.after checks.
import ./file { Header, Name }
import ./save { Files }

// Counted in pairs of a revision and another file, and takes some tens of milliseconds. A search
// that undoes no choice needs under 6 million, so revisions that are all the latest are always
// found.
const default_budget = 50_000_000

// A set of one file's revisions, with a bit for each position in its list.
type Choices = u16

// The whole revisions of one file, latest first.
pub data Candidates { name: Name, headers: List<Header> } where headers.size <= 15

pub type Answer = found(Files) | impossible | gave_up

// Finds the set with the latest revision of the first file, then of the second, and so on.
pub fn best_set(files: [Candidates], budget: Int = default_budget) -> Answer {
  claim if result is :found(set) {
    every name, header in set {
      any each in files {
        each.name == name and any other in each.headers { identical(other, header) }
      }
    }
  }

  var search = Search { fitting: fitting_revisions(files), budget }
  chosen = search.solve(
    all_choices(files),
    List.filled_by(files.size, i => i),
  ) catch OutOfBudget(_) {
    return :gave_up
  }

  some(choices) = chosen else return :impossible
  var found = Map<Name, Header>()
  for i, each in files { found[each.name] = each.headers[choices[i].trailing_zeros()] }

  :found(found)
}

fn bit(position: Int) -> Choices { u16(1) << position }

fn all_choices(files: [Candidates]) -> List<Choices> {
  files.map(each => bit(each.headers.size) - 1)
}

// `result[f][r][g]` is the revisions of file g that can be in a save with revision r of file f.
fn fitting_revisions(files: [Candidates]) -> List<List<List<Choices>>> {
  positions = Map.of_pairs(List.filled_by(files.size, i => (files[i].name, i)))
  anything = all_choices(files)
  var fitting = files.map(each => List.filled(each.headers.size, anything))
  for own, candidates in files {
    for own_revision, header in candidates.headers {
      for name, expected in header.expects {
        other = positions.get(name) else {
          fitting[own][own_revision][own] = 0  // It expects an unlisted file, so it fits nowhere.
          continue
        }

        for other_revision, theirs in files[other].headers {
          if theirs.revision == expected { continue }
          fitting[own][own_revision][other] &= ~bit(other_revision)
          fitting[other][other_revision][own] &= ~bit(own_revision)
        }
      }
    }
  }

  fitting
}

type Search { fitting: List<List<List<Choices>>>, budget: Int }
type OutOfBudget {}

// Returns one choice for each file, or none if no set fits. `changed` is the files whose choices
// have shrunk since the others were last narrowed.
// allow(may-not-terminate): each call settles a file, so it goes no deeper than a save has files.
fn Search.solve(edit self, take choices: List<Choices>, take changed: List<Int>) -> List<Choices>?
    fails OutOfBudget {
  loop {
    if not @narrow(edit choices, edit changed) { return none }
    undecided = choices.find_where(each => each.count_ones() > 1) else return choices
    latest = bit(choices[undecided].trailing_zeros())

    var guess = copy choices
    guess[undecided] = latest
    if @solve(guess, [undecided]) is some(solution) { return solution }

    choices[undecided] &= ~latest
    changed.push(undecided)
  }
}

// Rules out revisions until each that's left fits with one of every other file's. Returns false if
// that leaves a file with none.
fn Search.narrow(edit self, edit choices: List<Choices>, edit changed: List<Int>) -> Bool
    fails OutOfBudget {
  while changed.pop() is some(own) {
    @budget -= choices.size * @fitting[own].size
    if @budget < 0 { fail OutOfBudget {} }

    for other, allowed in @fitting_any(own, choices[own]) {
      left = choices[other] & allowed
      if left == 0 { return false }
      if left != choices[other] {
        choices[other] = left
        changed.push_unique(other)
      }
    }
  }

  true
}

// For each file, the revisions that fit with at least one of these.
fn Search.fitting_any(self, own: Int, revisions: Choices) -> List<Choices> {
  var allowed = List.filled(@fitting.size, u16(0))
  for revision, fitting in @fitting[own] {
    if (revisions & bit(revision)) == 0 { continue }
    for other, choices in fitting { allowed[other] |= choices }
  }

  allowed
}
