// Searches the revisions that have arrived for a set that fits together.
//
// It settles one file at a time, trying its latest revision first. After each choice it rules out
// every revision that no longer fits with any that's left of some other file. A real game's history
// seldom needs a choice to be undone, but expectations can encode any satisfiability problem, so
// the work is limited. The answer is only a proposal, which save.after checks.
part search_proof

import ./file { Header, Name }
import ./save { Files }

// Counted in pairs of a revision and another file, and takes some tens of milliseconds. A search
// that undoes no choice needs under 6 million, so revisions that are all the latest are always
// found.
const default_budget = 50_000_000

// A set of one file's revisions, with a bit for each position in its list.
type Choices = u16

// The whole revisions of one file, latest first.
pub data Candidates { name: Name, headers: List<Header> } where headers.size <= 15

pub type Answer = found(Files) | impossible | gave_up

// Finds the set with the latest revision of the first file, then of the second, and so on.
pub fn best_set(files: [Candidates], budget: Int = default_budget) -> Answer {
  claim if are_in_order(files) and result is :found(set) { is_drawn_from(set, files) }

  // **No set is missed.** Unless it gives up, it finds one that's as good as any that agrees.
  claim every other: Files {
    if are_in_order(files) and is_drawn_from(other, files) and save.agrees(other) {
      result is :gave_up or (result is :found(set) and is_as_good(set, other, files))
    }
  }

  proof sets_have_picks(files)
  var search = Search { fitting: fitting_revisions(files), budget }
  chosen = search.solve(
    all_choices(files),
    List.filled_by(files.size, i => i),
  ) catch OutOfBudget(_) {
    return :gave_up
  }

  some(choices) = chosen else return :impossible
  var found = Map<Name, Header>()
  for i, each in files { found[each.name] = each.headers[choices[i].trailing_zeros()] }

  prove if are_in_order(files) {
    every i in 0..files.size {
      found.get(files[i].name)?.revision
          == files[i].headers.get((choices.get(i) else 0).trailing_zeros())?.revision
        and found.has(files[i].name)
    }
  }

  prove every other: Files {
    if are_in_order(files) and is_drawn_from(other, files) and save.agrees(other) {
      is_as_good(found, other, files)
    }
  } by {
    prove is_as_late(choices, picks_for(other, files))
    late_picks_are_good(files, choices, found, other)
  }

  :found(found)
}

// No file is listed twice, and each has its revisions from the latest to the earliest.
pub spec fn are_in_order(files: [Candidates]) -> Bool {
  (every j in 0..files.size {
    every i in 0..j { files[i].name != files[j].name }
  }) and every each in files { is_latest_first(each.headers) }
}

pub spec fn is_latest_first(headers: [Header]) -> Bool {
  every j in 0..headers.size {
    every i in 0..j { headers[i].revision > headers[j].revision }
  }
}

// The set has one revision of each of these files, and nothing else.
pub spec fn is_drawn_from(set: Files, files: [Candidates]) -> Bool {
  (every name, _ in set {
    any each in files { each.name == name }
  })
    and every each in files {
      any header in each.headers { identical(set.get(each.name), some(header)) }
    }
}

// At the first of the files where they differ, if there is one, `set` has the later revision.
pub spec fn is_as_good(set: Files, other: Files, files: [Candidates]) -> Bool {
  every i in 0..files.size {
    if is_ahead(other, set, files[i].name) {
      any before in 0..i { is_ahead(set, other, files[before].name) }
    }
  }
}

spec fn is_ahead(set: Files, other: Files, name: Name) -> Bool {
  set.has(name) and other.has(name) and set[name].revision > other[name].revision
}

fn bit(position: Int) -> Choices { u16(1) << position }

fn all_choices(files: [Candidates]) -> List<Choices> {
  claim result.size == files.size
  claim every i in 0..files.size {
    every position in 0..files[i].headers.size { has(result[i], position) }
  }

  files.map(each => bit(each.headers.size) - 1)
}

// `result[f][r][g]` is the revisions of file g that can be in a save with revision r of file f.
fn fitting_revisions(files: [Candidates]) -> List<List<List<Choices>>> {
  claim every picks: List<Int> {
    if fit_together(picks, files) { are_allowed(picks, result) }
  }

  positions = Map.of_pairs(List.filled_by(files.size, i => (files[i].name, i)))
  anything = all_choices(files)
  var fitting = files.map(each => List.filled(each.headers.size, anything))
  for own, candidates in files {
    invariant every picks: List<Int> {
      if fit_together(picks, files) { are_allowed(picks, fitting) }
    }

    for own_revision, header in candidates.headers {
      invariant every picks: List<Int> {
        if fit_together(picks, files) { are_allowed(picks, fitting) }
      }

      for name, expected in header.expects {
        invariant every picks: List<Int> {
          if fit_together(picks, files) { are_allowed(picks, fitting) }
        }

        other = positions.get(name) else {
          fitting[own][own_revision][own] = 0  // It expects an unlisted file, so it fits nowhere.
          continue
        }

        for other_revision, theirs in files[other].headers {
          invariant every picks: List<Int> {
            if fit_together(picks, files) { are_allowed(picks, fitting) }
          }

          if theirs.revision == expected { continue }
          proof one_bit(fitting[own][own_revision][other], other_revision)
          fitting[own][own_revision][other] &= ~bit(other_revision)
          proof one_bit(fitting[other][other_revision][own], own_revision)
          fitting[other][other_revision][own] &= ~bit(own_revision)
        }
      }
    }
  }

  fitting
}

type Search { fitting: List<List<List<Choices>>>, budget: Int }
type OutOfBudget {}

// Returns one choice for each file, or none if no set fits. `changed` is the files whose choices
// have shrunk since the others were last narrowed.
// allow(may-not-terminate): each call settles a file, so it goes no deeper than a save has files.
fn Search.solve(edit self, take choices: List<Choices>, take changed: List<Int>) -> List<Choices>?
    fails OutOfBudget {
  claim @fitting == old @fitting
  claim if succeeds and result is some(chosen) { is_narrowing(chosen, old choices) }
  claim every picks: List<Int> {
    if succeeds and are_allowed(picks, @fitting) and are_among(picks, old choices) {
      result is some(chosen) and is_as_late(chosen, picks)
    }
  }

  loop {
    invariant @fitting == old @fitting and is_narrowing(choices, old choices)
    invariant every picks: List<Int> {
      if are_allowed(picks, @fitting) and are_among(picks, old choices) {
        are_among(picks, choices)
      }
    }

    if not @narrow(edit choices, edit changed) { return none }
    undecided = choices.find_where(each => each.count_ones() > 1) else return choices
    latest = bit(choices[undecided].trailing_zeros())
    proof lowest_bit(choices[undecided])
    proof one_bit(choices[undecided], choices[undecided].trailing_zeros())

    var guess = copy choices
    guess[undecided] = latest
    if @solve(guess, [undecided]) is some(solution) {
      proof latest_guess_wins(choices, undecided, solution)
      return solution
    }

    choices[undecided] &= ~latest
    changed.push(undecided)
  }
}

// Rules out revisions until each that's left fits with one of every other file's. Returns false if
// that leaves a file with none.
fn Search.narrow(edit self, edit choices: List<Choices>, edit changed: List<Int>) -> Bool
    fails OutOfBudget {
  claim @fitting == old @fitting
  claim is_narrowing(choices, old choices)
  claim every picks: List<Int> {
    if succeeds and are_allowed(picks, @fitting) and are_among(picks, old choices) {
      result and are_among(picks, choices)
    }
  }

  while changed.pop() is some(own) {
    @budget -= choices.size * @fitting[own].size
    if @budget < 0 { fail OutOfBudget {} }

    for other, allowed in @fitting_any(own, choices[own]) {
      left = choices[other] & allowed
      proof in_both(choices[other], allowed)
      if left == 0 { return false }
      if left != choices[other] {
        choices[other] = left
        changed.push_unique(other)
      }
    }
  }

  true
}

// For each file, the revisions that fit with at least one of these.
fn Search.fitting_any(self, own: Int, revisions: Choices) -> List<Choices> {
  claim every picks: List<Int> {
    if are_allowed(picks, @fitting) and 0 <= own < picks.size and has(revisions, picks[own]) {
      are_among(picks, result)
    }
  }

  var allowed = List.filled(@fitting.size, u16(0))
  for revision, fitting in @fitting[own] {
    invariant every picks: List<Int> {
      if are_allowed(picks, @fitting) and picks[own] < revision and has(revisions, picks[own]) {
        are_among(picks, allowed)
      }
    }

    if (revisions & bit(revision)) != 0 { add_choices(edit allowed, fitting) }
  }

  allowed
}

fn add_choices(edit allowed: [Choices], more: [Choices]) {
  require more.size == allowed.size
  claim every i in 0..allowed.size {
    every position in 0..16 {
      has(allowed[i], position)
        == (has((old allowed)[i], position) or has(more.get(i) else 0, position))
    }
  }

  claim every picks: List<Int> {
    if picks.size == allowed.size and (are_among(picks, old allowed) or are_among(picks, more)) {
      are_among(picks, allowed)
    }
  }

  for other, choices in more { allowed[other] |= choices }
}
