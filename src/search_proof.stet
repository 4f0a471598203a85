// The terms in which the search is proved to miss no set. A list of *picks* stands for a set, and
// has the position of one revision in each file's list. Each step claims never to rule out picks
// that fit together, unless it has found better ones.
part of search

spec fn has(choices: Choices, position: Int) -> Bool {
  opaque

  claim if result { 0 <= position < 16 and choices != 0 }

  0 <= position < 16 and ((choices >> position) & 1) == 1
}

spec fn are_among(picks: [Int], choices: [Choices]) -> Bool {
  picks.size == choices.size and every i in 0..picks.size { has(choices[i], picks[i]) }
}

spec fn is_narrowing(now: [Choices], was: [Choices]) -> Bool {
  now.size == was.size and every i in 0..now.size {
    (every position in 0..16 {
      if has(now[i], position) { has(was[i], position) }
    }) and (now[i] != 0 or was[i] == 0)
  }
}

// Each picked revision is allowed beside every other, by the table from `fitting_revisions`.
spec fn are_allowed(picks: [Int], fitting: [List<List<Choices>>]) -> Bool {
  picks.size == fitting.size and every own in 0..picks.size {
    0 <= picks[own] < fitting[own].size and are_among(picks, fitting[own][picks[own]])
  }
}

// Each picked revision expects only listed files, at the revisions that are picked for them.
spec fn fit_together(picks: [Int], files: [Candidates]) -> Bool {
  picks.size == files.size
    and (every own in 0..files.size { 0 <= picks[own] < files[own].headers.size })
    and every own in 0..files.size {
      every name, expected in files[own].headers[picks[own]].expects {
        (any other in 0..files.size { files[other].name == name })
          and every other in 0..files.size {
            if files[other].name == name { files[other].headers[picks[other]].revision == expected }
          }
      }
    }
}

// Wherever the picks have a later revision than the chosen one, they have an earlier one before.
spec fn is_as_late(chosen: [Choices], picks: [Int]) -> Bool {
  chosen.size == picks.size and every i in 0..picks.size {
    if picks[i] < chosen[i].trailing_zeros() {
      any before in 0..i { chosen[before].trailing_zeros() < picks[before] }
    }
  }
}

proof fn in_both(a: Choices, b: Choices) {
  claim every position in 0..16 {
    has(a & b, position) == (has(a, position) and has(b, position))
  }
}

proof fn one_bit(choices: Choices, at: Int) {
  require 0 <= at < 16
  claim has(choices, at) == ((choices & bit(at)) != 0)
  claim every position in 0..16 { has(bit(at), position) == (position == at) }
  claim every position in 0..16 {
    has(choices & ~bit(at), position) == (has(choices, position) and position != at)
  }
}

proof fn lowest_bit(choices: Choices) {
  claim if choices != 0 { has(choices, choices.trailing_zeros()) }
  claim every position in 0..16 {
    if has(choices, position) { position >= choices.trailing_zeros() }
  }

  claim every position in 0..16 {
    if has(choices, position) and choices.count_ones() <= 1 { position == choices.trailing_zeros() }
  }
}

// The files before `undecided` have one choice each, so no picks can beat a set that has that
// file's latest revision, unless they have it too.
proof fn latest_guess_wins(choices: [Choices], undecided: Int, solution: [Choices]) {
  require 0 <= undecided < choices.size, choices[undecided] != 0
  require every i in 0..undecided { choices[i].count_ones() <= 1 }
  require is_narrowing(
    solution,
    choices.with_item_at(undecided, bit(choices[undecided].trailing_zeros())),
  )
  claim every picks: List<Int> {
    if are_among(picks, choices) and picks[undecided] != choices[undecided].trailing_zeros() {
      is_as_late(solution, picks)
    }
  }

  one_bit(0, choices[undecided].trailing_zeros())
  lowest_bit(solution[undecided])
  prove every i in 0..undecided {
    every position in 0..16 {
      if has(choices[i], position) { solution[i].trailing_zeros() == position }
    }
  } by {
    lowest_bit(choices[i])
    lowest_bit(solution[i])
  }
}

spec fn picks_for(set: Files, files: [Candidates]) -> List<Int> {
  claim result.size == files.size and every pick in result { 0 <= pick < 16 }
  claim if is_drawn_from(set, files) {
    every i in 0..files.size {
      result[i] < files[i].headers.size
        and identical(set.get(files[i].name), some(files[i].headers[result[i]]))
    }
  }

  files.map(
    each => each.headers.find_where(header => identical(set.get(each.name), some(header))) else 0
  )
}

proof fn sets_have_picks(files: [Candidates]) {
  claim every set: Files {
    if is_drawn_from(set, files) and save.agrees(set) { fit_together(picks_for(set, files), files) }
  }
}

proof fn late_picks_are_good(files: [Candidates], chosen: [Choices], found: Files, other: Files) {
  require are_in_order(files),
    is_drawn_from(other, files),
    is_as_late(chosen, picks_for(other, files))
  require every i in 0..files.size {
    found.has(files[i].name)
      and found.get(files[i].name)?.revision
        == files[i].headers.get(chosen[i].trailing_zeros())?.revision
  }

  claim is_as_good(found, other, files)
}
