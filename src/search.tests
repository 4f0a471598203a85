import random
import ./samples { files_of, Sample, sample }

fn candidates(revisions: [Sample]) -> Candidates {
  Candidates { name: revisions[0].name, headers: revisions.map(each => each.header) }
}

test "an earlier set is found when the latest revisions disagree" {
  party = [sample("party", 3, "bag=3"), sample("party", 2, "bag=2"), sample("party", 1, "bag=1")]
  bag = [sample("bag", 4, "party=4"), sample("bag", 2, "party=2"), sample("bag", 1, "party=1")]
  expect best_set([candidates(party), candidates(bag)]) == :found(files_of([party[1], bag[1]]))
  expect best_set([candidates(party[..1]), candidates(bag)]) == :impossible
}

// Tries every set in order, and compares each expectation with each member.
fn first_set_that_fits(files: [Candidates], chosen: [(Name, Header)]) -> Files? {
  next = files.get(chosen.size) else {
    fits = chosen.all(((_, header)) => header.expects.all((name, revision) => {
      chosen.any(((other, theirs)) => other == name and theirs.revision == revision)
    }))

    return if fits { Map.of_pairs(chosen) } else { none }
  }

  for header in next.headers {
    if first_set_that_fits(files, chosen + [(next.name, header)]) is some(found) { return found }
  }

  none
}

// Some revisions haven't arrived, and a few expect a file that isn't listed.
fn random_files(edit rng: random.Rng) -> List<Candidates> {
  count = 1 + rng.below(6)
  sparseness = 2 + rng.below(4)
  var files = List<Candidates>()
  for own in 0..count {
    var headers = List<Header>()
    for revision in reverse 0..3 {
      if rng.below(8) == 0 { continue }
      var expects = if rng.below(20) == 0 { "unlisted=1" } else { "" }
      for other in 0..count {
        if other != own and rng.below(sparseness) == 0 { expects.add(" f{other}={rng.below(3)}") }
      }

      headers.push(sample("f{own}", revision, expects).header)
    }

    files.push(Candidates { name: "f{own}", headers })
  }

  files
}

test "the search gives the same answer as trying every set" {
  var rng = random.new(1), solvable = 0
  for _ in 0..3_000 {
    files = random_files(edit rng)
    match first_set_that_fits(files, []) {
      some(found) => {
        expect best_set(files) == :found(found)
        solvable += 1
      }
      none => expect best_set(files) == :impossible
    }
  }

  expect 500 < solvable < 2_500
}

// Each of these has two revisions, and expects the opposite of the next, which can't work in a ring
// of three. No single revision can be ruled out, so the search only learns that by trying them.
fn odd_ring() -> List<Candidates> {
  List.filled_by(3, i => {
    next = "ring-{(i + 1) % 3}"
    candidates([sample("ring-{i}", 1, "{next}=0"), sample("ring-{i}", 0, "{next}=1")])
  })
}

test "a search that would take too long gives up, and doesn't call it impossible" {
  expect best_set(odd_ring()) == :impossible

  loose = List.filled_by(60, i => candidates([sample("town-{i}", 1), sample("town-{i}", 0)]))
  expect best_set(loose + odd_ring(), budget: 100_000) == :gave_up
}

test "the largest save is found among nine moments, of which only the earliest is complete" {
  files = List.filled_by(256, own => {
    // The last file has only its earliest revision, and each of the others expects the next file.
    moments = if own == 255 { 1 } else { 9 }
    candidates(List.filled_by(moments, age => {
      revision = moments - age
      sample("f{own}", revision, if own == 255 { "" } else { "f{own + 1}={revision}" })
    }))
  })

  expect best_set(files) is :found(found) and found.all((_, header) => header.revision == 1)
}

// The proofs allow the search to give up, so this is what shows that its budget is enough.
test "the latest revisions of the largest save are found if they agree" {
  are_linked = each(false, true)
  files = List.filled_by(256, own => candidates(List.filled_by(9, age => {
    sample("f{own}", 9 - age, if are_linked { "f{(own + 1) % 256}={9 - age}" } else { "" })
  })))

  expect best_set(files) is :found(found) and found.all((_, header) => header.revision == 9)
}
