import ./reading { Progress }
import ./samples { Sample, sample }

fn held(game_file: Sample, progress: Progress = :whole) -> (Name, Reading?) {
  (game_file.name, Reading { header: game_file.header, progress })
}

fn reasons(files: [(Name, Reading?)]) -> List<(Name, Reason)> {
  needed(Map.of_pairs(files)).map(each => (each.file, each.reason))
}

test "files that agree need no rereading" {
  expect reasons([held(sample("party", 5, "bag=2")), held(sample("bag", 2, "party=5"))]) == []
}

test "of two files that disagree, only the one that's behind is named" {
  party = held(sample("party", 5, "bag=2"))
  expect reasons([party, held(sample("bag", 1))]) == [("bag", :behind("party"))]
  expect reasons([party, held(sample("bag", 3))]) == [("party", :behind("bag"))]
}

test "a file that isn't whole is named, and what it expects is ignored" {
  files: List<(Name, Reading?)> = [
    held(sample("party", 5, "bag=2 map=1")),
    held(sample("bag", 2, "party=9"), :torn),
    held(sample("town", 1, "party=9"), :open([0])),
    ("map", none),
  ]
  expect reasons(files) == [("bag", :torn), ("town", :unfinished), ("map", :missing)]
}

test "a file is named if it expects one that wasn't listed" {
  expect reasons([held(sample("party", 5, "cave=1"))]) == [("party", :unlisted("cave"))]
}
