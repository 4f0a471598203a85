// The saves that the scenes upload. Each has a bag and a party, from one moment of the game.
import ../samples { Sample, sample }

// A save in which each file expects the other.
pub fn moment(revision: Int, size: Int = 20) -> List<Sample> {
  [
    sample("bag", revision, "party={revision}", size),
    sample("party", revision, "bag={revision}", size),
  ]
}

// A save in which only the party expects the other file.
pub fn one_way_moment(revision: Int) -> List<Sample> {
  [sample("bag", revision), sample("party", revision, "bag={revision}")]
}

// The same as `moment`, but both files hold this text.
pub fn holding(revision: Int, text: Str) -> List<Sample> {
  moment(revision).map(each => each.with_text(text))
}
