// The one way in which the stored State is changed.
import server/rules
import ./rejection { Rejection }
import ./state { database, SlotId, State }

// Runs `apply` on a draft of the State, and waits until its edits are on disk. It's passed the
// slot, since the proof below doesn't know what a closure has captured.
pub fn change<T: Copy + Owned>(
  slot: SlotId,
  apply: fn(edit State, SlotId, Moment) -> T fails Rejection,
) -> T {
  database.change(rules.no_caller(), (state, tx) => apply_in_slot(edit state, slot, tx.now, apply))
}

fn apply_in_slot<T: Copy + Owned>(
  edit state: State,
  slot: SlotId,
  now: Moment,
  apply: fn(edit State, SlotId, Moment) -> T fails Rejection,
) -> T {
  // **A change touches only its own slot.** This is proved of each function that's passed in.
  claim state.differs_only_in(old state, slot)

  apply(edit state, slot, now)
}
