// Goes back to a kept save. This edits a draft of the State, so the save is published and the
// unpublished readings are dropped in one step.
import ./history
import ./publish { Outcome }
import ./rejection { Rejection }
import ./save { Generation }
import ./state { file_id, SlotId, State }

// `current` is the generation that the client believes is published.
pub fn go_back(
  edit state: State,
  slot: SlotId,
  current: Generation,
  generation: Generation,
  now: Moment,
) -> Outcome fails Rejection {
  claim state.differs_only_in(old state, slot)
  claim state.keeps_integrity(old state)

  if current != state.generation(slot) { fail Rejection.moved }
  chosen = history.find(state, slot, generation)
  if generation == current { return :current(current) }

  drop_unpublished(edit state, slot)
  next = chosen.again_after(current, now)
  history.replace_save(edit state, slot, next)
  :published(next.generation)
}

// Their pieces may be too many for one change, so those are left for the cleanup.
fn drop_unpublished(edit state: State, slot: SlotId) {
  for id in state.readings.keys_in(:under(slot)) {
    if state.is_published(id) { continue }
    held = state.readings.get(id) else panic("a reading that was just listed is there")
    state.trash.insert(file_id(id, held.stamp), held.header.size)
    state.readings.remove(id)
  }
}
