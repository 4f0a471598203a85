// Deletes a slot. This edits a draft of the State, so all of it goes in one step. Its files' pieces
// may be too many for one change, so those are left in the trash for the cleanup.
import ./cleanup
import ./rejection { Rejection }
import ./save { Generation }
import ./state { Deleted, SlotId, State }

// `current` is the generation that the client believes is published.
pub fn delete_slot(edit state: State, slot: SlotId, current: Generation) fails Rejection {
  if current != state.generation(slot) { fail Rejection.moved }

  // Nothing is remembered of a name that isn't in use.
  if not state.slots.has((slot.player, slot.name)) { return }

  deleted = Deleted {
    times: state.times_deleted(slot) + 1,
    last_generation: state.last_generation(slot),
  }

  state.deleted.put(slot, deleted)
  state.slots.remove((slot.player, slot.name))
  state.saves.remove(slot)
  _ = state.earlier_saves.remove_range(:under(slot))
  cleanup.drop_unpublished(edit state, slot)  // Without a save, that's every reading.
  drop_earlier_files(edit state, slot)
}

fn drop_earlier_files(edit state: State, slot: SlotId) {
  for id in state.earlier_files.keys_in(:under(slot)) {
    state.trash.insert(id, state.header(id).size)
    state.earlier_files.remove(id)
  }
}
