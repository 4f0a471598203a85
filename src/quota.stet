// How much a player may keep on the server. A slot has room for the largest save, along with all
// the unpublished revisions that its files may have at the same sizes.
import ./file { Name }
import ./rejection { Rejection }
import ./save { Files }
import ./state { SlotId, State }

pub const max_save_size = 64 << 20
pub const max_unpublished_revisions = 8  // of one file

const max_slots = 32
const max_readings_per_slot = (max_unpublished_revisions + 1) * file.max_files
const max_bytes_per_slot = (max_unpublished_revisions + 1) * max_save_size

pub fn allows_save(files: Files) -> Bool {
  files.values().sum(header => header.size) <= max_save_size
}

// Makes room for a new reading of a file. Its whole size is counted from now on, so a piece is
// never over a quota.
pub fn make_room(edit state: State, slot: SlotId, name: Name, size: Int) fails Rejection {
  claim state.differs_only_in(old state, slot)
  claim state.has_same_history(old state) and identical(state.trash, (old state).trash)
  claim state.has_no_new_pieces(old state)
  claim if (old state).is_valid() { state.only_removes_from(old state) }
  claim state.keeps_integrity(old state)

  if not state.slots.has((slot.player, slot.name)) {
    if state.slots.count_under(slot.player) >= max_slots { fail Rejection.too_many_slots }
    state.slots.insert((slot.player, slot.name), true)
  }

  evict_revision(edit state, slot, name)
  if state.readings.count_under(slot) >= max_readings_per_slot
      or state.readings.sum_by(it => it.bytes, slot) + size > max_bytes_per_slot {
    fail Rejection.full
  }
}

// If the file has all the revisions that it may, drops the earliest that isn't whole, or else the
// earliest of all.
fn evict_revision(edit state: State, slot: SlotId, name: Name) {
  claim state.differs_only_in(old state, slot)
  claim state.has_same_history(old state) and identical(state.trash, (old state).trash)
  claim state.has_no_new_pieces(old state)
  claim if (old state).is_valid() { state.only_removes_from(old state) }
  claim state.keeps_integrity(old state)

  unpublished = state.readings_of(slot, name)
    .filter(each => not state.is_published((slot, name, each.header.revision)))
  if unpublished.size < max_unpublished_revisions { return }

  victim = unpublished.first_where(each => each.progress is not :whole) else unpublished[0]

  state.remove_reading((slot, name, victim.header.revision, victim.stamp))
}
