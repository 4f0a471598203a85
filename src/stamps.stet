// Gives each upload its stamp.
//
// A game may write one revision of a file twice, with other contents, while the first upload is
// still in an earlier save or in the trash. So pieces are stored under a stamp as well as a
// revision, and an upload keeps the stamp that it began with. It's enough that the slot's next
// stamp goes up whenever files are set aside or put in the trash. Three kinds of change do that,
// and each is counted:
// - a new save, whether by PUBLISH or by RESTORE, by its generation
// - a DELETE, in `deleted`
// - a RESTORE of the published save, which abandons later uploads but adds no save, in
//   `abandonments`
//
// The next stamp is the sum of the three counts. They outlast a DELETE, so the next game under that
// name reuses no generation and no stamp.
part of state

// How many times a slot of this name has been deleted, and the latest generation when it last was.
pub data Deleted { times: Int, last_generation: Int }

// The stamp that the slot's next upload will get.
pub fn State.next_stamp(self, slot: SlotId) -> Int {
  claim result == @next_stamp_spec(slot)

  @last_generation(slot) + @times_deleted(slot) + @times_abandoned(slot)
}

// The latest generation under the slot's name, even if it was deleted, or 0 if there has been none.
pub fn State.last_generation(self, slot: SlotId) -> Int {
  claim result == @last_generation_spec(slot)

  @saves.read(slot, published => published.generation)
    else @deleted.get(slot)?.last_generation
    else 0
}

fn State.times_deleted(self, slot: SlotId) -> Int {
  claim result == (@deleted.row(slot)?.times else 0)

  @deleted.get(slot)?.times else 0
}

fn State.times_abandoned(self, slot: SlotId) -> Int {
  claim result == (@abandonments.row(slot) else 0)

  @abandonments.get(slot) else 0
}

// Call this while the slot still has its published save.
pub fn State.count_deletion(edit self, slot: SlotId) {
  deleted = Deleted { times: @times_deleted(slot) + 1, last_generation: @last_generation(slot) }
  @deleted.put(slot, deleted)
}

pub fn State.count_abandonment(edit self, slot: SlotId) {
  @abandonments.put(slot, @times_abandoned(slot) + 1)
}
