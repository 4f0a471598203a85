// Receives files. Each function edits a draft of the State, which is discarded if it fails.
import ./file { Header, Name }
import ./reading { Progress, Reading }
import ./state { ReadingId, SlotId, State }

// Begins a reading, or resumes the one that has the same header.
pub fn announce(edit state: State, slot: SlotId, name: Name, header: Header) -> Progress {
  id = ReadingId { slot, file: name, revision: header.revision }
  if state.readings.get(id) is some(earlier) and earlier.header == header {
    return earlier.progress
  }

  fresh = Reading(header)
  state.readings.put(id, fresh)
  fresh.progress
}
