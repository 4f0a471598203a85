// Publishes a slot's save, or says why it can't be. This edits a draft of the State, so the save
// is replaced in one step or not at all.
part publish_proof

import ./file { Digest, Header, Name, Revision }
import ./history
import ./quota
import ./reading { Reading }
import ./rejection { Rejection }
import ./reread { Latest, Reread }
import ./save { Files, Generation, Save }
import ./search { Candidates }
import ./state { is_earliest_first, ReadingId, SlotId, State }

// The revision of a file that the uploader last read, and the SHA-256s of the copies that are its
// own. Without any of those, every copy counts as its own.
pub data Given { revision: Revision, digests: List<Digest> = [] }

// Whether the request may use this copy of the file. It passes over any other.
fn Given.allows(self, header: Header) -> Bool {
  claim result == not is_passed_over(header, self)

  header.revision <= @revision and (@digests.is_empty() or @digests.has(header.digest))
}

// The files that make up a save. A bare name is given nothing.
pub type Manifest = Map<Name, Given?>

pub type Outcome =
  | published(generation: Int)
  | current(generation: Int)  // The published save already has the latest of every file.
  | reread(files: List<Reread>, search_gave_up: Bool)

// Each listed file's readings, from its earliest revision to its latest.
type Held = Map<Name, List<Reading>>

// What comes of the search for a set to publish.
type Proposal =
  | save(Save)
  | not_newer   // The best set that agrees isn't newer than the published save.
  | too_large   // It's newer, but over the size limit.
  | impossible  // No set agrees.
  | gave_up

// `current` is the generation that the client believes is published, if it gave one.
pub fn attempt(
  edit state: State,
  slot: SlotId,
  current: Generation?,
  manifest: Manifest,
  now: Moment,
) -> Outcome fails Rejection {
  spec was = old state
  spec last_save = was.saves.row(slot)
  spec has_moved = current is some(believed) and believed != was.generation(slot)

  // **It never replaces any save but the one that it names.**
  claim (fails Rejection.moved) == has_moved

  // **If a newer set fits, a save is published,** unless the search gives up or a set is too large.
  claim if was.is_valid()
      and not has_moved
      and has_newer_set(was, slot, manifest)
      and all_sets_are_allowed(was, slot, manifest) {
    succeeds and result is :published(_) | :reread(_, true)
  }

  // **PUBLISHED means that there's a new save,** of just the listed files.
  claim if was.is_valid() and succeeds and result is :published(generation) {
    state.saves.row(slot) is some(next)
      and generation == next.generation
      and generation == was.last_generation_spec(slot) + 1
      and has_newer_set_in(next, was, slot, manifest)
  }

  // **A file is never published at a higher revision than was given for it.**
  claim if was.is_valid() and succeeds and result is :published(_) {
    has_no_revision_over_given(state, slot, manifest)
  }

  // **A file that's given hashes is only published, or called CURRENT, if it has one of them.**
  claim if was.is_valid() and succeeds and result is :published(_) | :current(_) {
    has_own_copies(state, slot, manifest)
  }

  // **No other revision gets in the way of the given ones.** Say that they're those of the complete
  // save on the player's `disk`. Once it has all arrived, nothing else is published in its place,
  // and until then, no file that has arrived is asked for again.
  claim every disk: Files {
    if was.is_valid() and gives_revisions_of(manifest, disk) and succeeds {
      match result {
        :published(_) => if is_complete(disk, was, slot, manifest) {
          is_published(disk, state, slot)
        }
        :current(_) => is_published(disk, state, slot)
        :reread(asked, _) => if save.agrees(disk) and has_no_other_copy(disk, was, slot, manifest) {
          have_not_arrived(asked, disk, was, slot)
        }
      }
    }
  }

  // **CURRENT means that there's nothing later,** and is always the reply then.
  claim if was.is_valid() and not has_moved {
    (succeeds and result is :current(_)) == is_current(was, slot, manifest)
  }

  claim if succeeds and result is :current(generation) { last_save?.generation == generation }

  // **REREAD names what `reread.needed` asks for,** going by each file's latest revision.
  claim if was.is_valid() and succeeds and result is :reread(asked, _) {
    not asked.is_empty() and any latest: Latest {
      is_latest(latest, was, slot, manifest) and asked == reread.needed(latest)
    }
  }

  // **A given revision that's before the published one is rejected.**
  claim (fails Rejection.old) == (not has_moved and gives_old_revision(manifest, last_save))

  // **So is the published revision, if that copy has none of the given hashes.**
  claim if was.is_valid() and not has_moved and not gives_old_revision(manifest, last_save) {
    (fails Rejection.conflict) == gives_other_copy(was, slot, manifest)
  }

  // **No other rejection hides a file to read again.**
  claim if was.is_valid()
      and fails
      and not has_moved
      and not gives_old_revision(manifest, last_save)
      and not gives_other_copy(was, slot, manifest) {
    any latest: Latest {
      is_latest(latest, was, slot, manifest) and reread.needed(latest).is_empty()
    }
  }

  // **It never brings back an earlier save's file,** or one that a RESTORE dropped.
  claim if was.is_valid() {
    every id: ReadingId {
      state.readings.row(id) is none or identical(state.readings.row(id), was.readings.row(id))
    }
  }

  // **One that doesn't publish changes nothing.**
  claim (succeeds and result is :published(_)) or identical(state, was)

  claim state.differs_only_in(was, slot)
  claim state.keeps_integrity(was)

  if current is some(believed) and believed != state.generation(slot) { fail Rejection.moved }

  proof newer_set_is_not_refused(state, slot, manifest)
  last = state.saves.get(slot)
  if last is some(kept) and is_outdated(manifest, kept) { fail Rejection.old }

  held = held_readings(state, slot, manifest)
  proof conflict_is_other_copy(held, state, slot, manifest)
  if last is some(kept) and has_conflict(held, manifest, kept) { fail Rejection.conflict }

  proposal = propose(state, slot, manifest, held, last, now)
  if proposal is :save(next) {
    history.replace_save(edit state, slot, next)
    proof proposed_save_is_as_requested(state, was, slot, manifest, next)
    return :published(next.generation)
  }

  latest = latest_readings(held, manifest)
  prove if state.is_valid() { is_latest(latest, state, slot, manifest) }
  proof latest_gives_right_reply(latest, state, slot, manifest)
  if last is some(kept) and is_up_to_date(kept, latest) { return :current(kept.generation) }

  rereads = reread.needed(latest)
  if not rereads.is_empty() { return :reread(rereads, proposal is :gave_up) }

  // The latest revisions agree, so the search has found them, and they can't be published.
  match proposal {
    :not_newer => fail Rejection.not_newer
    :too_large => fail Rejection.too_large
    else => panic("the search always finds latest revisions that agree")
  }
}

// Searches the held readings for the best set, and makes it the save to follow `last` if it may.
fn propose(
  state: State,
  slot: SlotId,
  manifest: Manifest,
  held: Held,
  last: Save?,
  now: Moment,
) -> Proposal {
  spec has_right_inputs = state.is_valid()
    and is_held(held, state, slot, manifest)
    and identical(last, state.saves.row(slot))
    and not gives_old_revision(manifest, last)
  claim if has_right_inputs { is_right_proposal(result, state, slot, manifest) }

  files = candidates(held, manifest, last)
  answer = search.best_set(files)
  prove if has_right_inputs {
    are_candidates(files, state, slot, manifest) and is_right_answer(answer, state, slot, manifest)
  } by {
    candidates_are_right(files, held, state, slot, manifest)
    search_is_right(answer, files, state, slot, manifest)
  }

  best = match take answer {
    :found(set) => set
    :impossible => return :impossible
    :gave_up => return :gave_up
  }

  next = successor(last, state.last_generation(slot) + 1, best, held, now) else return :not_newer
  if not quota.allows_save(best) { return :too_large }

  prove if has_right_inputs { is_right_save(next, state, slot, manifest) } by {
    best_set_makes_right_save(state, slot, manifest, held, files, best, next)
  }

  :save(next)
}

fn is_outdated(manifest: Manifest, kept: Save) -> Bool {
  claim result == gives_old_revision(manifest, kept)

  kept.files.any(
    (name, published) => manifest.get(name) is some(some(given))
      and given.revision < published.revision
  )
}

// Whether some given revision is the published one, and that copy isn't the uploader's own.
fn has_conflict(held: Held, manifest: Manifest, kept: Save) -> Bool {
  held.any(
    (name, readings) => manifest.get(name) is some(some(given))
      and kept.revision_of(name) == given.revision
      and reading_at(readings, given.revision) is some(published)
      and not given.allows(published.header)
  )
}

fn held_readings(state: State, slot: SlotId, manifest: Manifest) -> Held {
  claim if state.is_valid() { is_held(result, state, slot, manifest) }

  names = manifest.keys().sorted()
  prove every name in names { manifest.has(name) }
  prove every name, _ in manifest { names.has(name) }
  held: Held = Map.of(names, name => (name, state.readings_of(slot, name)))
  prove every name in names { held.has(name) }
  prove every name, _ in held { names.has(name) }
  prove if state.is_valid() {
    every name, readings in held { state.are_readings_of(slot, name, readings) }
  }

  held
}

fn latest_readings(held: Held, manifest: Manifest) -> Latest {
  require every name, _ in held { manifest.has(name) }
  claim every name, _ in held { result.has(name) }
  claim every name, reading in result {
    held.has(name) and identical(reading, latest_reading(held[name], manifest[name]))
  }

  Map.of_pairs(held.map((name, readings) => (name, latest_reading(readings, manifest[name]))))
}

// A given revision counts as the file's latest, even if the server has only others, or only a copy
// that's passed over.
fn latest_reading(readings: [Reading], given: Given?) -> Reading? {
  own = given else return readings.last()
  held = try reading_at(readings, own.revision)
  if own.allows(held.header) { held } else { none }
}

fn reading_at(readings: [Reading], revision: Revision) -> Reading? {
  readings.first_where(each => each.header.revision == revision)
}

fn is_up_to_date(kept: Save, latest: Latest) -> Bool {
  claim result
    == ((every name, _ in kept.files { latest.has(name) }) and every name, reading in latest {
      reading is some(held) and kept.revision_of(name) == held.header.revision
    })

  kept.files.all((name, _) => latest.has(name))
    and latest.all(
      (name, reading) => reading is some(held) and kept.revision_of(name) == held.header.revision
    )
}

// The files of the last save come first, so that the search advances one of them if it can.
fn candidates(held: Held, manifest: Manifest, last: Save?) -> List<Candidates> {
  require every name, _ in held { manifest.has(name) }
  claim every name, _ in held {
    any each in result { each.name == name }
  }

  claim every each in result {
    held.has(each.name)
      and are_usable(
        each.headers,
        held[each.name],
        last?.revision_of(each.name) else 0,
        manifest[each.name],
      )
      and (search.is_latest_first(each.headers) or not is_earliest_first(held[each.name]))
  }

  claim every j in 0..result.size {
    every i in 0..j { result[i].name != result[j].name }
  }

  claim every j in 0..result.size {
    every i in 0..j {
      is_saved(last, result[i].name) or not is_saved(last, result[j].name)
    }
  }

  files = held.map((name, readings) => {
    // Revisions from before the last save may not have been cleaned up yet.
    earliest = last?.revision_of(name) else 0
    Candidates { name, headers: usable_headers(readings, earliest, manifest[name]) }
  })

  files.sorted_by(each => if last is some(kept) and kept.files.has(each.name) { 0 } else { 1 })
}

fn usable_headers(readings: [Reading], earliest: Int, given: Given?) -> List<Header> {
  claim are_usable(result, readings, earliest, given)
  claim if is_earliest_first(readings) { search.is_latest_first(result) }

  usable = readings.filter(
    each => each.progress is :whole
      and each.header.revision >= earliest
      and (given is not some(own) or own.allows(each.header))
  )
  usable.reversed().map(each => each.header)
}

// Returns none if the files aren't newer than the last save.
fn successor(last: Save?, generation: Int, files: Files, held: Held, now: Moment) -> Save? {
  claim (result is not none) == would_replace(files, last)
  claim if result is some(next) {
    save.agrees(files)
      and next.revisions() == save.revisions_of(files)
      and (last is not some(kept) or save.is_newer(next.revisions(), kept.revisions()))
      and next.generation == generation
      and has_stamps_of(next, held)
  }

  stamps = files.map((name, header) => {
    chosen = reading_at(held[name], header.revision) else panic("the search proposes held files")
    (name, chosen.stamp)
  })

  save.after(last, generation, files, Map.of_pairs(stamps), now) catch refusal {
    match refusal {
      :not_newer => none
      :disagrees => panic("the search proposed files that disagree")
    }
  }
}
