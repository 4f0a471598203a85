// The terms in which `attempt` makes its claims, and the lemmas that prove them. The terms read the
// stored rows directly, and share no lookup with the code.
part of publish

import ./state { FileId, is_content_with, saved_id }

// The set has just the listed files, each has arrived whole and isn't passed over, and they agree.
pub spec fn is_complete(set: Files, state: State, slot: SlotId, manifest: Manifest) -> Bool {
  save.agrees(set) and (every name, _ in manifest { set.has(name) }) and every name, header in set {
    manifest.has(name)
      and has_whole(state, slot, name, header)
      and not is_passed_over(header, manifest[name])
  }
}

spec fn is_passed_over(header: Header, given: Given?) -> Bool {
  given is some(own)
    and (header.revision > own.revision
      or (own.digests.size > 0 and not own.digests.has(header.digest)))
}

// The published save has each file that was given hashes, and that copy has one of them.
spec fn has_own_copies(state: State, slot: SlotId, manifest: Manifest) -> Bool {
  state.saves.row(slot) is some(kept) and every name, given in manifest {
    if given is some(own) and own.digests.size > 0 {
      kept.files.get(name) is some(version)
        and state.whole_header(saved_id(slot, name, version)) is some(header)
        and own.digests.has(header.digest)
    }
  }
}

// The published save has each file that was given a revision, at no higher one than that.
spec fn has_no_revision_over_given(state: State, slot: SlotId, manifest: Manifest) -> Bool {
  every name, given in manifest {
    if given is some(own) {
      state.published_revision(slot, name) is some(revision) and revision <= own.revision
    }
  }
}

spec fn gives_old_revision(manifest: Manifest, last: Save?) -> Bool {
  last is some(kept) and any name, given in manifest {
    kept.files.has(name) and given is some(own) and own.revision < kept.files[name].revision
  }
}

// Some given revision is the published one, and that copy has none of the file's hashes.
spec fn gives_other_copy(state: State, slot: SlotId, manifest: Manifest) -> Bool {
  state.saves.row(slot) is some(kept) and any name, given in manifest {
    kept.files.has(name)
      and given?.revision == kept.files[name].revision
      and state.readings.row((slot, name, kept.files[name].revision)) is some(held)
      and is_passed_over(held.header, given)
  }
}

// Any file that's given hashes is given the set's among them.
spec fn gives_revisions_of(manifest: Manifest, set: Files) -> Bool {
  (every name, _ in manifest { set.has(name) }) and every name, header in set {
    manifest.has(name)
      and manifest[name]?.revision == header.revision
      and not is_passed_over(header, manifest[name])
  }
}

// None of the set's revisions has arrived whole under a different header that isn't passed over.
spec fn has_no_other_copy(set: Files, state: State, slot: SlotId, manifest: Manifest) -> Bool {
  every name, header in set {
    if state.readings.row((slot, name, header.revision)) is some(held) and held.progress is :whole {
      identical(held.header, header) or is_passed_over(held.header, manifest.get(name) else none)
    }
  }
}

spec fn have_not_arrived(asked: [Reread], set: Files, state: State, slot: SlotId) -> Bool {
  every each in asked {
    set.get(each.file) is some(header) and not has_whole(state, slot, each.file, header)
  }
}

spec fn is_published(set: Files, state: State, slot: SlotId) -> Bool {
  state.saves.row(slot) is some(kept) and kept.revisions() == save.revisions_of(set)
}

spec fn has_whole(state: State, slot: SlotId, name: Name, header: Header) -> Bool {
  state.readings.row((slot, name, header.revision)) is some(held)
    and held.progress is :whole
    and identical(held.header, header)
}

pub spec fn would_replace(set: Files, last: Save?) -> Bool {
  last is not some(kept) or save.is_newer(save.revisions_of(set), kept.revisions())
}

pub spec fn has_newer_set(state: State, slot: SlotId, manifest: Manifest) -> Bool {
  any set: Files {
    is_complete(set, state, slot, manifest) and would_replace(set, state.saves.row(slot))
  }
}

// `next` has just the revisions of one such set.
spec fn has_newer_set_in(next: Save, state: State, slot: SlotId, manifest: Manifest) -> Bool {
  any set: Files {
    is_complete(set, state, slot, manifest)
      and would_replace(set, state.saves.row(slot))
      and next.revisions() == save.revisions_of(set)
  }
}

pub spec fn all_sets_are_allowed(state: State, slot: SlotId, manifest: Manifest) -> Bool {
  every set: Files {
    if is_complete(set, state, slot, manifest) { quota.allows_save(set) }
  }
}

// The published save has just the listed files, and every revision that was given, in a copy that
// isn't passed over. The slot has no later reading of any of the other files, not even an
// unfinished or a torn one.
pub spec fn is_current(state: State, slot: SlotId, manifest: Manifest) -> Bool {
  state.saves.row(slot) is some(kept)
    and not gives_other_copy(state, slot, manifest)
    and (every name, _ in manifest { kept.files.has(name) })
    and every name, version in kept.files {
      manifest.has(name) and match manifest[name] {
        some(given) => given.revision == version.revision
        none => has_none_after(state, slot, name, version.revision)
      }
    }
}

spec fn has_none_after(state: State, slot: SlotId, name: Name, revision: Int) -> Bool {
  every later: Revision {
    later <= revision or state.readings.row((slot, name, later)) is none
  }
}

// `latest` has just the listed files, each with the reading of its given revision unless that's
// passed over, or of its highest if none was given.
pub spec fn is_latest(latest: Latest, state: State, slot: SlotId, manifest: Manifest) -> Bool {
  (every name, _ in manifest { latest.has(name) }) and every name, reading in latest {
    manifest.has(name) and match manifest[name] {
      some(given) => identical(given_reading(state, slot, name, given), reading)
      none => is_highest(reading, state, slot, name)
    }
  }
}

spec fn given_reading(state: State, slot: SlotId, name: Name, given: Given) -> Reading? {
  held = try state.readings.row((slot, name, given.revision))
  if is_passed_over(held.header, given) { none } else { held }
}

spec fn is_highest(reading: Reading?, state: State, slot: SlotId, name: Name) -> Bool {
  match reading {
    some(held) => identical(state.readings.row((slot, name, held.header.revision)), reading)
      and has_none_after(state, slot, name, held.header.revision)
    none => has_none_after(state, slot, name, -1)
  }
}

spec fn is_held(held: Held, state: State, slot: SlotId, manifest: Manifest) -> Bool {
  (every name, _ in manifest { held.has(name) }) and every name, readings in held {
    manifest.has(name) and state.are_readings_of(slot, name, readings)
  }
}

spec fn is_in_range(header: Header, earliest: Int, given: Given?) -> Bool {
  header.revision >= earliest and not is_passed_over(header, given)
}

// The headers are just those of the whole readings from revision `earliest` on that aren't
// passed over.
spec fn are_usable(headers: [Header], readings: [Reading], earliest: Int, given: Given?) -> Bool {
  (every header in headers {
    is_in_range(header, earliest, given)
      and any one in readings { one.progress is :whole and identical(one.header, header) }
  })
    and every one in readings {
      if one.progress is :whole and is_in_range(one.header, earliest, given) {
        any header in headers { identical(one.header, header) }
      }
    }
}

spec fn is_saved(last: Save?, name: Name) -> Bool { last is some(kept) and kept.files.has(name) }

// The search is given just the listed files, with the last save's first, and each has all of its
// whole revisions that aren't before the published one, or passed over.
spec fn are_candidates(
  files: [Candidates],
  state: State,
  slot: SlotId,
  manifest: Manifest,
) -> Bool {
  last = state.saves.row(slot)
  search.are_in_order(files)
    and (every j in 0..files.size {
      every i in 0..j {
        is_saved(last, files[i].name) or not is_saved(last, files[j].name)
      }
    })
    and (every name, _ in manifest {
      any each in files { each.name == name }
    })
    and every each in files {
      manifest.has(each.name)
        and are_whole_since(
          each,
          state,
          slot,
          last?.revision_of(each.name) else 0,
          manifest[each.name],
        )
    }
}

spec fn are_whole_since(
  each: Candidates,
  state: State,
  slot: SlotId,
  earliest: Int,
  given: Given?,
) -> Bool {
  (every header in each.headers {
    is_in_range(header, earliest, given) and has_whole(state, slot, each.name, header)
  })
    and every header: Header {
      if is_in_range(header, earliest, given) and has_whole(state, slot, each.name, header) {
        any one in each.headers { identical(one, header) }
      }
    }
}

proof fn candidates_are_right(
  files: [Candidates],
  held: Held,
  state: State,
  slot: SlotId,
  manifest: Manifest,
) {
  require is_held(held, state, slot, manifest),
    identical(files, candidates(held, manifest, state.saves.row(slot))[..])
  claim are_candidates(files, state, slot, manifest)
}

// If any set is newer then the best one is, since the search prefers to advance a published file.
proof fn best_is_newer(
  state: State,
  slot: SlotId,
  manifest: Manifest,
  files: [Candidates],
  best: Files,
  set: Files,
) {
  require are_candidates(files, state, slot, manifest)
  require search.is_drawn_from(best, files),
    search.is_drawn_from(set, files),
    search.is_as_good(best, set, files)
  require would_replace(set, state.saves.row(slot))
  claim would_replace(best, state.saves.row(slot))

  if state.saves.row(slot) is some(kept) {
    found = save.revisions_of(best)
    other = save.revisions_of(set)
    prove every each in files {
      found.has(each.name)
        and other.has(each.name)
        and found[each.name] == best[each.name].revision
        and other[each.name] == set[each.name].revision
    }

    prove every name, _ in found {
      any each in files { each.name == name }
    }

    prove every name, _ in other {
      any each in files { each.name == name }
    }

    prove not save.has_later_file(kept.revisions(), found)
    prove if save.has_later_file(other, kept.revisions()) {
      save.has_later_file(found, kept.revisions())
    }
  }
}

proof fn newer_set_is_candidate(
  state: State,
  slot: SlotId,
  manifest: Manifest,
  files: [Candidates],
  set: Files,
) {
  require are_candidates(files, state, slot, manifest)
  require is_complete(set, state, slot, manifest), would_replace(set, state.saves.row(slot))
  claim search.is_drawn_from(set, files)
}

spec fn is_right_answer(
  answer: search.Answer,
  state: State,
  slot: SlotId,
  manifest: Manifest,
) -> Bool {
  match answer {
    :found(best) => (is_complete(best, state, slot, manifest) or not save.agrees(best))
      and (would_replace(best, state.saves.row(slot)) or not has_newer_set(state, slot, manifest))
    :impossible => not has_newer_set(state, slot, manifest)
    :gave_up => true
  }
}

proof fn search_is_right(
  answer: search.Answer,
  files: [Candidates],
  state: State,
  slot: SlotId,
  manifest: Manifest,
) {
  require are_candidates(files, state, slot, manifest), identical(answer, search.best_set(files))
  claim is_right_answer(answer, state, slot, manifest)

  last = state.saves.row(slot)
  prove every set: Files {
    if is_complete(set, state, slot, manifest) and would_replace(set, last) {
      answer is :gave_up or (answer is :found(best) and would_replace(best, last))
    }
  } by {
    newer_set_is_candidate(state, slot, manifest, files, set)
    if answer is :found(best) { best_is_newer(state, slot, manifest, files, best, set) }
  }
}

// No candidate is later than the given revisions, so if those are complete, the search finds them.
proof fn given_set_is_best(
  state: State,
  slot: SlotId,
  manifest: Manifest,
  files: [Candidates],
  best: Files,
  set: Files,
) {
  require are_candidates(files, state, slot, manifest),
    search.best_set(files) is :found(found) and identical(found, best)
  require gives_revisions_of(manifest, set), is_complete(set, state, slot, manifest)
  require not gives_old_revision(manifest, state.saves.row(slot))
  claim save.revisions_of(best) == save.revisions_of(set)

  prove search.is_drawn_from(set, files)
  prove search.is_drawn_from(best, files) and search.is_as_good(best, set, files)
  prove every each in files {
    best.has(each.name)
      and set.has(each.name)
      and best[each.name].revision <= set[each.name].revision
  }

  prove every each in files { best[each.name].revision == set[each.name].revision }
  prove every name, header in best { set.has(name) and set[name].revision == header.revision }
  prove every name, _ in set { best.has(name) }
}

proof fn arrived_file_is_not_reread(
  latest: Latest,
  state: State,
  slot: SlotId,
  manifest: Manifest,
  set: Files,
) {
  require is_latest(latest, state, slot, manifest), gives_revisions_of(manifest, set)
  require state.is_valid(), save.agrees(set), has_no_other_copy(set, state, slot, manifest)
  claim have_not_arrived(reread.needed(latest), set, state, slot)

  prove every name, reading in latest {
    set.has(name)
      and manifest[name] is some(given)
      and given.revision == set[name].revision
      and identical(given_reading(state, slot, name, given), reading)
  }

  prove every name, reading in latest {
    if reading is some(held) { held.header.revision == set[name].revision }
  } by {
    prove state.is_sound((slot, name, set[name].revision))
  }

  prove every name, reading in latest {
    if reading is some(held) and held.progress is :whole { identical(held.header, set[name]) }
  }

  prove every name, header in set {
    if has_whole(state, slot, name, header) { reread.is_settled(latest, name) }
  }
}

spec fn has_stamps_of(next: Save, held: Held) -> Bool {
  every name, version in next.files {
    held.has(name) and any one in held[name] {
      one.header.revision == version.revision and one.stamp == version.stamp
    }
  }
}

spec fn has_no_earlier_file(next: Save, state: State, slot: SlotId) -> Bool {
  every name, version in next.files {
    state.earlier_files.row(saved_id(slot, name, version)) is none
  }
}

// A save of a complete set has whole readings, and agrees.
proof fn complete_set_is_ready(
  state: State,
  slot: SlotId,
  manifest: Manifest,
  held: Held,
  set: Files,
  next: Save,
) {
  require state.is_valid(),
    is_complete(set, state, slot, manifest),
    is_held(held, state, slot, manifest)
  require next.revisions() == save.revisions_of(set), has_stamps_of(next, held)
  require next.generation == state.last_generation_spec(slot) + 1
  claim history.is_ready_for(state, slot, next) and has_no_earlier_file(next, state, slot)

  prove every name, header in set { next.revision_of(name) == header.revision }
  prove every _, header in set { is_content_with(header, next) }
  prove every name, version in next.files {
    set.has(name)
      and set[name].revision == version.revision
      and state.is_reading(saved_id(slot, name, version))
  }

  prove every name, version in next.files {
    state.earlier_files.row(saved_id(slot, name, version)) is none
      and identical(state.whole_header(saved_id(slot, name, version)), some(set[name]))
  } by {
    prove state.is_accounted_for(saved_id(slot, name, version))
  }
}

spec fn is_right_proposal(
  proposal: Proposal,
  state: State,
  slot: SlotId,
  manifest: Manifest,
) -> Bool {
  match proposal {
    :save(next) => is_right_save(next, state, slot, manifest)
    :not_newer | :impossible => not has_newer_set(state, slot, manifest)
    :too_large => not all_sets_are_allowed(state, slot, manifest)
    :gave_up => true
  }
}

// `next` can be published, is of a newer set, and has the given revisions if those are complete.
spec fn is_right_save(next: Save, state: State, slot: SlotId, manifest: Manifest) -> Bool {
  history.is_ready_for(state, slot, next)
    and has_no_earlier_file(next, state, slot)
    and has_newer_set_in(next, state, slot, manifest)
    and every disk: Files {
      if gives_revisions_of(manifest, disk) and is_complete(disk, state, slot, manifest) {
        next.revisions() == save.revisions_of(disk)
      }
    }
}

proof fn best_set_makes_right_save(
  state: State,
  slot: SlotId,
  manifest: Manifest,
  held: Held,
  files: [Candidates],
  best: Files,
  next: Save,
) {
  require state.is_valid(), is_held(held, state, slot, manifest)
  require not gives_old_revision(manifest, state.saves.row(slot))
  require are_candidates(files, state, slot, manifest),
    search.best_set(files) is :found(found) and identical(found, best)
  require is_complete(best, state, slot, manifest), would_replace(best, state.saves.row(slot))
  require next.revisions() == save.revisions_of(best), has_stamps_of(next, held)
  require next.generation == state.last_generation_spec(slot) + 1
  claim is_right_save(next, state, slot, manifest)

  complete_set_is_ready(state, slot, manifest, held, best, next)
  prove every disk: Files {
    if gives_revisions_of(manifest, disk) and is_complete(disk, state, slot, manifest) {
      save.revisions_of(best) == save.revisions_of(disk)
    }
  } by {
    given_set_is_best(state, slot, manifest, files, best, disk)
  }
}

// `now` has `next` as its published save, and no reading that `was` didn't.
spec fn has_published(now: State, was: State, slot: SlotId, next: Save) -> Bool {
  now.is_valid() and identical(now.saves.row(slot), some(next)) and every id: ReadingId {
    now.readings.row(id) is none or identical(now.readings.row(id), was.readings.row(id))
  }
}

proof fn proposed_save_is_as_requested(
  now: State,
  was: State,
  slot: SlotId,
  manifest: Manifest,
  next: Save,
) {
  claim if has_newer_set_in(next, was, slot, manifest) and has_published(now, was, slot, next) {
    has_own_copies(now, slot, manifest) and has_no_revision_over_given(now, slot, manifest)
  }

  prove every set: Files {
    if is_complete(set, was, slot, manifest)
        and next.revisions() == save.revisions_of(set)
        and has_published(now, was, slot, next) {
      has_own_copies(now, slot, manifest) and has_no_revision_over_given(now, slot, manifest)
    }
  } by {
    prove every name, header in set { next.revision_of(name) == header.revision }
    published_set_has_own_copies(now, was, slot, manifest, set, next)
  }
}

proof fn published_set_has_own_copies(
  now: State,
  was: State,
  slot: SlotId,
  manifest: Manifest,
  set: Files,
  next: Save,
) {
  require is_complete(set, was, slot, manifest), identical(now.saves.row(slot), some(next))
  require every name, header in set { next.revision_of(name) == header.revision }
  require now.has_saved_files(slot),
    every id: ReadingId {
      now.readings.row(id) is none or identical(now.readings.row(id), was.readings.row(id))
    }

  require every id: FileId { now.is_accounted_for(id) }
  claim has_own_copies(now, slot, manifest)
}

proof fn conflict_is_other_copy(held: Held, state: State, slot: SlotId, manifest: Manifest) {
  claim if state.is_valid()
      and is_held(held, state, slot, manifest)
      and state.saves.row(slot) is some(kept) {
    has_conflict(held, manifest, kept) == gives_other_copy(state, slot, manifest)
  }
}

// When nothing is published, the latest readings decide rightly between CURRENT and REREAD.
proof fn latest_gives_right_reply(latest: Latest, state: State, slot: SlotId, manifest: Manifest) {
  spec has_right_inputs = state.is_valid() and is_latest(latest, state, slot, manifest)
  claim if has_right_inputs and state.saves.row(slot) is some(kept) {
    is_up_to_date(kept, latest) == is_current(state, slot, manifest)
  }

  claim if has_right_inputs and is_current(state, slot, manifest) {
    has_own_copies(state, slot, manifest)
  }

  claim every disk: Files {
    if is_current(state, slot, manifest) and gives_revisions_of(manifest, disk) {
      is_published(disk, state, slot)
    }
  } by {
    current_has_given_revisions(state, slot, manifest, disk)
  }

  claim every disk: Files {
    if has_right_inputs
        and gives_revisions_of(manifest, disk)
        and save.agrees(disk)
        and has_no_other_copy(disk, state, slot, manifest) {
      have_not_arrived(reread.needed(latest), disk, state, slot)
    }
  } by {
    arrived_file_is_not_reread(latest, state, slot, manifest, disk)
  }

  up_to_date_is_current(latest, state, slot, manifest)
}

proof fn up_to_date_is_current(latest: Latest, state: State, slot: SlotId, manifest: Manifest) {
  claim if state.is_valid()
      and is_latest(latest, state, slot, manifest)
      and state.saves.row(slot) is some(kept) {
    is_up_to_date(kept, latest) == is_current(state, slot, manifest)
  }
}

proof fn current_has_given_revisions(state: State, slot: SlotId, manifest: Manifest, set: Files) {
  claim if is_current(state, slot, manifest) and gives_revisions_of(manifest, set) {
    is_published(set, state, slot)
  }
}

// While there's a newer set, the reply isn't ERR old, ERR conflict or CURRENT.
proof fn newer_set_is_not_refused(state: State, slot: SlotId, manifest: Manifest) {
  claim if has_newer_set(state, slot, manifest) {
    not gives_old_revision(manifest, state.saves.row(slot))
      and not gives_other_copy(state, slot, manifest)
      and not is_current(state, slot, manifest)
  }

  old_revision_has_no_newer_set(state, slot, manifest)
  other_copy_has_no_newer_set(state, slot, manifest)
  current_has_no_newer_set(state, slot, manifest)
}

proof fn old_revision_has_no_newer_set(state: State, slot: SlotId, manifest: Manifest) {
  claim not (gives_old_revision(manifest, state.saves.row(slot))
    and has_newer_set(state, slot, manifest))
}

proof fn other_copy_has_no_newer_set(state: State, slot: SlotId, manifest: Manifest) {
  claim not (gives_other_copy(state, slot, manifest) and has_newer_set(state, slot, manifest))
}

proof fn current_has_no_newer_set(state: State, slot: SlotId, manifest: Manifest) {
  claim not (is_current(state, slot, manifest) and has_newer_set(state, slot, manifest))
}
