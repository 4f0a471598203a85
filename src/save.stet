// A complete save, and when one may replace another. Other modules can't build a Save themselves.
import server/store
import ./file { Header, Name, Revision }
import ./reading { Stamp }

// The saves under one slot name are numbered from 1, and 0 stands for none.
pub type Generation = Int where it >= 0

pub type Files = Map<Name, Header>
pub type Revisions = Map<Name, Revision>

// Which upload of a file a save has.
pub data Version { revision: Revision, stamp: Stamp }

// The files' headers may take megabytes, so they stay on disk, with the files themselves.
pub type Save {
  pub readonly generation: Int,
  pub readonly published_at: Moment,
  pub readonly files: Map<Name, Version>,
}

pub Save is store.Row {
  version = 3
  fn upgrade(take old: SaveV2) -> Save {
    files = old.revisions.map((name, revision) => (name, Version { revision, stamp: 0 }))
    Save { generation: old.generation, published_at: Moment.epoch(), files: Map.of_pairs(files) }
  }
}

type SaveV2 { generation: Int, revisions: Revisions }

pub SaveV2 is store.Row {
  version = 2
  fn upgrade(take old: SaveV1) -> SaveV2 {
    SaveV2 { generation: old.generation, revisions: revisions_of(old.files) }
  }
}

type SaveV1 { generation: Int, files: Files }
pub SaveV1 is store.Row

pub type Refusal = disagrees | not_newer

// Returns the save that follows `last`, which is none if the slot has no save yet.
pub fn after(
  last: Save?,
  generation: Int,
  files: Files,
  stamps: Map<Name, Stamp>,
  now: Moment,
) -> Save fails Refusal {
  require every name, _ in files { stamps.has(name) }
  claim succeeds
    == (agrees(files)
      and (last is not some(earlier) or is_newer(revisions_of(files), earlier.revisions())))
  claim if succeeds {
    result.revisions() == revisions_of(files) and result.generation == generation
  }

  claim if succeeds and last is some(earlier) { is_newer(result.revisions(), earlier.revisions()) }
  claim if succeeds {
    every name, version in result.files { stamps.get(name) == version.stamp }
  }

  if not agrees(files) { fail Refusal.disagrees }
  if last is some(earlier) and not is_newer(revisions_of(files), earlier.revisions()) {
    fail Refusal.not_newer
  }

  versions =
    files.map((name, header) => (name, Version { revision: header.revision, stamp: stamps[name] }))
  next = Save { generation, published_at: now, files: Map.of_pairs(versions) }
  prove next.revisions() == revisions_of(files)
  prove if last is some(earlier) { is_newer(next.revisions(), earlier.revisions()) } by {
    if last is some(kept) {
      order_does_not_make_newer(next.revisions(), revisions_of(files), kept.revisions())
    }
  }

  next
}

// The same files as a new save, which follows generation `current` whether or not it's newer.
pub fn Save.again_after(self, current: Generation, now: Moment) -> Save {
  Save { generation: current + 1, published_at: now, files: @files }
}

pub fn revisions_of(files: Files) -> Revisions {
  claim every name, header in files { result.has(name) and result[name] == header.revision }
  claim every name, revision in result { files.has(name) and files[name].revision == revision }

  Map.of_pairs(files.map((name, header) => (name, header.revision)))
}

pub fn Save.revisions(self) -> Revisions {
  claim every name, version in @files { result.has(name) and result[name] == version.revision }
  claim every name, revision in result { @files.has(name) and @files[name].revision == revision }

  Map.of_pairs(@files.map((name, version) => (name, version.revision)))
}

pub fn Save.revision_of(self, name: Name) -> Revision? { @files.get(name)?.revision }

pub fn Save.has_file(self, name: Name, version: Version) -> Bool { @files.get(name) == version }

pub fn agrees(files: Files) -> Bool {
  claim result == every _, header in files {
    every name, revision in header.expects { files.has(name) and files[name].revision == revision }
  }

  files.all((_, header) => {
    header.expects.all((name, revision) => files.get(name)?.revision == revision)
  })
}

// Dropping a file doesn't make a save newer by itself, or an uploader with an old list of files
// could undo the save that added one.
pub fn is_newer(files: Revisions, than: Revisions) -> Bool {
  // **A later set counts.** One that advances a file and takes none back is newer, whatever else it
  // adds or drops.
  claim if has_later_file(files, than) and not has_later_file(than, files) { result }
  claim if has_later_file(than, files) { not result }

  // If the files that they share are level, it has to keep them all and add another.
  claim if not has_later_file(files, than) and not has_later_file(than, files) {
    result == (has_names_of(files, than) and not has_names_of(than, files))
  }

  goes_back = than.any((name, was) => files.get(name) is some(now) and now < was)
  advances = than.any((name, was) => files.get(name) is some(now) and now > was)
  adds = files.any((name, _) => not than.has(name))
  drops = than.any((name, _) => not files.has(name))
  not goes_back and (advances or (adds and not drops))
}

pub spec fn has_later_file(files: Revisions, than: Revisions) -> Bool {
  any name, revision in files { than.has(name) and revision > than[name] }
}

pub spec fn has_names_of(files: Revisions, other: Revisions) -> Bool {
  every name, _ in other { files.has(name) }
}

proof fn order_does_not_make_newer(first: Revisions, second: Revisions, than: Revisions) {
  require first == second
  claim is_newer(first, than) == is_newer(second, than)
}

// **Only dropping files doesn't count,** and nor does sending the same save again.
pub proof fn part_of_a_save_is_not_newer(part: Revisions, whole: Revisions) {
  require every name, revision in part { whole.get(name) == revision }
  claim not is_newer(part, whole)
}

// **No progress is lost.** A newer save has no earlier revision of any file.
pub proof fn newer_never_goes_back(files: Revisions, than: Revisions, name: Name) {
  require is_newer(files, than), files.has(name), than.has(name)
  claim files[name] >= than[name]
}

// Two uploaders can't take turns replacing each other's save with the same two sets of files.
pub proof fn newer_goes_one_way(first: Revisions, second: Revisions) {
  claim not (is_newer(first, second) and is_newer(second, first))
}
