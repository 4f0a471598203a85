// A complete save, and when one may replace another. Other modules can't build a Save themselves.
import server/store
import ./file { Header, Name, Revision }

pub type Files = Map<Name, Header>

// A slot's saves are numbered from 1 by their `generation`.
pub type Save { pub readonly generation: Int, pub readonly files: Files }
  // **A save agrees with itself.** It has each file that a member expects, at just that revision.
  claim every _, header in @files {
    every name, revision in header.expects { @files.get(name)?.revision == revision }
  }

pub Save is store.Row

pub type Refusal = disagrees | not_newer

// Returns the save that follows `last`, which is none if the slot has no save yet.
pub fn after(last: Save?, files: Files) -> Save fails Refusal {
  claim succeeds
    == (agrees(files) and (last is not some(earlier) or is_newer(files, earlier.files)))
  claim if succeeds {
    result.files == files and result.generation == (last?.generation else 0) + 1
  }

  if not agrees(files) { fail Refusal.disagrees }
  if last is some(earlier) and not is_newer(files, earlier.files) { fail Refusal.not_newer }
  Save { generation: (last?.generation else 0) + 1, files }
}

pub fn Save.revision_of(self, name: Name) -> Revision? { @files.get(name)?.revision }

pub fn agrees(files: Files) -> Bool {
  claim result == every _, header in files {
    every name, revision in header.expects { files.has(name) and files[name].revision == revision }
  }

  files.all((_, header) => {
    header.expects.all((name, revision) => files.get(name)?.revision == revision)
  })
}

// Dropping a file doesn't make a save newer by itself, or an uploader with an old list of files
// could undo the save that added one.
pub fn is_newer(files: Files, than: Files) -> Bool {
  // **A later set counts.** One that advances a file and takes none back is newer, whatever else it
  // adds or drops.
  claim if has_later_file(files, than) and not has_later_file(than, files) { result }
  claim if has_later_file(than, files) { not result }

  // If the files that they share are level, it has to keep them all and add another.
  claim if not has_later_file(files, than) and not has_later_file(than, files) {
    result == (has_names_of(files, than) and not has_names_of(than, files))
  }

  goes_back = than.any((name, was) => files.get(name) is some(now) and now.revision < was.revision)
  advances = than.any((name, was) => files.get(name) is some(now) and now.revision > was.revision)
  adds = files.any((name, _) => not than.has(name))
  drops = than.any((name, _) => not files.has(name))
  not goes_back and (advances or (adds and not drops))
}

pub spec fn has_later_file(files: Files, than: Files) -> Bool {
  any name, header in files { than.has(name) and header.revision > than[name].revision }
}

pub spec fn has_names_of(files: Files, other: Files) -> Bool {
  every name, _ in other { files.has(name) }
}

// **Only dropping files doesn't count,** and nor does sending the same save again.
pub proof fn part_of_a_save_is_not_newer(part: Files, whole: Files) {
  require every name, header in part { whole.get(name)?.revision == header.revision }
  claim not is_newer(part, whole)
}

// **No progress is lost.** A newer save has no earlier revision of any file.
pub proof fn newer_never_goes_back(files: Files, than: Files, name: Name) {
  require is_newer(files, than), files.has(name), than.has(name)
  claim files[name].revision >= than[name].revision
}

// Two uploaders can't take turns replacing each other's save with the same two sets of files.
pub proof fn newer_goes_one_way(first: Files, second: Files) {
  claim not (is_newer(first, second) and is_newer(second, first))
}
