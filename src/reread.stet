// Decides which files the uploader has to read again.
//
// The game only moves forward, so when two files disagree, the one that's further behind is the one
// that has changed on the player's disk. Asking for just that one keeps each round short.
import ./file { Header, Name }
import ./reading { Reading }
import ./save

pub type Reason =
  | missing         // The server has no reading of it, or only one with none of the given hashes.
  | unfinished      // Some of its pieces haven't arrived.
  | torn            // It changed while it was read.
  | behind(Name)    // It's from an earlier moment than this other file.
  | unlisted(Name)  // It expects this other file, which the uploader didn't list.

pub data Reread { file: Name, reason: Reason }

// Each listed file, with the reading of its latest revision if the server has it. That's the
// revision that the uploader gave, or else the highest. A copy that's passed over doesn't count.
pub type Latest = Map<Name, Reading?>

pub fn needed(latest: Latest) -> List<Reread> {
  // **The uploader is never left guessing.** It's told to read something again exactly when the
  // latest revisions aren't a complete save.
  claim result.is_empty() == every name, _ in latest { is_ready(latest, name) }
  claim every each in result { latest.has(each.file) and not is_settled(latest, each.file) }

  proof all_settled_is_all_ready(latest)
  var rereads = List<Reread>()
  for name, _ in latest {
    invariant rereads.is_empty()
      == every done, _ in latest { _rest.has(done) or is_settled(latest, done) }

    if reason_for(latest, name) is some(reason) { rereads.push(Reread { file: name, reason }) }
  }

  rereads
}

// Whether the file is whole, and the other files' latest revisions are those that it expects.
spec fn is_ready(latest: Latest, name: Name) -> Bool {
  latest.get(name) is some(some(own))
    and own.progress is :whole
    and every other, revision in own.header.expects {
      latest.get(other) is some(some(theirs)) and theirs.header.revision == revision
    }
}

// Whether the file is whole, and nothing suggests that the game has rewritten it.
pub spec fn is_settled(latest: Latest, name: Name) -> Bool {
  latest.get(name) is some(some(own))
    and own.progress is :whole
    and looks_current(latest, name, own.header)
}

spec fn looks_current(latest: Latest, name: Name, own: Header) -> Bool {
  (every other, _ in own.expects { latest.has(other) }) and every other, held in latest {
    if held is some(theirs) { not is_behind(name, own, other, theirs) }
  }
}

proof fn all_settled_is_all_ready(latest: Latest) {
  claim (every name, _ in latest { is_settled(latest, name) })
    == every name, _ in latest { is_ready(latest, name) }
}

fn reason_for(latest: Latest, name: Name) -> Reason? {
  require latest.has(name)
  claim (result is none) == is_settled(latest, name)

  own = latest[name] else return :missing
  match own.progress {
    :open(_) => :unfinished
    :torn => :torn
    :whole => disagreement(latest, name, own.header)
  }
}

fn disagreement(latest: Latest, name: Name, own: Header) -> Reason? {
  claim (result is none) == looks_current(latest, name, own)

  for other, _ in own.expects {
    if not latest.has(other) { return :unlisted(other) }
  }

  for other, held in latest {
    if held is some(theirs) and is_behind(name, own, other, theirs) { return :behind(other) }
  }

  none
}

// Either the other file has moved past what this one expects, or it expects more of this one. Only
// a whole file's expectations count, since the header of any other may be half written.
fn is_behind(name: Name, own: Header, other: Name, theirs: Reading) -> Bool {
  was_passed = own.expects.get(other) is some(expected) and expected < theirs.header.revision
  is_awaited = theirs.header.expects.get(name) is some(expected) and expected > own.revision
  was_passed or (is_awaited and theirs.progress is :whole)
}

// **No needless reading.** Say that the game has stopped writing, and `disk` is its complete save.
// A file whose latest revision there has arrived whole isn't asked for again.
pub proof fn current_file_is_not_reread(latest: Latest, disk: Map<Name, Header>, name: Name) {
  require save.agrees(disk), every other, _ in disk { latest.has(other) }
  require every other, held in latest {
    if held is some(theirs) {
      disk.get(other) is some(current)
        and theirs.header.revision <= current.revision
        and every wanted, revision in theirs.header.expects {
          if disk.get(wanted) is some(found) { revision <= found.revision }
        }
    }
  }

  require latest.get(name) is some(some(own))
    and own.progress is :whole
    and disk.get(name) == own.header
  claim every each in needed(latest) { each.file != name }
}
