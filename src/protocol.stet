// Parses requests and words replies. README.md describes both.
import codec
import ./file { Digest, FileSize, Header, Name, PieceLength, Revision }
import ./publish { Given, Manifest }
import ./reading { Progress }
import ./rejection { Rejection }
import ./reread
import ./restore
import ./save { Generation, Save }

const max_given_digests = 4  // for one file of a PUBLISH

// Every request is about one of the player's slots.
pub data Request { slot: Name, command: Command }

pub type Command =
  | announce(name: Name, header: Header)
  | piece(name: Name, revision: Revision, number: Int, length: PieceLength)  // Its bytes follow.
  | publish(current: Generation?, manifest: Manifest)
  | download(generation: Generation?)  // Without one, it's of the published save.
  | history
  | restore(current: Generation, generation: Generation)
  | discard
  | delete(current: Generation)

pub fn parse_token(line: [u8]) -> Str? {
  ["AUTH", token] = (try line.utf8()).words().list() else return none
  token
}

pub fn parse_request(line: [u8]) -> Request? {
  words = (try line.utf8()).words().list()
  [verb, slot, ..] = words else return none
  Request { slot: try Name.of(slot), command: try parse_command(verb, words[2..]) }
}

fn parse_command(verb: Str, arguments: [Str]) -> Command? {
  match (verb, arguments) {
    ("FILE", [name, revision, size, digest, ..]) => :announce(try Name.of(name), Header {
      revision: try parse_revision(revision),
      size: try FileSize.of(try size.parse_digits(10)),
      digest: try parse_digest(digest),
      expects: try parse_expectations(name, arguments[4..]),
    })
    ("PIECE", [name, revision, number, length]) => :piece(
      try Name.of(name),
      try parse_revision(revision),
      try number.parse_digits(10),
      try PieceLength.of(try length.parse_digits(10)),
    )
    ("PUBLISH", [current, _, ..]) if current.starts_with("@") =>
      :publish(try parse_current(current), try parse_manifest(arguments[1..]))
    ("PUBLISH", [_, ..]) => :publish(none, try parse_manifest(arguments))
    ("DOWNLOAD", []) => :download(none)
    ("DOWNLOAD", [generation]) => :download(try parse_generation(generation))
    ("HISTORY", []) => :history
    ("RESTORE", [current, generation]) =>
      :restore(try parse_current(current), try parse_generation(generation))
    ("DISCARD", []) => :discard
    ("DELETE", [current]) => :delete(try parse_current(current))
    else => none
  }
}

fn parse_revision(word: Str) -> Revision? { Revision.of(try word.parse_digits(10)) }

fn parse_digest(word: Str) -> Digest? { Digest.of(try codec.from_hex(word)) }

fn parse_generation(word: Str) -> Generation? { Generation.of(try word.parse_digits(10)) }

// The word is like "@3".
fn parse_current(word: Str) -> Generation? { parse_generation(try word.strip_prefix("@")) }

// Each word is like "inventory=4". A file names each other file once at most, and never itself.
fn parse_expectations(own_name: Str, words: [Str]) -> Map<Name, Revision>? {
  if words.size >= file.max_files { return none }
  var expects = Map<Name, Revision>()
  for word in words {
    (other, some(revision)) = word.cut('=') else return none
    name = try Name.of(other)
    if name == own_name or expects.has(name) { return none }
    expects[name] = try parse_revision(revision)
  }

  expects
}

// Each word is like "inventory", "inventory=4" or "inventory=4:HASH", and names a different file.
fn parse_manifest(words: [Str]) -> Manifest? {
  if words.size > file.max_files { return none }
  var manifest: Manifest = Map()
  for word in words {
    (before, after) = word.cut('=')
    name = try Name.of(before)
    if manifest.has(name) { return none }
    manifest[name] = if after is some(given) { some(try parse_given(given)) } else { none }
  }

  manifest
}

// The text is like "4" or "4:HASH:HASH".
fn parse_given(text: Str) -> Given? {
  (revision, after) = text.cut(':')
  var given = Given { revision: try parse_revision(revision) }
  hashes = after else return given
  for hash in hashes.split(':') {
    if given.digests.size == max_given_digests { return none }
    given.digests.push(try parse_digest(hash))
  }

  given
}

pub fn announcement_reply(progress: Progress) -> Text {
  match progress {
    :open(missing) => "SEND{missing.map(number => " {number}").join("")}\n"
    :whole => "WHOLE\n"
    :torn => "TORN\n"
  }
}

// A piece's reply counts the missing pieces, since the announcement's has already listed them.
pub fn piece_reply(progress: Progress) -> Text {
  if progress is :open(missing) { "MORE {missing.size}\n" } else { announcement_reply(progress) }
}

pub fn publish_reply(outcome: publish.Outcome) -> Text {
  match outcome {
    :published(generation) => "PUBLISHED {generation}\n"
    :current(generation) => "CURRENT {generation}\n"
    :reread(files, search_gave_up) => {
      lines = files.map(each => "{each.file} {reason_text(each.reason)}\n")
      remark = if search_gave_up { " search-gave-up" } else { "" }
      "REREAD {files.size}{remark}\n{lines.join("")}"
    }
  }
}

fn reason_text(reason: reread.Reason) -> Text {
  match reason {
    :missing => "missing"
    :unfinished => "unfinished"
    :torn => "torn"
    :behind(other) => "behind {other}"
    :unlisted(other) => "expects-unlisted {other}"
  }
}

pub fn restore_reply(outcome: restore.Outcome) -> Text {
  match outcome {
    :published(generation) => "PUBLISHED {generation}\n"
    :current(generation) => "CURRENT {generation}\n"
  }
}

pub fn history_reply(saves: [Save]) -> Text {
  lines = saves.map(kept => {
    files = kept.files.map((name, version) => " {name}={version.revision}").join("")
    "{kept.generation} {kept.published_at.seconds()}{files}\n"
  })

  "HISTORY {saves.size}\n{lines.join("")}"
}

pub fn save_line(kept: Save) -> Text { "SAVE {kept.generation} {kept.files.size}\n" }

pub fn file_line(name: Name, header: Header) -> Text {
  expects = header.expects.map((other, revision) => " {other}={revision}").join("")
  "FILE {name} {header.revision} {header.size} {codec.hex(header.digest)}{expects}\n"
}

pub fn rejection_reply(reason: Rejection) -> Text { "ERR {reason.name}\n" }
