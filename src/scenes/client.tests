// What a client does in a scene. Each connection has a name, and stays open between calls. The slot
// is "quest", unless a request names another.
import server/scenarios { write_bytes }
import ../samples { Sample }

// Sends bytes on the named connection, which stays open, and returns what comes back.
pub fn send(connection: Str, request: [u8]) -> Text {
  write_bytes(connection, request, 10s).bytes().utf8_lossy()
}

// Sends Ann's requests to this slot, in place of "quest".
pub fn send_to(slot: Str, requests: [u8]) -> Text {
  send("ann", requests.replace(" quest", " {slot}"))
}

pub fn sign_in(connection: Str, player: Str = "ann") {
  expect send(connection, "AUTH token-of-player-{player}\n") == "OK {player}\n"
}

pub fn upload(connection: Str, game_files: [Sample]) {
  for each in game_files {
    expect send(connection, each.requests()).ends_with("WHOLE\n")
  }
}

// Only its announcement is sent, so it needs no bytes.
pub fn large_announcement(name: Str, slot: Str = "quest") -> Text {
  "FILE {slot} {name} 1 {16 << 20} {"0".repeat(64)}\n"
}

// Uploads the files, and sends a PUBLISH with their bare names.
pub fn save_by_name(connection: Str, game_files: [Sample]) -> Text {
  upload(connection, game_files)
  send(connection, "PUBLISH quest {game_files.map(each => each.name).join(" ")}\n")
}

// Uploads the files, and sends a PUBLISH that gives their revisions.
pub fn save_by_revision(connection: Str, game_files: [Sample]) -> Text {
  upload(connection, game_files)
  listed = game_files.map(each => "{each.name}={each.header.revision}")
  send(connection, "PUBLISH quest {listed.join(" ")}\n")
}

// Sends a PUBLISH that gives `@current`, and the files' revisions and hashes. It uploads nothing.
pub fn publish_by_hash(connection: Str, current: Int, game_files: [Sample]) -> Text {
  listed = game_files.map(each => "{each.name}={each.header.revision}:{each.hash()}")
  send(connection, "PUBLISH quest @{current} {listed.join(" ")}\n")
}

pub fn download(connection: Str) -> Text { send(connection, "DOWNLOAD quest\n") }

pub fn download_kept(connection: Str, generation: Int) -> Text {
  send(connection, "DOWNLOAD quest {generation}\n")
}

// The reply to DOWNLOAD for these files, which are in the order of their names.
pub fn as_downloaded(generation: Int, game_files: [Sample]) -> Text {
  contents = game_files.map(each => "FILE {each.description()}\n{each.bytes.utf8_lossy()}")
  "SAVE {generation} {game_files.size}\n{contents.join("")}"
}

// The lines of HISTORY after its first, without their times.
pub fn saves_listed(connection: Str) -> List<Text> {
  lines =
    send(connection, "HISTORY quest\n").lines().map(line => line.words().map(word => "{word}"))
  expect lines[0] == ["HISTORY", "{lines.size - 1}"]
  lines[1..].map(words => "{words[0]} {words[2..].join(" ")}")
}

// Whether the server would ask for this one-piece file again.
pub fn is_forgotten(connection: Str, game_file: Sample) -> Bool {
  reply = send(connection, game_file.announcement())
  expect reply is "SEND 0\n" | "WHOLE\n"
  reply == "SEND 0\n"
}

pub fn expect_no_slot(connection: Str) {
  expect send(connection, "HISTORY quest\n") == "HISTORY 0\n"
  for request in ["DOWNLOAD quest", "DOWNLOAD quest 2", "RESTORE quest @0 2"] {
    expect send(connection, "{request}\n") == "ERR no_save\n"
  }

  expect send(connection, "PUBLISH quest bag party\n") == "REREAD 2\nbag missing\nparty missing\n"
}
