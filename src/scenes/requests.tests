// Signing in, lines that are malformed or very long, and the end of a connection.
import server/scenarios { checkpoint, send_sigterm, write_bytes }
import ../main { with_server }
import ../samples { sample }
import ./client { as_downloaded, download, save_by_name, send, send_to, sign_in }
import ./moments { one_way_moment }
import ./setups { with_first_save }

with scenarios

test "a client without a valid token is turned away" {
  with_server(() => {
    request = sample("party", 1).announcement()
    reply = write_bytes("stranger", each("", "AUTH guess\n") + request, 1s)
    expect reply.bytes() == "ERR denied\n" and reply.is_closed()
  })
}

test "a bad line closes the connection, and the lines after it aren't run" {
  with_server(() => {
    sign_in("ann")
    bad_line = each(
      "HELLO\n",
      "PIECE quest party 1 0 65537\n",
      "{"x".repeat(40_000)}\n",
      "{"x".repeat(100_000)}\n",
    )
    reply = write_bytes("ann", bad_line + sample("party", 1).announcement(), 1s)
    expect reply.bytes() == "ERR bad\n" and reply.is_closed()
  })
}

test "PUBLISH refuses a malformed revision, and a name that's listed twice in either form" {
  words = each(
    "bag=",
    "=1",
    "bag=-1",
    "bag=+1",
    "bag=1=1",
    "bag=9223372036854775808",
    "bag bag=1",
    "bag=1 bag",
    "bag=1 bag=1",
  )
  with_first_save(() => { expect send("ann", "PUBLISH quest {words}\n") == "ERR bad\n" })
}

test "PUBLISH refuses any colon but those before one to four hashes of a given revision" {
  hash = sample("bag", 2).hash()
  word = each(
    "bag:{hash}",
    "bag=:{hash}",
    "bag=2:",
    "bag=2:{hash}:",
    "bag=2::{hash}",
    "bag=2:{hash[1..]}",
    "bag=2:{hash}00",
    "bag=2:g{hash[1..]}",
    "bag=2{":{hash}".repeat(5)}",
    "bag=2 :{hash}",
    "@1:{hash} bag=2",
  )
  with_first_save(() => { expect send("ann", "PUBLISH quest {word}\n") == "ERR bad\n" })
}

test "a generation that's malformed or out of place is refused" {
  line = each(
    "HISTORY quest 1",
    "DOWNLOAD quest -1",
    "DOWNLOAD quest 1 2",
    "DOWNLOAD quest @1",
    "DOWNLOAD quest 9223372036854775808",
    "RESTORE quest 1",
    "RESTORE quest @1",
    "RESTORE quest 1 @1",
    "RESTORE quest 1 1",
    "RESTORE quest @1 @1",
    "RESTORE quest @1 1 1",
    "PUBLISH quest @0",
    "PUBLISH quest @ bag",
    "PUBLISH quest @-1 bag",
    "PUBLISH quest @9223372036854775808 bag",
    "PUBLISH quest bag @0",
    "PUBLISH quest @0 @0 bag",
  )
  with_first_save(() => { expect send("ann", "{line}\n") == "ERR bad\n" })
}

test "a DELETE without just a slot and its current generation is refused" {
  words = each("quest", "quest 1", "quest @", "quest @-1", "quest @1 1", ".quest @0")
  with_first_save(() => {
    expect send("ann", "DELETE {words}\n") == "ERR bad\n"
    sign_in("after")
    expect download("after") == as_downloaded(1, one_way_moment(1))
  })
}

test "the longest PUBLISH is answered" {
  names = List.filled_by(256, i => i.zero_pad(64))
  with_first_save(() => {
    words = names.map(name => "{name}=9223372036854775807")
    expect send("ann", "PUBLISH quest {words.join(" ")}\n")
      == "REREAD 256\n{names.map(name => "{name} missing\n").join("")}"
  })
}

test "the longest PUBLISH with hashes is accepted, and any of a file's four may be the right one" {
  set_time_limit(120s)
  slot = "s".repeat(64)
  files = List.filled_by(256, i => sample(i.zero_pad(64), Int.max_value(), size: 100))
  words = files.map(each => {
    wrong = List.filled_by(3, i => ":{i.zero_pad(64)}").join("")
    "{each.name}={each.header.revision}{wrong}:{each.hash()}"
  })

  with_server(() => {
    sign_in("ann")
    for each in files { expect send_to(slot, each.requests()) == "SEND 0\nWHOLE\n" }

    expect send("ann", "PUBLISH {slot} @{Int.max_value()} {words.join(" ")}\r\n") == "ERR moved\n"
    expect send("ann", "PUBLISH {slot} @0 {words.join(" ")}\n") == "PUBLISHED 1\n"
  })
}

test "a shutdown doesn't wait for an idle client" {
  with_server(() => {
    sign_in("ann")
    since = checkpoint()
    send_sigterm()
    expect since.exit_codes() == [0]
    expect checkpoint().at - since.at < 1000
  })
}

test "names that differ only in case are different files and slots" {
  with_server(() => {
    sign_in("ann")
    files = [sample("Bag", 2), sample("bag", 1)]
    expect save_by_name("ann", files.reversed()) == "PUBLISHED 1\n"
    expect download("ann") == as_downloaded(1, files)

    expect send("ann", "DOWNLOAD Quest\n") == "ERR no_save\n"
    expect send("ann", "DELETE Quest @0\n") == "OK\n"
    expect download("ann") == as_downloaded(1, files)
  })
}

test "leading zeros, capitals in a hash and CR LF are accepted, and a second AUTH isn't" {
  rope = sample("bag", 7).with_text("rope").hash()
  with_server(() => {
    sign_in("ann")
    expect send("ann", "FILE quest bag 007 4 {rope.upper_ascii()}\r\n") == "SEND 0\n"
    expect send("ann", "PIECE quest bag 7 0 4\nrope") == "WHOLE\n"
    expect send("ann", "PUBLISH quest @00 bag=07\n") == "PUBLISHED 1\n"
    expect send("ann", "DOWNLOAD quest 01\n") == "SAVE 1 1\nFILE bag 7 4 {rope}\nrope"

    reply = write_bytes("ann", "AUTH token-of-player-bob\n", 1s)
    expect reply.bytes() == "ERR bad\n" and reply.is_closed()
  })
}

test "a piece that stalls is dropped with its connection after a minute, and an idle one stays" {
  bag = sample("bag", 1).with_text("rope")
  with_server(() => {
    for connection in ["stalled", "idle"] { sign_in(connection) }
    expect send("stalled", bag.announcement()) == "SEND 0\n"

    waiting = write_bytes("stalled", "PIECE quest bag 1 0 4\nro", 55s)
    expect waiting.bytes().is_empty() and not waiting.is_closed()
    ended = write_bytes("stalled", "", 10s)
    expect ended.bytes().is_empty() and ended.is_closed()

    expect send("idle", bag.requests()) == "SEND 0\nWHOLE\n"
  })
}
