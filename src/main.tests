// These tests run the real main on a simulated network, disk and clock.
import random
import server/scenarios {
  checkpoint, close, connect_to, kill, power_loss, send_sigterm, set_disk_fault, start, wait,
  write_bytes,
}
import server/store
import ./samples { piece_request, sample }
import ./scenes/client {
  as_downloaded, download, expect_no_slot, is_forgotten, large_announcement, save_by_name,
  saves_listed, send, send_to, sign_in, upload,
}
import ./scenes/moments { holding, moment, one_way_moment }
import ./scenes/setups {
  during_cleanup, recover_from_cleanup, with_first_save, with_full_history_counted,
  with_long_cleanup,
}

with scenarios

const arguments: List<Text> = [
  "TOKENS=ann:token-of-player-ann,bob:token-of-player-bob,anna:token-of-player-anna",
  "--listen",
  "127.0.0.1:8090",
]

pub fn with_server(scenario: fn()) { scenarios.run(main, settings: arguments, scenario) }

// A scene can't read a table that's on disk, so this server has a second port for `stored_pieces`.
pub fn with_counting_server(scenario: fn()) {
  scenarios.run(() => {
    counting_main() catch _ { return 1 }
    0
  }, settings: arguments, scenario)
}

const counter_port = 7401

fn counting_main() {
  settings = read_settings()
  with saved_state.Store = saved_state_disk.open_in(database, settings.data) {
    tasks.cancel_when(
      () => if Env.get("LEFTOVERS") == "keep" {
        serve(settings, () => {})
      } else {
        serve(settings)
      },
      () => serve_counter(settings.address.host),
    )
  }
}

fn serve_counter(host: net.Host) {
  _ = listener.serve(
    host,
    counter_port,
    talk.options,
    _ => {},
    connection => {
      _ = connection.read_line(10)
      count = store.read_state(database.state(), state => state.pieces.size()) catch _ { return }
      connection.send("{count}")
    },
    talk.send_goodbye,
  )
}

// How many pieces the counting server has stored, in all slots.
pub fn stored_pieces() -> Text {
  connect_to("counter", counter_port)
  count = send("counter", "count\n")
  close("counter")
  count
}

// Starts the counting server without its background work, so that what a crash left stays there.
pub fn start_without_freeing() { start(["LEFTOVERS=keep"]) }

// Starts it in the usual way again.
pub fn start_and_free() { start(["LEFTOVERS=free"]) }

test "DISCARD forgets a revision that was sent by mistake, and keeps the published save" {
  with_server(() => {
    sign_in("ann")
    expect save_by_name("ann", moment(1)) == "PUBLISHED 1\n"
    expect save_by_name("ann", [moment(1)[0], moment(99)[1]]) == "REREAD 1\nbag behind party\n"

    expect send("ann", "DISCARD quest\nPUBLISH quest bag party\n") == "OK\nCURRENT 1\n"
    expect download("ann") == as_downloaded(1, moment(1))
  })
}

test "after a misread revision, DISCARD lets REREAD name the file that's really behind" {
  with_server(() => {
    sign_in("ann")
    expect send("ann", sample("party", 199).announcement()) == "SEND 0\n"
    files = [sample("bag", 99), sample("party", 100, "bag=100")]
    expect save_by_name("ann", files) == "REREAD 1\nparty unfinished\n"

    expect send("ann", "DISCARD quest\n") == "OK\n"
    expect save_by_name("ann", files) == "REREAD 1\nbag behind party\n"
    expect save_by_name("ann", [sample("bag", 100), files[1]]) == "PUBLISHED 1\n"
  })
}

test "players and slots don't share files" {
  with_server(() => {
    for player in ["ann", "bob"] { sign_in(player, player) }
    expect save_by_name("ann", moment(5)) == "PUBLISHED 1\n"
    expect send("ann", "DOWNLOAD other\n") == "ERR no_save\n"
    expect download("bob") == "ERR no_save\n"
    expect send("bob", "PUBLISH quest bag\n") == "REREAD 1\nbag missing\n"

    expect save_by_name("bob", moment(1)) == "PUBLISHED 1\n"
    expect download("ann") == as_downloaded(1, moment(5))

    expect save_by_name("bob", moment(2)) == "PUBLISHED 2\n"
    expect send("bob", "RESTORE quest @2 1\n") == "PUBLISHED 3\n"
    expect saves_listed("ann") == ["1 bag=5 party=5"]
    expect send("bob", "HISTORY other\n") == "HISTORY 0\n"
  })
}

// Random requests of every kind. Each player uses the same names and revisions, with other bytes.
fn random_requests(edit rng: random.Rng, player: Str) -> List<Text> {
  var requests = List<Text>()
  for _ in 0..30 {
    files = moment(1 + rng.below(3), size: 20 + player.size)
    game_file = files[rng.below(2)]
    announcement = game_file.announcement()
    piece = piece_request(game_file.piece(0)).utf8_lossy()
    steps: List<Text> = match rng.below(16) {
      0..=4 => [announcement, piece]
      5 => [announcement]
      6 => [piece]
      7..=8 => ["PUBLISH quest bag party\n"]
      9 => ["PUBLISH quest bag\n"]
      10 => ["DOWNLOAD quest\n"]
      11 => ["DOWNLOAD quest {rng.below(3)}\n"]
      12..=13 => ["RESTORE quest @{rng.below(3)} 1\n"]
      14 => ["DELETE quest @{rng.below(3)}\n"]
      else => ["DISCARD quest\n"]
    }

    slot = if rng.below(4) == 0 { " aquest" } else { " quest" }
    for step in steps { requests.push(step.replace(" quest", slot)) }
  }

  requests + ["DOWNLOAD quest\n", "DOWNLOAD aquest\n"]
}

// Runs the players' requests on a new server, in turns, and returns the replies that each got.
fn replies_to(scripts: [(Text, List<Text>)]) -> List<List<Text>> {
  var replies = scripts.map(_ => List<Text>())
  with_server(() => {
    for (player, _) in scripts { sign_in(player, player) }
    for turn in 0..(scripts.map(((_, requests)) => requests.size).max() else 0) {
      for i, (player, requests) in scripts {
        if requests.get(turn) is some(request) { replies[i].push(send(player, request)) }
      }
    }
  })

  replies
}

// Returns Ann's replies. One name begins the other, and "ann" with "aquest" spells the same as
// "anna" with "quest", in case keys are ever joined or matched by their start.
fn expect_same_replies_as_alone(ann: List<Text>, anna: List<Text>) -> List<Text> {
  together = replies_to([("ann", ann), ("anna", anna)])
  expect together == replies_to([("ann", ann)]) + replies_to([("anna", anna)])
  expect together.all(replies => not replies.has("") and not replies.has("ERR bad\n"))
  together[0]
}

test "no reply to one player depends on what another does" (seed: u32) {
  set_time_limit(120s)
  var rng = random.new(seed)
  _ = expect_same_replies_as_alone(
    random_requests(edit rng, "ann"),
    random_requests(edit rng, "anna"),
  )
}

test "a player reaches each limit at the same point, however much another keeps" {
  set_time_limit(120s)
  requests = List.filled_by(37, i => large_announcement("town-{i}", "heavy"))
    + List.filled_by(9, i => sample("party", i).announcement())
    + List.filled_by(2, i => piece_request(sample("party", i).piece(0)).utf8_lossy())
    + List.filled_by(31, i => large_announcement("town", "slot-{i}"))

  replies = expect_same_replies_as_alone(requests, requests)
  expect replies.filter(reply => reply.starts_with("ERR"))
    == ["ERR full\n", "ERR unannounced\n", "ERR too_many_slots\n"]
}

test "one player's DISCARD and cleanup leave another's unpublished readings alone" {
  with_server(() => {
    for player in ["ann", "anna"] { sign_in(player, player) }
    [bag, party] = moment(1, size: 70_000) else panic("a moment has two files")
    upload("anna", [bag])
    expect send("anna", concat([party.announcement(), piece_request(party.piece(0))]))
      == "SEND 0 1\nMORE 1\n"

    upload("ann", moment(1))
    expect send("ann", "DISCARD quest\n") == "OK\n"
    upload("ann", moment(1))
    expect save_by_name("ann", moment(2)) == "PUBLISHED 1\n"

    expect send("anna", piece_request(party.piece(1))) == "WHOLE\n"
    expect send("anna", "PUBLISH quest bag party\n") == "PUBLISHED 1\n"
    expect download("anna") == as_downloaded(1, [bag, party])
  })
}

test "a PUBLISH between the batches of a DISCARD makes a whole save, or leaves the last one" {
  var seen = List<Text>()
  for step in 0..8 {
    with_long_cleanup(() => {
      replies = during_cleanup("DISCARD quest\n", 100ms * step, "PUBLISH quest bag party\n")
      expect replies[0] == "OK\n"
      seen.push_unique(replies[1])

      at = if replies[1] == "PUBLISHED 2\n" { 2 } else { 1 }
      expect download("uploader") == as_downloaded(at, moment(at))
      for each in moment(2) { expect is_forgotten("uploader", each) == (at == 1) }
    })
  }

  expect seen == ["PUBLISHED 2\n", "REREAD 1\nbag behind party\n", "CURRENT 1\n"]
}

test "a piece that arrives during a DISCARD leaves nothing behind to join a later reading" {
  var seen = List<Text>()
  for step in 0..8 {
    with_long_cleanup(() => {
      town = sample("town", 1, size: 65_537)
      expect send("uploader", town.announcement()) == "SEND 0 1\n"
      var stray = town.piece(1)
      stray.bytes = [0]
      replies = during_cleanup("DISCARD quest\n", 100ms * step, piece_request(stray))
      expect replies[0] == "OK\n"
      seen.push_unique(replies[1])

      expect send("uploader", town.requests()) == "SEND 0 1\nMORE 1\nWHOLE\n"
      expect send("uploader", "PUBLISH quest bag party town\n") == "PUBLISHED 2\n"
      expect download("uploader") == as_downloaded(2, moment(1) + [town])
    })
  }

  expect seen == ["MORE 1\n", "ERR unannounced\n"]
}

test "a file that one save's cleanup has listed is kept if the next save takes it in time" {
  var seen = List<Text>()
  for step in 1..10 {
    with_long_cleanup(() => {
      town = sample("town", 1)
      upload("uploader", [town])
      replies =
        during_cleanup("PUBLISH quest bag party\n", 100ms * step, "PUBLISH quest bag party town\n")
      expect replies[0] == "PUBLISHED 2\n"
      seen.push_unique(replies[1])

      is_taken = replies[1] == "PUBLISHED 3\n"
      expected = if is_taken {
        as_downloaded(3, moment(2) + [town])
      } else {
        as_downloaded(2, moment(2))
      }

      expect download("uploader") == expected
    })
  }

  expect seen == ["PUBLISHED 3\n", "REREAD 1\ntown missing\n"]
}

test "when a DISCARD, an upload and a download run at once, the save is always one moment" {
  with_long_cleanup(() => {
    sign_in("downloader")
    requests = moment(3).map(each => each.requests()).join([]) + "PUBLISH quest bag party\n".bytes
    replies = simulate(only: [], () => tasks.map_index(3, i => match i {
      0 => send("cleaner", "DISCARD quest\n")
      1 => send("uploader", requests)
      else => download("downloader")
    }))

    expect replies[0] == "OK\n" and not replies[1].contains("ERR down")
    saves =
      [(1, 1), (2, 2), (2, 3)].map(((generation, at)) => as_downloaded(generation, moment(at)))
    found = download("downloader")
    expect saves.has(found) and (found != saves[0]) == replies[1].ends_with("PUBLISHED 2\n")
    expect replies[2] == saves[0] or replies[2] == found

    _ = save_by_name("uploader", moment(3))
    expect download("downloader") == as_downloaded(if found == saves[1] { 3 } else { 2 }, moment(3))
  })
}

test "whatever fails in a DISCARD, the save stays, and each other file is either intact or gone" {
  with_long_cleanup(() => {
    reply = simulate(() => send("cleaner", "DISCARD quest\n"))
    forgotten = recover_from_cleanup()
    if reply == "OK\n" { expect forgotten == [true, true] }
  })
}

test "after a power failure between the batches of a DISCARD, the player can go on or discard again" {
  discards_again = each(false, true)
  var seen = List<List<Bool>>()
  for step in 0..8 {
    with_long_cleanup(() => {
      set_disk_fault(:slow(200ms))
      _ = write_bytes("cleaner", "DISCARD quest\n", 50ms + 100ms * step)
      power_loss()
      set_disk_fault(:ok)
      start([])
      if discards_again {
        sign_in("again")
        expect send("again", "DISCARD quest\n") == "OK\n"
      }

      seen.push_unique(recover_from_cleanup())
    })
  }

  stages: List<List<Bool>> = [[false, false], [true, false], [true, true]]
  expect seen == if discards_again { stages[2..] } else { stages[..] }
}

test "PUBLISH and RESTORE free what they drop, and store no file twice" {
  with_full_history_counted(() => {
    expect send("ann", "PUBLISH quest bag party\n") == "PUBLISHED 11\n"
    expect stored_pieces() == "20"

    // Save 2 is pushed out, and the new one shares the files of save 5.
    upload("ann", moment(12))
    expect send("ann", "RESTORE quest @11 5\n") == "PUBLISHED 12\n"
    expect stored_pieces() == "18"
  })
}

test "a RESTORE of the published save frees what it drops before it replies" {
  with_full_history_counted(() => {
    expect send("ann", "RESTORE quest @10 10\n") == "CURRENT 10\n"
    expect stored_pieces() == "20"
  })
}

test "DELETE frees all of a slot's pieces before it replies" {
  with_full_history_counted(() => {
    expect send("ann", "DELETE quest @10\n") == "OK\n"
    expect stored_pieces() == "0"
  })
}

test "whatever fails in a PUBLISH or a RESTORE, the next DISCARD frees what's left over" {
  set_time_limit(120s)
  request = each("PUBLISH quest bag party\n", "RESTORE quest @10 1\n")
  with_full_history_counted(() => {
    _ = simulate(() => send("ann", request))

    sign_in("after")
    expect send("after", "DISCARD quest\n") == "OK\n"
    expect stored_pieces() == "20"
  })
}

// Sends Ann's request, and cuts the power after this long. The server then starts again, without
// freeing anything.
fn crash_during(request: Str, time: Duration) {
  set_disk_fault(:slow(200ms))
  _ = write_bytes("ann", request, time)
  power_loss()
  close("ann")
  set_disk_fault(:ok)
  start_without_freeing()
}

fn restart() {
  kill()
  start_and_free()
}

test "what a crash leaves of a deleted slot is freed by the next DELETE, DISCARD or new save" {
  set_time_limit(120s)
  new_game = moment(1).map(each => each.requests().utf8_lossy()).join("")
  (request, expected, pieces_left) = each(
    ("DELETE quest @10\n", "ERR moved\n", "0"),
    ("DELETE quest @0\n", "OK\n", "0"),
    ("DISCARD quest\n", "OK\n", "0"),
    ("{new_game}PUBLISH quest @0 bag party\n", "{"SEND 0\nWHOLE\n".repeat(2)}PUBLISHED 11\n", "2"),
  )

  var seen = List<Text>()
  for step in 0..8 {
    with_full_history_counted(() => {
      // This ends a batch, which then has only the bags.
      expect send("ann", large_announcement("mill")).starts_with("SEND")
      crash_during("DELETE quest @10\n", 50ms + 100ms * step)

      sign_in("after")
      if saves_listed("after").is_empty() {
        seen.push_unique(stored_pieces())
        expect send("after", request) == expected
        expect stored_pieces() == pieces_left
      }
    })
  }

  expect seen == ["22", "11", "0"]
}

test "what a crash leaves of a deleted slot is freed after the start, with no request" {
  with_full_history_counted(() => {
    town = sample("town", 2, size: 70_000)
    for each in moment(1) { _ = send_to("other", each.requests()) }
    expect send("ann", "PUBLISH other bag party\n") == "PUBLISHED 1\n"
    expect send_to("other", concat([town.announcement(), piece_request(town.piece(0))]))
      == "SEND 0 1\nMORE 1\n"

    crash_during("DELETE quest @10\n", 250ms)
    expect stored_pieces() == "25"

    restart()
    wait(55s)
    expect stored_pieces() == "3"

    sign_in("ann")
    expect_no_slot("ann")
    expect send("ann", "DOWNLOAD other\n") == as_downloaded(1, moment(1))
    expect send_to("other", town.announcement()) == "SEND 1\n"
  })
}

test "whatever fails in a request that drops files, after the next start just the rest are stored" {
  set_time_limit(120s)
  (request, pieces_left) = each(
    ("PUBLISH quest @10 bag party\n", "20"),
    ("RESTORE quest @10 1\n", "20"),
    ("RESTORE quest @10 10\n", "20"),
    ("DELETE quest @10\n", "0"),
  )

  with_full_history_counted(() => {
    _ = simulate(() => send("ann", request))
    restart()
    wait(55s)
    stored = stored_pieces()

    sign_in("after")
    has_happened = send("after", "PUBLISH quest @10 bag party\n") != "PUBLISHED 11\n"
    expect stored == if has_happened { pieces_left } else { "22" }
  })
}

// A crash has left the trash of two deleted slots, and the server has just begun to free it, on a
// slow disk. Each large file ends a batch, so that takes over twenty.
fn with_long_sweep(scenario: fn()) {
  with_full_history_counted(() => {
    for each in moment(1) { _ = send_to("other", each.requests()) }
    for i in 0..20 {
      expect send("ann", large_announcement("mill-{i}")).starts_with("SEND")
    }

    for request in ["DELETE quest @10\n", "DELETE other @0\n"] {
      crash_during(request, 250ms)
      sign_in("ann")
    }

    expect stored_pieces() == "24"
    restart()
    set_disk_fault(:slow(200ms))
    scenario()
  })
}

test "a new game is saved while a crash's leftovers are freed, and is kept" {
  with_long_sweep(() => {
    sign_in("new")
    files = holding(11, "again")
    for each in files { expect send("new", each.announcement()) == "SEND 0\n" }
    for each in files {
      expect send("new", piece_request(each.piece(0))) == "WHOLE\n"
    }

    expect stored_pieces() == "13"  // The deleted parties are still there.
    wait(50s)
    expect stored_pieces() == "2"
    expect send("new", "PUBLISH quest @0 bag party\n") == "PUBLISHED 11\n"
    expect download("new") == as_downloaded(11, files)
  })
}

test "a crash's leftovers are still freed if the disk fails for a while, or the server is stopped" {
  with_long_sweep(() => {
    wait(1s)
    if each(false, true) {
      set_disk_fault(:full)
      wait(20s)
      expect stored_pieces() == "11"
      set_disk_fault(:ok)
    } else {
      since = checkpoint()
      send_sigterm()
      expect since.exit_codes() == [0] and checkpoint().at - since.at < 1000
      start([])
    }

    wait(30s)
    expect stored_pieces() == "0"
  })
}

test "a client without a valid token is turned away" {
  with_server(() => {
    request = sample("party", 1).announcement()
    reply = write_bytes("stranger", each("", "AUTH guess\n") + request, 1s)
    expect reply.bytes() == "ERR denied\n" and reply.is_closed()
  })
}

test "a bad line closes the connection, and the lines after it aren't run" {
  with_server(() => {
    sign_in("ann")
    bad_line = each(
      "HELLO\n",
      "PIECE quest party 1 0 65537\n",
      "{"x".repeat(40_000)}\n",
      "{"x".repeat(100_000)}\n",
    )
    reply = write_bytes("ann", bad_line + sample("party", 1).announcement(), 1s)
    expect reply.bytes() == "ERR bad\n" and reply.is_closed()
  })
}

test "PUBLISH refuses a malformed revision, and a name that's listed twice in either form" {
  words = each(
    "bag=",
    "=1",
    "bag=-1",
    "bag=+1",
    "bag=1=1",
    "bag=9223372036854775808",
    "bag bag=1",
    "bag=1 bag",
    "bag=1 bag=1",
  )
  with_first_save(() => { expect send("ann", "PUBLISH quest {words}\n") == "ERR bad\n" })
}

test "PUBLISH refuses any colon but those before one to four hashes of a given revision" {
  hash = sample("bag", 2).hash()
  word = each(
    "bag:{hash}",
    "bag=:{hash}",
    "bag=2:",
    "bag=2:{hash}:",
    "bag=2::{hash}",
    "bag=2:{hash[1..]}",
    "bag=2:{hash}00",
    "bag=2:g{hash[1..]}",
    "bag=2{":{hash}".repeat(5)}",
    "bag=2 :{hash}",
    "@1:{hash} bag=2",
  )
  with_first_save(() => { expect send("ann", "PUBLISH quest {word}\n") == "ERR bad\n" })
}

test "a generation that's malformed or out of place is refused" {
  line = each(
    "HISTORY quest 1",
    "DOWNLOAD quest -1",
    "DOWNLOAD quest 1 2",
    "DOWNLOAD quest @1",
    "DOWNLOAD quest 9223372036854775808",
    "RESTORE quest 1",
    "RESTORE quest @1",
    "RESTORE quest 1 @1",
    "RESTORE quest 1 1",
    "RESTORE quest @1 @1",
    "RESTORE quest @1 1 1",
    "PUBLISH quest @0",
    "PUBLISH quest @ bag",
    "PUBLISH quest @-1 bag",
    "PUBLISH quest @9223372036854775808 bag",
    "PUBLISH quest bag @0",
    "PUBLISH quest @0 @0 bag",
  )
  with_first_save(() => { expect send("ann", "{line}\n") == "ERR bad\n" })
}

test "a DELETE without just a slot and its current generation is refused" {
  words = each("quest", "quest 1", "quest @", "quest @-1", "quest @1 1", ".quest @0")
  with_first_save(() => {
    expect send("ann", "DELETE {words}\n") == "ERR bad\n"
    sign_in("after")
    expect download("after") == as_downloaded(1, one_way_moment(1))
  })
}

test "the longest PUBLISH is answered" {
  names = List.filled_by(256, i => i.zero_pad(64))
  with_first_save(() => {
    words = names.map(name => "{name}=9223372036854775807")
    expect send("ann", "PUBLISH quest {words.join(" ")}\n")
      == "REREAD 256\n{names.map(name => "{name} missing\n").join("")}"
  })
}

test "the longest PUBLISH with hashes is accepted, and any of a file's four may be the right one" {
  set_time_limit(120s)
  slot = "s".repeat(64)
  files = List.filled_by(256, i => sample(i.zero_pad(64), Int.max_value(), size: 100))
  words = files.map(each => {
    wrong = List.filled_by(3, i => ":{i.zero_pad(64)}").join("")
    "{each.name}={each.header.revision}{wrong}:{each.hash()}"
  })

  with_server(() => {
    sign_in("ann")
    for each in files { expect send_to(slot, each.requests()) == "SEND 0\nWHOLE\n" }

    expect send("ann", "PUBLISH {slot} @{Int.max_value()} {words.join(" ")}\r\n") == "ERR moved\n"
    expect send("ann", "PUBLISH {slot} @0 {words.join(" ")}\n") == "PUBLISHED 1\n"
  })
}

test "a shutdown doesn't wait for an idle client" {
  with_server(() => {
    sign_in("ann")
    since = checkpoint()
    send_sigterm()
    expect since.exit_codes() == [0]
    expect checkpoint().at - since.at < 1000
  })
}
