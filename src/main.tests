// These tests run the real main on a simulated network, disk and clock.
import random
import server/scenarios { checkpoint, close, connect_to, send_sigterm, start, write_bytes }
import server/store
import ./samples { piece_request, sample }
import ./scenes/client {
  as_downloaded, download, large_announcement, save_by_name, saves_listed, send, send_to, sign_in,
  upload,
}
import ./scenes/moments { moment, one_way_moment }
import ./scenes/setups { with_first_save }

with scenarios

const arguments: List<Text> = [
  "TOKENS=ann:token-of-player-ann,bob:token-of-player-bob,anna:token-of-player-anna",
  "--listen",
  "127.0.0.1:8090",
]

pub fn with_server(scenario: fn()) { scenarios.run(main, settings: arguments, scenario) }

// A scene can't read a table that's on disk, so this server has a second port for `stored_pieces`.
pub fn with_counting_server(scenario: fn()) {
  scenarios.run(() => {
    counting_main() catch _ { return 1 }
    0
  }, settings: arguments, scenario)
}

const counter_port = 7401

fn counting_main() {
  settings = read_settings()
  with saved_state.Store = saved_state_disk.open_in(database, settings.data) {
    tasks.cancel_when(
      () => if Env.get("LEFTOVERS") == "keep" {
        serve(settings, () => {})
      } else {
        serve(settings)
      },
      () => serve_counter(settings.address.host),
    )
  }
}

fn serve_counter(host: net.Host) {
  _ = listener.serve(
    host,
    counter_port,
    talk.options,
    _ => {},
    connection => {
      _ = connection.read_line(10)
      count = store.read_state(database.state(), state => state.pieces.size()) catch _ { return }
      connection.send("{count}")
    },
    talk.send_goodbye,
  )
}

// How many pieces the counting server has stored, in all slots.
pub fn stored_pieces() -> Text {
  connect_to("counter", counter_port)
  count = send("counter", "count\n")
  close("counter")
  count
}

// Starts the counting server without its background work, so that what a crash left stays there.
pub fn start_without_freeing() { start(["LEFTOVERS=keep"]) }

// Starts it in the usual way again.
pub fn start_and_free() { start(["LEFTOVERS=free"]) }

test "players and slots don't share files" {
  with_server(() => {
    for player in ["ann", "bob"] { sign_in(player, player) }
    expect save_by_name("ann", moment(5)) == "PUBLISHED 1\n"
    expect send("ann", "DOWNLOAD other\n") == "ERR no_save\n"
    expect download("bob") == "ERR no_save\n"
    expect send("bob", "PUBLISH quest bag\n") == "REREAD 1\nbag missing\n"

    expect save_by_name("bob", moment(1)) == "PUBLISHED 1\n"
    expect download("ann") == as_downloaded(1, moment(5))

    expect save_by_name("bob", moment(2)) == "PUBLISHED 2\n"
    expect send("bob", "RESTORE quest @2 1\n") == "PUBLISHED 3\n"
    expect saves_listed("ann") == ["1 bag=5 party=5"]
    expect send("bob", "HISTORY other\n") == "HISTORY 0\n"
  })
}

// Random requests of every kind. Each player uses the same names and revisions, with other bytes.
fn random_requests(edit rng: random.Rng, player: Str) -> List<Text> {
  var requests = List<Text>()
  for _ in 0..30 {
    files = moment(1 + rng.below(3), size: 20 + player.size)
    game_file = files[rng.below(2)]
    announcement = game_file.announcement()
    piece = piece_request(game_file.piece(0)).utf8_lossy()
    steps: List<Text> = match rng.below(16) {
      0..=4 => [announcement, piece]
      5 => [announcement]
      6 => [piece]
      7..=8 => ["PUBLISH quest bag party\n"]
      9 => ["PUBLISH quest bag\n"]
      10 => ["DOWNLOAD quest\n"]
      11 => ["DOWNLOAD quest {rng.below(3)}\n"]
      12..=13 => ["RESTORE quest @{rng.below(3)} 1\n"]
      14 => ["DELETE quest @{rng.below(3)}\n"]
      else => ["DISCARD quest\n"]
    }

    slot = if rng.below(4) == 0 { " aquest" } else { " quest" }
    for step in steps { requests.push(step.replace(" quest", slot)) }
  }

  requests + ["DOWNLOAD quest\n", "DOWNLOAD aquest\n"]
}

// Runs the players' requests on a new server, in turns, and returns the replies that each got.
fn replies_to(scripts: [(Text, List<Text>)]) -> List<List<Text>> {
  var replies = scripts.map(_ => List<Text>())
  with_server(() => {
    for (player, _) in scripts { sign_in(player, player) }
    for turn in 0..(scripts.map(((_, requests)) => requests.size).max() else 0) {
      for i, (player, requests) in scripts {
        if requests.get(turn) is some(request) { replies[i].push(send(player, request)) }
      }
    }
  })

  replies
}

// Returns Ann's replies. One name begins the other, and "ann" with "aquest" spells the same as
// "anna" with "quest", in case keys are ever joined or matched by their start.
fn expect_same_replies_as_alone(ann: List<Text>, anna: List<Text>) -> List<Text> {
  together = replies_to([("ann", ann), ("anna", anna)])
  expect together == replies_to([("ann", ann)]) + replies_to([("anna", anna)])
  expect together.all(replies => not replies.has("") and not replies.has("ERR bad\n"))
  together[0]
}

test "no reply to one player depends on what another does" (seed: u32) {
  set_time_limit(120s)
  var rng = random.new(seed)
  _ = expect_same_replies_as_alone(
    random_requests(edit rng, "ann"),
    random_requests(edit rng, "anna"),
  )
}

test "a player reaches each limit at the same point, however much another keeps" {
  set_time_limit(120s)
  requests = List.filled_by(37, i => large_announcement("town-{i}", "heavy"))
    + List.filled_by(9, i => sample("party", i).announcement())
    + List.filled_by(2, i => piece_request(sample("party", i).piece(0)).utf8_lossy())
    + List.filled_by(31, i => large_announcement("town", "slot-{i}"))

  replies = expect_same_replies_as_alone(requests, requests)
  expect replies.filter(reply => reply.starts_with("ERR"))
    == ["ERR full\n", "ERR unannounced\n", "ERR too_many_slots\n"]
}

test "one player's DISCARD and cleanup leave another's unpublished readings alone" {
  with_server(() => {
    for player in ["ann", "anna"] { sign_in(player, player) }
    [bag, party] = moment(1, size: 70_000) else panic("a moment has two files")
    upload("anna", [bag])
    expect send("anna", concat([party.announcement(), piece_request(party.piece(0))]))
      == "SEND 0 1\nMORE 1\n"

    upload("ann", moment(1))
    expect send("ann", "DISCARD quest\n") == "OK\n"
    upload("ann", moment(1))
    expect save_by_name("ann", moment(2)) == "PUBLISHED 1\n"

    expect send("anna", piece_request(party.piece(1))) == "WHOLE\n"
    expect send("anna", "PUBLISH quest bag party\n") == "PUBLISHED 1\n"
    expect download("anna") == as_downloaded(1, [bag, party])
  })
}

test "a client without a valid token is turned away" {
  with_server(() => {
    request = sample("party", 1).announcement()
    reply = write_bytes("stranger", each("", "AUTH guess\n") + request, 1s)
    expect reply.bytes() == "ERR denied\n" and reply.is_closed()
  })
}

test "a bad line closes the connection, and the lines after it aren't run" {
  with_server(() => {
    sign_in("ann")
    bad_line = each(
      "HELLO\n",
      "PIECE quest party 1 0 65537\n",
      "{"x".repeat(40_000)}\n",
      "{"x".repeat(100_000)}\n",
    )
    reply = write_bytes("ann", bad_line + sample("party", 1).announcement(), 1s)
    expect reply.bytes() == "ERR bad\n" and reply.is_closed()
  })
}

test "PUBLISH refuses a malformed revision, and a name that's listed twice in either form" {
  words = each(
    "bag=",
    "=1",
    "bag=-1",
    "bag=+1",
    "bag=1=1",
    "bag=9223372036854775808",
    "bag bag=1",
    "bag=1 bag",
    "bag=1 bag=1",
  )
  with_first_save(() => { expect send("ann", "PUBLISH quest {words}\n") == "ERR bad\n" })
}

test "PUBLISH refuses any colon but those before one to four hashes of a given revision" {
  hash = sample("bag", 2).hash()
  word = each(
    "bag:{hash}",
    "bag=:{hash}",
    "bag=2:",
    "bag=2:{hash}:",
    "bag=2::{hash}",
    "bag=2:{hash[1..]}",
    "bag=2:{hash}00",
    "bag=2:g{hash[1..]}",
    "bag=2{":{hash}".repeat(5)}",
    "bag=2 :{hash}",
    "@1:{hash} bag=2",
  )
  with_first_save(() => { expect send("ann", "PUBLISH quest {word}\n") == "ERR bad\n" })
}

test "a generation that's malformed or out of place is refused" {
  line = each(
    "HISTORY quest 1",
    "DOWNLOAD quest -1",
    "DOWNLOAD quest 1 2",
    "DOWNLOAD quest @1",
    "DOWNLOAD quest 9223372036854775808",
    "RESTORE quest 1",
    "RESTORE quest @1",
    "RESTORE quest 1 @1",
    "RESTORE quest 1 1",
    "RESTORE quest @1 @1",
    "RESTORE quest @1 1 1",
    "PUBLISH quest @0",
    "PUBLISH quest @ bag",
    "PUBLISH quest @-1 bag",
    "PUBLISH quest @9223372036854775808 bag",
    "PUBLISH quest bag @0",
    "PUBLISH quest @0 @0 bag",
  )
  with_first_save(() => { expect send("ann", "{line}\n") == "ERR bad\n" })
}

test "a DELETE without just a slot and its current generation is refused" {
  words = each("quest", "quest 1", "quest @", "quest @-1", "quest @1 1", ".quest @0")
  with_first_save(() => {
    expect send("ann", "DELETE {words}\n") == "ERR bad\n"
    sign_in("after")
    expect download("after") == as_downloaded(1, one_way_moment(1))
  })
}

test "the longest PUBLISH is answered" {
  names = List.filled_by(256, i => i.zero_pad(64))
  with_first_save(() => {
    words = names.map(name => "{name}=9223372036854775807")
    expect send("ann", "PUBLISH quest {words.join(" ")}\n")
      == "REREAD 256\n{names.map(name => "{name} missing\n").join("")}"
  })
}

test "the longest PUBLISH with hashes is accepted, and any of a file's four may be the right one" {
  set_time_limit(120s)
  slot = "s".repeat(64)
  files = List.filled_by(256, i => sample(i.zero_pad(64), Int.max_value(), size: 100))
  words = files.map(each => {
    wrong = List.filled_by(3, i => ":{i.zero_pad(64)}").join("")
    "{each.name}={each.header.revision}{wrong}:{each.hash()}"
  })

  with_server(() => {
    sign_in("ann")
    for each in files { expect send_to(slot, each.requests()) == "SEND 0\nWHOLE\n" }

    expect send("ann", "PUBLISH {slot} @{Int.max_value()} {words.join(" ")}\r\n") == "ERR moved\n"
    expect send("ann", "PUBLISH {slot} @0 {words.join(" ")}\n") == "PUBLISHED 1\n"
  })
}

test "a shutdown doesn't wait for an idle client" {
  with_server(() => {
    sign_in("ann")
    since = checkpoint()
    send_sigterm()
    expect since.exit_codes() == [0]
    expect checkpoint().at - since.at < 1000
  })
}
