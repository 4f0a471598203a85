// One player's requests never reach another's slots, or change another's replies.
import random
import server/scenarios
import ../main { with_server }
import ../samples { piece_request, sample }
import ./client {
  as_downloaded, download, large_announcement, save_by_name, saves_listed, send, sign_in, upload,
}
import ./moments { moment }

with scenarios

// Random requests of every kind. Each player uses the same names and revisions, with other bytes.
fn random_requests(edit rng: random.Rng, player: Str) -> List<Text> {
  var requests = List<Text>()
  for _ in 0..30 {
    files = moment(1 + rng.below(3), size: 20 + player.size)
    game_file = files[rng.below(2)]
    announcement = game_file.announcement()
    piece = piece_request(game_file.piece(0)).utf8_lossy()
    steps: List<Text> = match rng.below(16) {
      0..=4 => [announcement, piece]
      5 => [announcement]
      6 => [piece]
      7..=8 => ["PUBLISH quest bag party\n"]
      9 => ["PUBLISH quest bag\n"]
      10 => ["DOWNLOAD quest\n"]
      11 => ["DOWNLOAD quest {rng.below(3)}\n"]
      12..=13 => ["RESTORE quest @{rng.below(3)} 1\n"]
      14 => ["DELETE quest @{rng.below(3)}\n"]
      else => ["DISCARD quest\n"]
    }

    slot = if rng.below(4) == 0 { " aquest" } else { " quest" }
    for step in steps { requests.push(step.replace(" quest", slot)) }
  }

  requests + ["DOWNLOAD quest\n", "DOWNLOAD aquest\n"]
}

// Runs the players' requests on a new server, in turns, and returns the replies that each got.
fn replies_to(scripts: [(Text, List<Text>)]) -> List<List<Text>> {
  var replies = scripts.map(_ => List<Text>())
  with_server(() => {
    for (player, _) in scripts { sign_in(player, player) }
    for turn in 0..(scripts.map(((_, requests)) => requests.size).max() else 0) {
      for i, (player, requests) in scripts {
        if requests.get(turn) is some(request) { replies[i].push(send(player, request)) }
      }
    }
  })

  replies
}

// Returns Ann's replies. One name begins the other, and "ann" with "aquest" spells the same as
// "anna" with "quest", in case keys are ever joined or matched by their start.
fn expect_same_replies_as_alone(ann: List<Text>, anna: List<Text>) -> List<Text> {
  together = replies_to([("ann", ann), ("anna", anna)])
  expect together == replies_to([("ann", ann)]) + replies_to([("anna", anna)])
  expect together.all(replies => not replies.has("") and not replies.has("ERR bad\n"))
  together[0]
}

test "players and slots don't share files" {
  with_server(() => {
    for player in ["ann", "bob"] { sign_in(player, player) }
    expect save_by_name("ann", moment(5)) == "PUBLISHED 1\n"
    expect send("ann", "DOWNLOAD other\n") == "ERR no_save\n"
    expect download("bob") == "ERR no_save\n"
    expect send("bob", "PUBLISH quest bag\n") == "REREAD 1\nbag missing\n"

    expect save_by_name("bob", moment(1)) == "PUBLISHED 1\n"
    expect download("ann") == as_downloaded(1, moment(5))

    expect save_by_name("bob", moment(2)) == "PUBLISHED 2\n"
    expect send("bob", "RESTORE quest @2 1\n") == "PUBLISHED 3\n"
    expect saves_listed("ann") == ["1 bag=5 party=5"]
    expect send("bob", "HISTORY other\n") == "HISTORY 0\n"
  })
}

test "no reply to one player depends on what another does" (seed: u32) {
  set_time_limit(120s)
  var rng = random.new(seed)
  _ = expect_same_replies_as_alone(
    random_requests(edit rng, "ann"),
    random_requests(edit rng, "anna"),
  )
}

test "a player reaches each limit at the same point, however much another keeps" {
  set_time_limit(120s)
  requests = List.filled_by(37, i => large_announcement("town-{i}", "heavy"))
    + List.filled_by(9, i => sample("party", i).announcement())
    + List.filled_by(2, i => piece_request(sample("party", i).piece(0)).utf8_lossy())
    + List.filled_by(31, i => large_announcement("town", "slot-{i}"))

  replies = expect_same_replies_as_alone(requests, requests)
  expect replies.filter(reply => reply.starts_with("ERR"))
    == ["ERR full\n", "ERR unannounced\n", "ERR too_many_slots\n"]
}

test "one player's DISCARD and cleanup leave another's unpublished readings alone" {
  with_server(() => {
    for player in ["ann", "anna"] { sign_in(player, player) }
    [bag, party] = moment(1, size: 70_000) else panic("a moment has two files")
    upload("anna", [bag])
    expect send("anna", concat([party.announcement(), piece_request(party.piece(0))]))
      == "SEND 0 1\nMORE 1\n"

    upload("ann", moment(1))
    expect send("ann", "DISCARD quest\n") == "OK\n"
    upload("ann", moment(1))
    expect save_by_name("ann", moment(2)) == "PUBLISHED 1\n"

    expect send("anna", piece_request(party.piece(1))) == "WHOLE\n"
    expect send("anna", "PUBLISH quest bag party\n") == "PUBLISHED 1\n"
    expect download("anna") == as_downloaded(1, [bag, party])
  })
}
