// PUBLISH's replies, the revisions that it's given, and its races and crashes.
import tasks
import server/scenarios { power_loss, start, write_bytes_until }
import ../main { with_server }
import ../samples { piece_request, sample }
import ./client { as_downloaded, download, save_by_name, save_by_revision, send, sign_in, upload }
import ./moments { moment, one_way_moment }
import ./setups { with_first_save }

with scenarios

test "the reply to PUBLISH names each file to read again, and says why" {
  with_server(() => {
    sign_in("ann")
    upload("ann", [sample("party", 2, "bag=2"), sample("bag", 1), sample("map", 1, "cave=1")])
    _ = send("ann", sample("inn", 1).announcement() + sample("mill", 1).announcement())
    expect send("ann", piece_request(sample("mill", 2).piece(0))) == "TORN\n"

    expect send("ann", "PUBLISH quest party bag map inn mill port\n").lines() == [
      "REREAD 5",
      "bag behind party",
      "inn unfinished",
      "map expects-unlisted cave",
      "mill torn",
      "port missing",
    ]
  })
}

test "when the search gives up, the reply says so and still names files to read again" {
  with_server(() => {
    sign_in("ann")

    // The inns can be combined in a billion ways, and no combination of the towns works.
    var requests = List<u8>(), names = ""
    for i in 0..33 {
      name = if i < 30 { "inn-{i}" } else { "town-{i % 3}" }
      names.add(" {name}")
      for revision in 0..2 {
        expects = if i < 30 { "" } else { "town-{(i + 1) % 3}={1 - revision}" }
        requests.extend(sample(name, revision, expects).requests())
      }
    }

    // So many writes take long enough that `send` would stop at a pause between the replies.
    replies = "SEND 0\nWHOLE\n".repeat(66)
    expect write_bytes_until("ann", requests, 10s, reply => reply.bytes().size >= replies.size)
        .bytes()
      == replies
    expect send("ann", "PUBLISH quest{names}\n").lines() == [
      "REREAD 3 search-gave-up",
      "town-0 behind town-1",
      "town-1 behind town-2",
      "town-2 behind town-0",
    ]
  })
}

test "publishing frees the files that the save leaves out" {
  with_server(() => {
    sign_in("ann")
    upload("ann", [sample("cave", 1)])
    expect save_by_name("ann", moment(1)) == "PUBLISHED 1\n"
    expect send("ann", sample("cave", 1).announcement()) == "SEND 0\n"
  })
}

test "a misread revision that arrived whole isn't published once the true one is given" {
  with_first_save(() => {
    upload("ann", [sample("party", 92, "bag=2")])
    expect send("ann", "PUBLISH quest bag=1 party=92\n") == "REREAD 1\nbag behind party\n"

    upload("ann", one_way_moment(2))
    expect send("ann", "PUBLISH quest bag=2 party=2\n") == "PUBLISHED 2\n"
    expect send("ann", "PUBLISH quest bag=2 party=2\n") == "CURRENT 2\n"
    expect download("ann") == as_downloaded(2, one_way_moment(2))

    upload("ann", one_way_moment(3))
    expect send("ann", "PUBLISH quest bag=3 party=3\n") == "PUBLISHED 3\n"
  })
}

test "a misread revision that was left unfinished doesn't hide the file that's behind" {
  with_first_save(() => {
    expect send("ann", sample("party", 92, "bag=2").announcement()) == "SEND 0\n"
    upload("ann", [sample("party", 2, "bag=2")])
    expect send("ann", "PUBLISH quest bag=1 party=2\n") == "REREAD 1\nbag behind party\n"

    upload("ann", [sample("bag", 2)])
    expect send("ann", "PUBLISH quest bag party=2\n") == "PUBLISHED 2\n"
    expect send("ann", "PUBLISH quest bag party=2\n") == "CURRENT 2\n"
    expect send("ann", "PUBLISH quest bag party\n") == "REREAD 1\nparty unfinished\n"
  })
}

test "a revision that's passed over is kept for the connection that's sending it" {
  with_first_save(() => {
    sign_in("second")
    party = sample("party", 3, "bag=2", size: 70_000)
    expect send("second", concat([party.announcement(), piece_request(party.piece(0))]))
      == "SEND 0 1\nMORE 1\n"

    upload("ann", one_way_moment(2))
    expect send("ann", "PUBLISH quest bag=2 party=2\n") == "PUBLISHED 2\n"

    expect send("second", piece_request(party.piece(1))) == "WHOLE\n"
    expect send("second", "PUBLISH quest bag=2 party=3\n") == "PUBLISHED 3\n"
    expect download("ann") == as_downloaded(3, [sample("bag", 2), party])
  })
}

test "a given revision that the server lacks is missing, though an earlier set may be published" {
  with_first_save(() => {
    upload("ann", one_way_moment(2))
    expect send("ann", "PUBLISH quest bag=3 party=2\n") == "PUBLISHED 2\n"
    expect download("ann") == as_downloaded(2, one_way_moment(2))
    expect send("ann", "PUBLISH quest bag=3 party=2\n") == "REREAD 1\nbag missing\n"

    // The party isn't behind this one either.
    upload("ann", [sample("bag", 4, "party=4")])
    expect send("ann", "PUBLISH quest bag=3 party=2\n") == "REREAD 1\nbag missing\n"
  })
}

test "a given revision that's before the published one is rejected, and changes nothing" {
  with_first_save(() => {
    upload("ann", one_way_moment(2))
    expect send("ann", "PUBLISH quest bag=2 party=0\n") == "ERR old\n"
    expect download("ann") == as_downloaded(1, one_way_moment(1))
    expect send("ann", "PUBLISH quest bag=1 party=1\n") == "CURRENT 1\n"
    expect send("ann", "PUBLISH quest bag party\n") == "PUBLISHED 2\n"
  })
}

test "when two uploaders publish the same files at once, there's one new save" {
  with_server(() => {
    for i in 0..2 { sign_in("uploader-{i}") }
    replies =
      simulate(only: [], () => tasks.map_index(2, i => save_by_name("uploader-{i}", moment(1))))
    expect replies.sorted() == ["CURRENT 1\n", "PUBLISHED 1\n"]
  })
}

test "when two uploaders give different revisions at once, the later ones end up published" {
  with_first_save(() => {
    for i in 0..2 { sign_in("uploader-{i}") }
    upload("ann", one_way_moment(2) + one_way_moment(3) + one_way_moment(92))
    replies = simulate(only: [], () => tasks.map_index(2, i => {
      send("uploader-{i}", "PUBLISH quest bag={2 + i} party={2 + i}\n")
    }))

    expect replies == ["PUBLISHED 2\n", "PUBLISHED 3\n"]
      or replies == ["ERR old\n", "PUBLISHED 2\n"]
    generation = 1 + replies.count(reply => reply.starts_with("PUBLISHED"))
    expect download("ann") == as_downloaded(generation, one_way_moment(3))
  })
}

test "when two moments are uploaded at once, a download is one of them, and the later one stays" {
  with_server(() => {
    for i in 0..3 { sign_in("client-{i}") }
    expect save_by_name("client-0", moment(1)) == "PUBLISHED 1\n"

    replies = simulate(only: [], () => tasks.map_index(3, i => {
      if i == 2 { return download("client-2") }
      files = moment(2 + i)
      send("client-{i}", concat([
        files[i].requests(),
        files[1 - i].requests(),
        "PUBLISH quest bag party\n",
      ]))
    }))

    possible = [(1, 1), (2, 2), (2, 3), (3, 3)].map(
      ((generation, at)) => as_downloaded(generation, moment(at))
    )
    expect possible.has(replies[2])
    expect possible[2..].has(download("client-2"))
  })
}

// This runs many times, each with a different fault inside `simulate`: a crash, a power loss, a
// full disk or a failed sync, at each write and sync in turn.
test "whatever fails, the old save or the new one is downloadable, and a confirmed one is kept" {
  with_server(() => {
    sign_in("before")
    expect save_by_name("before", moment(1)) == "PUBLISHED 1\n"

    requests = moment(2).map(each => each.requests()).join([]) + "PUBLISH quest bag party\n".bytes
    replies = simulate(() => send("before", requests))

    sign_in("after")
    found = download("after")
    is_confirmed = replies.contains("PUBLISHED")
    expect found == as_downloaded(2, moment(2))
      or (found == as_downloaded(1, moment(1)) and not is_confirmed)

    expect save_by_name("after", moment(2)) is "PUBLISHED 2\n" | "CURRENT 2\n"
    power_loss()
    start([])
    sign_in("later")
    expect download("later") == as_downloaded(2, moment(2))
  })
}

test "after a misread expectation, REREAD names the other file until the misread one is sent again" {
  [bag, party] = one_way_moment(20) else panic("a moment has two files")
  with_server(() => {
    sign_in("ann")
    expect save_by_revision("ann", [bag, sample("party", 20, "bag=29")])
      == "REREAD 1\nbag behind party\n"
    expect send("ann", bag.announcement()) == "WHOLE\n"
    expect send("ann", "PUBLISH quest bag=20 party=20\n") == "REREAD 1\nbag behind party\n"

    expect send("ann", party.requests()) == "SEND 0\nWHOLE\n"
    expect send("ann", "PUBLISH quest bag=20 party=20\n") == "PUBLISHED 1\n"
  })
}
