// DELETE, and its races and crashes.
import tasks
import server/scenarios { power_loss, start }
import ../main { with_server }
import ../samples { piece_request, sample }
import ./client {
  as_downloaded, download, expect_no_slot, save_by_revision, saves_listed, send, send_to, sign_in,
  upload,
}
import ./moments { holding, moment }
import ./setups {
  during_cleanup, expect_full_history, with_full_history, with_long_cleanup, with_saves,
}

with scenarios

test "a deleted slot has no saves and no files, even after a power failure" {
  with_saves(["a", "b", "c"], () => {
    expect send("ann", "DELETE quest @3\n") == "OK\n"
    expect send("ann", "DELETE quest @3\n") == "ERR moved\n"
    expect_no_slot("ann")

    power_loss()
    start([])
    sign_in("after")
    expect_no_slot("after")
  })
}

test "a DELETE that gives the wrong current generation changes nothing" {
  with_saves(["a", "b"], () => {
    upload("ann", holding(3, "c"))
    for current in [0, 1, 3] {
      expect send("ann", "DELETE quest @{current}\n") == "ERR moved\n"
    }

    expect saves_listed("ann") == ["2 bag=2 party=2", "1 bag=1 party=1"]
    expect send("ann", "PUBLISH quest @2 bag=3 party=3\n") == "PUBLISHED 3\n"
  })
}

test "after a DELETE, every file has to be sent again, and may have any revision" {
  with_server(() => {
    for connection in ["ann", "second"] { sign_in(connection) }
    expect save_by_revision("ann", moment(5)) == "PUBLISHED 1\n"
    bag = sample("bag", 6, size: 70_000)
    expect send("second", concat([bag.announcement(), piece_request(bag.piece(0))]))
      == "SEND 0 1\nMORE 1\n"

    expect send("ann", "DELETE quest @1\n") == "OK\n"
    expect send("second", piece_request(bag.piece(1))) == "ERR unannounced\n"
    expect send("second", bag.announcement()) == "SEND 0 1\n"
    expect send("ann", moment(1)[0].announcement()) == "SEND 0\n"
    expect send("ann", moment(5)[1].announcement()) == "SEND 0\n"
  })
}

test "a deleted slot makes room for one other, and the rest are as they were" {
  set_time_limit(120s)
  with_server(() => {
    sign_in("ann")
    for i in 1..=32 {
      for each in moment(i) { expect send_to("s{i}", each.requests()) == "SEND 0\nWHOLE\n" }

      expect send_to("s{i}", "PUBLISH quest bag party\n") == "PUBLISHED 1\n"
    }

    announcement = moment(1)[0].announcement()
    expect send_to("s33", announcement) == "ERR too_many_slots\n"
    expect send("ann", "DELETE s7 @1\n") == "OK\n"
    expect send_to("s33", announcement) == "SEND 0\n"
    for slot in ["s34", "s7"] { expect send_to(slot, announcement) == "ERR too_many_slots\n" }

    for i in 1..=32 {
      expect send("ann", "DOWNLOAD s{i}\n")
        == if i == 7 { "ERR no_save\n" } else { as_downloaded(1, moment(i)) }
    }
  })
}

test "DELETE with @0 removes a slot that has no save, and leaves another player's alone" {
  with_server(() => {
    for player in ["ann", "anna"] { sign_in(player, player) }
    expect save_by_revision("anna", holding(1, "hers")) == "PUBLISHED 1\n"
    upload("ann", moment(1))

    expect send("ann", "DELETE quest @1\n") == "ERR moved\n"
    expect send("ann", "DELETE quest @0\n") == "OK\n"
    expect_no_slot("ann")
    expect send("ann", "DELETE unused @0\n") == "OK\n"
    expect download("anna") == as_downloaded(1, holding(1, "hers"))
    expect save_by_revision("ann", moment(1)) == "PUBLISHED 1\n"
  })
}

test "no generation of a deleted game names a save of the next" {
  with_saves(["a", "b"], () => {
    expect send("ann", "DELETE quest @2\nDELETE quest @0\n") == "OK\nOK\n"
    power_loss()
    start([])
    for connection in ["new", "stale"] { sign_in(connection) }

    upload("new", holding(1, "x"))
    expect send("new", "PUBLISH quest @0 bag=1 party=1\n") == "PUBLISHED 3\n"
    expect save_by_revision("new", holding(2, "y")) == "PUBLISHED 4\n"

    upload("stale", holding(3, "c"))
    for request in ["DELETE quest @2", "PUBLISH quest @2 bag party", "RESTORE quest @2 1"] {
      expect send("stale", "{request}\n") == "ERR moved\n"
    }

    expect send("stale", "DOWNLOAD quest 2\nRESTORE quest @4 1\n") == "ERR not_kept\n".repeat(2)
    expect saves_listed("new") == ["4 bag=2 party=2", "3 bag=1 party=1"]
    expect download("new") == as_downloaded(4, holding(2, "y"))
  })
}

test "whatever fails in a DELETE, the whole slot goes or none of it, and another slot stays" {
  set_time_limit(120s)
  with_full_history(() => {
    for each in moment(1) { _ = send_to("other", each.requests()) }
    expect send("ann", "PUBLISH other bag party\n") == "PUBLISHED 1\n"
    reply = simulate(() => send("ann", "DELETE quest @10\n"))

    sign_in("after")
    expect send("after", "DOWNLOAD other\n") == as_downloaded(1, moment(1))
    if reply == "OK\n" or saves_listed("after").is_empty() {
      expect_no_slot("after")

      // What a crash left in the trash doesn't get in the way of the same revisions.
      expect save_by_revision("after", holding(11, "again")) == "PUBLISHED 11\n"
      expect download("after") == as_downloaded(11, holding(11, "again"))
    } else {
      expect_full_history("after", none)
      expect send("after", "PUBLISH quest bag party\n") == "PUBLISHED 11\n"
    }
  })
}

test "when a DELETE and a PUBLISH or a RESTORE name the same save at once, only one succeeds" {
  set_time_limit(120s)
  (rival, files) =
    each(("PUBLISH quest @2 bag party", holding(3, "c")), ("RESTORE quest @2 1", holding(1, "a")))
  requests = ["DELETE quest @2", rival]
  with_saves(["a", "b"], () => {
    upload("ann", holding(3, "c"))
    for i in 0..2 { sign_in("device-{i}") }
    replies =
      simulate(only: [], () => tasks.map_index(2, i => send("device-{i}", "{requests[i]}\n")))

    if replies[0] == "OK\n" {
      expect replies[1] == "ERR moved\n"
      expect_no_slot("ann")
    } else {
      expect replies == ["ERR moved\n", "PUBLISHED 3\n"]
      expect download("ann") == as_downloaded(3, files)
    }
  })
}

test "when two DELETEs and a download run at once, one deletes, and the download is all or nothing" {
  set_time_limit(120s)
  requests = ["DELETE quest @2\n", "DELETE quest @2\n", "DOWNLOAD quest 1\n"]
  with_saves(["a", "b"], () => {
    for i in 0..3 { sign_in("device-{i}") }
    replies = simulate(only: [], () => tasks.map_index(3, i => send("device-{i}", requests[i])))

    expect replies[..2].sorted() == ["ERR moved\n", "OK\n"]
    expect replies[2] == as_downloaded(1, holding(1, "a")) or replies[2] == "ERR no_save\n"
    expect_no_slot("ann")
  })
}

test "a new game that begins while a DELETE is still cleaning up is kept" {
  for step in 1..8 {
    with_long_cleanup(() => {
      again = holding(2, "again")
      replies = during_cleanup("DELETE quest @1\n", 100ms * step, again[1].requests())
      expect replies == ["OK\n", "SEND 0\nWHOLE\n"]
      expect send("uploader", "PUBLISH quest @0 bag party\n") == "REREAD 1\nbag missing\n"

      upload("uploader", again[..1])
      expect send("uploader", "PUBLISH quest @0 bag party\n") == "PUBLISHED 2\n"
      expect download("uploader") == as_downloaded(2, again)
    })
  }
}
