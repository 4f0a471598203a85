// RESTORE, and its races and crashes.
import tasks
import server/scenarios { power_loss, start, wait }
import ../main { with_server }
import ../samples { piece_request, sample }
import ./client {
  as_downloaded, download, download_kept, is_forgotten, large_announcement, save_by_name,
  save_by_revision, saves_listed, send, sign_in, upload,
}
import ./moments { holding, moment }
import ./setups {
  during_cleanup, expect_full_history, recover_from_cleanup, with_full_history, with_long_cleanup,
  with_saves,
}

with scenarios

test "after a RESTORE, the same revisions upload with other contents, and it can be undone" {
  with_saves(["a", "b", "c"], () => {
    expect send("ann", "RESTORE quest @3 1\n") == "PUBLISHED 4\n"
    expect send("ann", "RESTORE quest @3 1\n") == "ERR moved\n"
    expect send("ann", "PUBLISH quest bag party\n") == "CURRENT 4\n"

    expect save_by_revision("ann", holding(2, "x")) == "PUBLISHED 5\n"
    expect download_kept("ann", 2) == as_downloaded(2, holding(2, "b"))
    expect download_kept("ann", 5) == as_downloaded(5, holding(2, "x"))

    expect send("ann", "RESTORE quest @5 2\n") == "PUBLISHED 6\n"
    expect download("ann") == as_downloaded(6, holding(2, "b"))
    expect send("ann", holding(2, "x")[0].announcement()) == "ERR conflict\n"
    expect send("ann", holding(2, "b")[0].announcement()) == "WHOLE\n"
  })
}

test "a RESTORE drops every unpublished revision, unless it's refused" {
  with_saves(["a", "b"], () => {
    upload("ann", holding(3, "c"))
    sign_in("second")
    bag = sample("bag", 4, size: 70_000)
    expect send("second", concat([bag.announcement(), piece_request(bag.piece(0))]))
      == "SEND 0 1\nMORE 1\n"

    expect send("ann", "RESTORE quest @1 1\nRESTORE quest @2 3\n") == "ERR moved\nERR not_kept\n"
    expect send("second", bag.announcement()) == "SEND 1\n"

    if each(false, true) {
      expect send("ann", "RESTORE quest @2 2\n") == "CURRENT 2\n"
      expect send("second", piece_request(bag.piece(1))) == "ERR unannounced\n"
      expect send("ann", "PUBLISH quest bag party\n") == "CURRENT 2\n"
    }

    expect send("ann", "RESTORE quest @2 1\n") == "PUBLISHED 3\n"
    expect send("second", piece_request(bag.piece(1))) == "ERR unannounced\n"
    expect send("ann", "PUBLISH quest bag party\n") == "CURRENT 3\n"
    expect send("ann", "PUBLISH quest bag=2 party=2\n") == "REREAD 2\nbag missing\nparty missing\n"
    expect send("ann", holding(2, "b")[0].announcement()) == "SEND 0\n"
  })
}

test "a RESTORE of the published save abandons what came after, and adds no save" {
  with_saves(["a"], () => {
    listed = send("ann", "HISTORY quest\n")
    wait(5s)
    upload("ann", moment(2))
    expect send("ann", "RESTORE quest @0 1\n") == "ERR moved\n"
    expect not is_forgotten("ann", moment(2)[0])

    expect send("ann", "RESTORE quest @1 1\n") == "CURRENT 1\n"
    if each(false, true) {
      power_loss()
      start([])
    }

    sign_in("after")
    expect send("after", "PUBLISH quest @1 bag party\n") == "CURRENT 1\n"
    expect send("after", "HISTORY quest\n") == listed
    expect is_forgotten("after", moment(2)[0])
  })
}

test "the earliest of ten saves can be restored, though that's what pushes it out" {
  with_server(() => {
    sign_in("ann")
    map = sample("map", 1)
    for at in 1..=11 {
      expect save_by_revision("ann", moment(at) + [map]) == "PUBLISHED {at}\n"
    }

    // The map has been in the save for as long as the others, so they go by name.
    lines = List.filled_by(10, i => "{11 - i} bag={11 - i} map=1 party={11 - i}")
    expect saves_listed("ann") == lines
    expect send("ann", "DOWNLOAD quest 1\nRESTORE quest @11 1\n") == "ERR not_kept\n".repeat(2)

    expect send("ann", "RESTORE quest @11 2\n") == "PUBLISHED 12\n"
    expect saves_listed("ann") == ["12 bag=2 map=1 party=2"] + lines[..9]
    expect download("ann") == as_downloaded(12, [moment(2)[0], map, moment(2)[1]])
  })
}

test "a restored save has the time of the RESTORE" {
  with_saves(["a", "b"], () => {
    before = send("ann", "HISTORY quest\n").trim_prefix("HISTORY 2\n").lines().join("\n")
    wait(30s - 1ms * (Clock.now().ms() % 1000))
    now = Clock.now().seconds()
    expect send("ann", "RESTORE quest @2 1\n") == "PUBLISHED 3\n"
    expect send("ann", "HISTORY quest\n") == "HISTORY 3\n3 {now} bag=1 party=1\n{before}\n"
  })
}

test "whatever fails in a RESTORE, it happens entirely or not at all, and ten saves are kept" {
  set_time_limit(120s)
  with_full_history(() => {
    reply = simulate(() => send("ann", "RESTORE quest @10 1\n"))

    sign_in("after")
    is_restored = download("after").starts_with("SAVE 11")
    expect is_restored or reply != "PUBLISHED 11\n"
    expect_full_history("after", if is_restored { 1 } else { none })
    expect send("after", "PUBLISH quest bag party\n")
      == if is_restored { "CURRENT 11\n" } else { "PUBLISHED 11\n" }

    // What a crash left in the trash doesn't get in the way of the same revisions.
    if is_restored {
      expect save_by_revision("after", holding(11, "again")) == "PUBLISHED 12\n"
      expect download("after") == as_downloaded(12, holding(11, "again"))
    }
  })
}

test "whatever fails in a RESTORE of the published save, it drops every later file or none" {
  set_time_limit(120s)
  with_long_cleanup(() => {
    reply = simulate(() => send("cleaner", "RESTORE quest @1 1\n"))
    forgotten = recover_from_cleanup()
    expect forgotten == [true, true] or (forgotten == [false, false] and reply != "CURRENT 1\n")
  })
}

test "when a RESTORE and a PUBLISH name the same save at once, only one replaces it" {
  requests = ["RESTORE quest @2 1\n", "PUBLISH quest @2 bag party\n"]
  with_saves(["a", "b"], () => {
    upload("ann", holding(3, "c"))
    for i in 0..2 { sign_in("device-{i}") }
    replies = simulate(only: [], () => tasks.map_index(2, i => send("device-{i}", requests[i])))

    expect replies.sorted() == ["ERR moved\n", "PUBLISHED 3\n"]
    winner = if replies[0] == "PUBLISHED 3\n" { holding(1, "a") } else { holding(3, "c") }
    expect download("ann") == as_downloaded(3, winner)
  })
}

test "when two RESTOREs, a PUBLISH and a download run at once, just one replaces the save" {
  set_time_limit(120s)
  requests = [
    "RESTORE quest @10 1",
    "RESTORE quest @10 2",
    "PUBLISH quest @10 bag party",
    "DOWNLOAD quest 1",
  ]
  with_full_history(() => {
    for i in 0..4 { sign_in("device-{i}") }
    replies =
      simulate(only: [], () => tasks.map_index(4, i => send("device-{i}", "{requests[i]}\n")))

    expect replies[..3].sorted() == ["ERR moved\n", "ERR moved\n", "PUBLISHED 11\n"]
    expect replies[3] == as_downloaded(1, holding(1, "1")) or replies[3] == "ERR not_kept\n"
    winner = replies.find("PUBLISHED 11\n") else panic("one request has published")
    expect_full_history("ann", [1, 2, 11][winner])
  })
}

test "a revision that's sent again while a RESTORE is still cleaning up is kept" {
  (restored, reply, next) = each((1, "PUBLISHED 3\n", 4), (2, "CURRENT 2\n", 3))
  for step in 1..8 {
    with_long_cleanup(() => {
      expect send("uploader", "PUBLISH quest bag party\n") == "PUBLISHED 2\n"
      for name in ["abbey", "mill"] { _ = send("uploader", large_announcement(name)) }
      upload("uploader", moment(3))

      again = holding(3, "again")
      replies = during_cleanup("RESTORE quest @2 {restored}\n", 100ms * step, again[1].requests())
      expect replies == [reply, "SEND 0\nWHOLE\n"]
      upload("uploader", again[..1])
      expect send("uploader", "PUBLISH quest bag party\n") == "PUBLISHED {next}\n"
      expect download("uploader") == as_downloaded(next, again)
    })
  }
}

test "restoring the same files again adds a save, and generations go on after a DELETE and a crash" {
  with_server(() => {
    sign_in("ann")
    for at in 1..=2 {
      expect save_by_name("ann", [sample("bag", at)]) == "PUBLISHED {at}\n"
    }

    expect send("ann", "RESTORE quest @2 1\n") == "PUBLISHED 3\n"
    expect send("ann", "RESTORE quest @3 1\n") == "PUBLISHED 4\n"
    for _ in 0..2 { expect send("ann", "RESTORE quest @4 4\n") == "CURRENT 4\n" }
    expect send("ann", "DELETE quest @4\n") == "OK\n"

    power_loss()
    start([])
    sign_in("after")
    expect save_by_name("after", [sample("bag", 1).with_text("new")]) == "PUBLISHED 5\n"
    expect saves_listed("after") == ["5 bag=1"]
  })
}
