// The pieces of dropped files are freed before the reply, or after a crash by the next start.
import server/scenarios {
  checkpoint, close, kill, power_loss, send_sigterm, set_disk_fault, start, wait, write_bytes,
}
import ../main { start_and_free, start_without_freeing, stored_pieces }
import ../samples { piece_request, sample }
import ./client {
  as_downloaded, download, expect_no_slot, large_announcement, saves_listed, send, send_to, sign_in,
  upload,
}
import ./moments { holding, moment }
import ./setups { with_full_history_counted }

with scenarios

// Sends Ann's request, and cuts the power after this long. The server then starts again, without
// freeing anything.
fn crash_during(request: Str, time: Duration) {
  set_disk_fault(:slow(200ms))
  _ = write_bytes("ann", request, time)
  power_loss()
  close("ann")
  set_disk_fault(:ok)
  start_without_freeing()
}

fn restart() {
  kill()
  start_and_free()
}

// A crash has left the trash of two deleted slots, and the server has just begun to free it, on a
// slow disk. Each large file ends a batch, so that takes over twenty.
fn with_long_sweep(scenario: fn()) {
  with_full_history_counted(() => {
    for each in moment(1) { _ = send_to("other", each.requests()) }
    for i in 0..20 {
      expect send("ann", large_announcement("mill-{i}")).starts_with("SEND")
    }

    for request in ["DELETE quest @10\n", "DELETE other @0\n"] {
      crash_during(request, 250ms)
      sign_in("ann")
    }

    expect stored_pieces() == "24"
    restart()
    set_disk_fault(:slow(200ms))
    scenario()
  })
}

test "PUBLISH and RESTORE free what they drop, and store no file twice" {
  with_full_history_counted(() => {
    expect send("ann", "PUBLISH quest bag party\n") == "PUBLISHED 11\n"
    expect stored_pieces() == "20"

    // Save 2 is pushed out, and the new one shares the files of save 5.
    upload("ann", moment(12))
    expect send("ann", "RESTORE quest @11 5\n") == "PUBLISHED 12\n"
    expect stored_pieces() == "18"
  })
}

test "a RESTORE of the published save frees what it drops before it replies" {
  with_full_history_counted(() => {
    expect send("ann", "RESTORE quest @10 10\n") == "CURRENT 10\n"
    expect stored_pieces() == "20"
  })
}

test "DELETE frees all of a slot's pieces before it replies" {
  with_full_history_counted(() => {
    expect send("ann", "DELETE quest @10\n") == "OK\n"
    expect stored_pieces() == "0"
  })
}

test "whatever fails in a PUBLISH or a RESTORE, the next DISCARD frees what's left over" {
  set_time_limit(120s)
  request = each("PUBLISH quest bag party\n", "RESTORE quest @10 1\n")
  with_full_history_counted(() => {
    _ = simulate(() => send("ann", request))

    sign_in("after")
    expect send("after", "DISCARD quest\n") == "OK\n"
    expect stored_pieces() == "20"
  })
}

test "what a crash leaves of a deleted slot is freed by the next DELETE, DISCARD or new save" {
  set_time_limit(120s)
  new_game = moment(1).map(each => each.requests().utf8_lossy()).join("")
  (request, expected, pieces_left) = each(
    ("DELETE quest @10\n", "ERR moved\n", "0"),
    ("DELETE quest @0\n", "OK\n", "0"),
    ("DISCARD quest\n", "OK\n", "0"),
    ("{new_game}PUBLISH quest @0 bag party\n", "{"SEND 0\nWHOLE\n".repeat(2)}PUBLISHED 11\n", "2"),
  )

  var seen = List<Text>()
  for step in 0..8 {
    with_full_history_counted(() => {
      // This ends a batch, which then has only the bags.
      expect send("ann", large_announcement("mill")).starts_with("SEND")
      crash_during("DELETE quest @10\n", 50ms + 100ms * step)

      sign_in("after")
      if saves_listed("after").is_empty() {
        seen.push_unique(stored_pieces())
        expect send("after", request) == expected
        expect stored_pieces() == pieces_left
      }
    })
  }

  expect seen == ["22", "11", "0"]
}

test "what a crash leaves of a deleted slot is freed after the start, with no request" {
  with_full_history_counted(() => {
    town = sample("town", 2, size: 70_000)
    for each in moment(1) { _ = send_to("other", each.requests()) }
    expect send("ann", "PUBLISH other bag party\n") == "PUBLISHED 1\n"
    expect send_to("other", concat([town.announcement(), piece_request(town.piece(0))]))
      == "SEND 0 1\nMORE 1\n"

    crash_during("DELETE quest @10\n", 250ms)
    expect stored_pieces() == "25"

    restart()
    wait(55s)
    expect stored_pieces() == "3"

    sign_in("ann")
    expect_no_slot("ann")
    expect send("ann", "DOWNLOAD other\n") == as_downloaded(1, moment(1))
    expect send_to("other", town.announcement()) == "SEND 1\n"
  })
}

test "whatever fails in a request that drops files, after the next start just the rest are stored" {
  set_time_limit(120s)
  (request, pieces_left) = each(
    ("PUBLISH quest @10 bag party\n", "20"),
    ("RESTORE quest @10 1\n", "20"),
    ("RESTORE quest @10 10\n", "20"),
    ("DELETE quest @10\n", "0"),
  )

  with_full_history_counted(() => {
    _ = simulate(() => send("ann", request))
    restart()
    wait(55s)
    stored = stored_pieces()

    sign_in("after")
    has_happened = send("after", "PUBLISH quest @10 bag party\n") != "PUBLISHED 11\n"
    expect stored == if has_happened { pieces_left } else { "22" }
  })
}

test "a new game is saved while a crash's leftovers are freed, and is kept" {
  with_long_sweep(() => {
    sign_in("new")
    files = holding(11, "again")
    for each in files { expect send("new", each.announcement()) == "SEND 0\n" }
    for each in files {
      expect send("new", piece_request(each.piece(0))) == "WHOLE\n"
    }

    expect stored_pieces() == "13"  // The deleted parties are still there.
    wait(50s)
    expect stored_pieces() == "2"
    expect send("new", "PUBLISH quest @0 bag party\n") == "PUBLISHED 11\n"
    expect download("new") == as_downloaded(11, files)
  })
}

test "a crash's leftovers are still freed if the disk fails for a while, or the server is stopped" {
  with_long_sweep(() => {
    wait(1s)
    if each(false, true) {
      set_disk_fault(:full)
      wait(20s)
      expect stored_pieces() == "11"
      set_disk_fault(:ok)
    } else {
      since = checkpoint()
      send_sigterm()
      expect since.exit_codes() == [0] and checkpoint().at - since.at < 1000
      start([])
    }

    wait(30s)
    expect stored_pieces() == "0"
  })
}
