// DISCARD, and what may happen between the batches of that or of the cleanup after a PUBLISH.
import tasks
import server/scenarios { power_loss, set_disk_fault, start, write_bytes }
import ../main { with_server }
import ../samples { piece_request, sample }
import ./client { as_downloaded, download, is_forgotten, save_by_name, send, sign_in, upload }
import ./moments { moment }
import ./setups { during_cleanup, recover_from_cleanup, with_long_cleanup }

with scenarios

test "DISCARD forgets a revision that was sent by mistake, and keeps the published save" {
  with_server(() => {
    sign_in("ann")
    expect save_by_name("ann", moment(1)) == "PUBLISHED 1\n"
    expect save_by_name("ann", [moment(1)[0], moment(99)[1]]) == "REREAD 1\nbag behind party\n"

    expect send("ann", "DISCARD quest\nPUBLISH quest bag party\n") == "OK\nCURRENT 1\n"
    expect download("ann") == as_downloaded(1, moment(1))
  })
}

test "after a misread revision, DISCARD lets REREAD name the file that's really behind" {
  with_server(() => {
    sign_in("ann")
    expect send("ann", sample("party", 199).announcement()) == "SEND 0\n"
    files = [sample("bag", 99), sample("party", 100, "bag=100")]
    expect save_by_name("ann", files) == "REREAD 1\nparty unfinished\n"

    expect send("ann", "DISCARD quest\n") == "OK\n"
    expect save_by_name("ann", files) == "REREAD 1\nbag behind party\n"
    expect save_by_name("ann", [sample("bag", 100), files[1]]) == "PUBLISHED 1\n"
  })
}

test "a PUBLISH between the batches of a DISCARD makes a whole save, or leaves the last one" {
  var seen = List<Text>()
  for step in 0..8 {
    with_long_cleanup(() => {
      replies = during_cleanup("DISCARD quest\n", 100ms * step, "PUBLISH quest bag party\n")
      expect replies[0] == "OK\n"
      seen.push_unique(replies[1])

      at = if replies[1] == "PUBLISHED 2\n" { 2 } else { 1 }
      expect download("uploader") == as_downloaded(at, moment(at))
      for each in moment(2) { expect is_forgotten("uploader", each) == (at == 1) }
    })
  }

  expect seen == ["PUBLISHED 2\n", "REREAD 1\nbag behind party\n", "CURRENT 1\n"]
}

test "a piece that arrives during a DISCARD leaves nothing behind to join a later reading" {
  var seen = List<Text>()
  for step in 0..8 {
    with_long_cleanup(() => {
      town = sample("town", 1, size: 65_537)
      expect send("uploader", town.announcement()) == "SEND 0 1\n"
      var stray = town.piece(1)
      stray.bytes = [0]
      replies = during_cleanup("DISCARD quest\n", 100ms * step, piece_request(stray))
      expect replies[0] == "OK\n"
      seen.push_unique(replies[1])

      expect send("uploader", town.requests()) == "SEND 0 1\nMORE 1\nWHOLE\n"
      expect send("uploader", "PUBLISH quest bag party town\n") == "PUBLISHED 2\n"
      expect download("uploader") == as_downloaded(2, moment(1) + [town])
    })
  }

  expect seen == ["MORE 1\n", "ERR unannounced\n"]
}

test "a file that one save's cleanup has listed is kept if the next save takes it in time" {
  var seen = List<Text>()
  for step in 1..10 {
    with_long_cleanup(() => {
      town = sample("town", 1)
      upload("uploader", [town])
      replies =
        during_cleanup("PUBLISH quest bag party\n", 100ms * step, "PUBLISH quest bag party town\n")
      expect replies[0] == "PUBLISHED 2\n"
      seen.push_unique(replies[1])

      is_taken = replies[1] == "PUBLISHED 3\n"
      expected = if is_taken {
        as_downloaded(3, moment(2) + [town])
      } else {
        as_downloaded(2, moment(2))
      }

      expect download("uploader") == expected
    })
  }

  expect seen == ["PUBLISHED 3\n", "REREAD 1\ntown missing\n"]
}

test "when a DISCARD, an upload and a download run at once, the save is always one moment" {
  with_long_cleanup(() => {
    sign_in("downloader")
    requests = moment(3).map(each => each.requests()).join([]) + "PUBLISH quest bag party\n".bytes
    replies = simulate(only: [], () => tasks.map_index(3, i => match i {
      0 => send("cleaner", "DISCARD quest\n")
      1 => send("uploader", requests)
      else => download("downloader")
    }))

    expect replies[0] == "OK\n" and not replies[1].contains("ERR down")
    saves =
      [(1, 1), (2, 2), (2, 3)].map(((generation, at)) => as_downloaded(generation, moment(at)))
    found = download("downloader")
    expect saves.has(found) and (found != saves[0]) == replies[1].ends_with("PUBLISHED 2\n")
    expect replies[2] == saves[0] or replies[2] == found

    _ = save_by_name("uploader", moment(3))
    expect download("downloader") == as_downloaded(if found == saves[1] { 3 } else { 2 }, moment(3))
  })
}

test "whatever fails in a DISCARD, the save stays, and each other file is either intact or gone" {
  with_long_cleanup(() => {
    reply = simulate(() => send("cleaner", "DISCARD quest\n"))
    forgotten = recover_from_cleanup()
    if reply == "OK\n" { expect forgotten == [true, true] }
  })
}

test "after a power failure between the batches of a DISCARD, the player can go on or discard again" {
  discards_again = each(false, true)
  var seen = List<List<Bool>>()
  for step in 0..8 {
    with_long_cleanup(() => {
      set_disk_fault(:slow(200ms))
      _ = write_bytes("cleaner", "DISCARD quest\n", 50ms + 100ms * step)
      power_loss()
      set_disk_fault(:ok)
      start([])
      if discards_again {
        sign_in("again")
        expect send("again", "DISCARD quest\n") == "OK\n"
      }

      seen.push_unique(recover_from_cleanup())
    })
  }

  stages: List<List<Bool>> = [[false, false], [true, false], [true, true]]
  expect seen == if discards_again { stages[2..] } else { stages[..] }
}
