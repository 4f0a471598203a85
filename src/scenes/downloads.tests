// DOWNLOAD, and what may happen while a save is being sent.
import net
import random
import server/listener
import server/scenarios { day, move_clock, wait }
import ../main { with_server }
import ../samples { sample }
import ./client { as_downloaded, download, save_by_name, save_by_revision, send, sign_in, upload }
import ./moments { holding, moment }

with scenarios

// The store compacts its files a few times a day, which ends any snapshot that's out of date.
fn let_store_compact() {
  move_clock(day)
  wait(30s)
}

// Publishes Ann's save, and downloads it 64 KB at a time, calling `meanwhile` after each read. All
// that arrives has to be right. Returns false if the connection is reset before the end.
fn finishes_slow_download(meanwhile: fn(Int)) -> Bool {
  sign_in("ann")
  files = moment(1, size: 200_000)
  expect save_by_name("ann", files) == "PUBLISHED 1\n"
  wait(2m)  // By now the pieces have been moved from memory to the store's files.

  socket = net.connect("127.0.0.1", 8090)
  var slow = listener.wrap_outgoing(socket.id(), 10s)
  slow.send("AUTH token-of-player-ann\nDOWNLOAD quest\n")
  expect slow.read_line(100) == "OK ann"
  for turn, expected in as_downloaded(1, files).bytes.chunks(64 << 10).list() {
    arrived = slow.read_exact(expected.size) catch :aborted { return false }
    expect arrived == expected
    meanwhile(turn)
  }

  true
}

// Whatever may happen during a download, short of replacing its save.
type Disturbance = other_player | other_slot | upload | reread | discard | compaction | pause

fn disturb(disturbance: Disturbance, turn: Int) {
  later = moment(2 + turn)
  match disturbance {
    :other_player => expect save_by_name("bob", later).starts_with("PUBLISHED")
    :other_slot => {
      requests = later[0].requests() + later[1].requests() + "PUBLISH quest bag party\n".bytes
      expect send("ann", requests.replace(" quest", " other")).contains("PUBLISHED")
    }
    :upload => upload("ann", later[..1])
    :reread => expect save_by_name("ann", later[..1]).starts_with("REREAD")
    :discard => expect send("ann", "DISCARD quest\n") == "OK\n"
    :compaction => let_store_compact()
    :pause => wait(15s)
  }
}

test "a save is downloaded byte for byte" {
  with_server(() => {
    sign_in("ann")
    expect download("ann") == "ERR no_save\n"

    files = [sample("bag", 3, size: 0), sample("party", 7, "bag=3", size: 140_000)]
    expect save_by_name("ann", files) == "PUBLISHED 1\n"
    expect download("ann") == as_downloaded(1, files)
  })
}

// The store refuses a save's row if it's large, so this shows that the row doesn't grow with them.
test "a save is published and downloaded however many expectations its files have" {
  names = List.filled_by(32, i => i.zero_pad(64))
  count = each(0, 1, 16, 31)
  files = List.filled_by(names.size, own => {
    expects = List.filled_by(count, i => "{names[(own + 1 + i) % names.size]}=1")
    sample(names[own], 1, expects.join(" "))
  })

  with_server(() => {
    sign_in("ann")
    expect save_by_name("ann", files) == "PUBLISHED 1\n"
    expect download("ann") == as_downloaded(1, files)
  })
}

test "the last complete save stays downloadable until a newer one is complete" {
  with_server(() => {
    sign_in("ann")
    expect save_by_name("ann", moment(1)) == "PUBLISHED 1\n"
    expect save_by_name("ann", [moment(1)[0], moment(2)[1]]) == "REREAD 1\nbag behind party\n"
    expect download("ann") == as_downloaded(1, moment(1))

    expect save_by_name("ann", moment(2)) == "PUBLISHED 2\n"
    expect download("ann") == as_downloaded(2, moment(2))
  })
}

test "a download that has begun isn't disturbed by the next save" {
  with_server(() => {
    sign_in("uploader")
    first = moment(1, size: 300_000)
    expect save_by_name("uploader", first) == "PUBLISHED 1\n"

    // The server's sends wait while this client isn't reading.
    socket = net.connect("127.0.0.1", 8090)
    var slow = listener.wrap_outgoing(socket.id(), 10s)
    slow.send("AUTH token-of-player-ann\nDOWNLOAD quest\n")
    expect slow.read_line(100) == "OK ann"
    expect slow.peek(6) == "SAVE 1"

    expect save_by_name("uploader", moment(2)) == "PUBLISHED 2\n"
    expected = as_downloaded(1, first)
    expect slow.read_exact(expected.size) == expected.bytes
  })
}

test "a slow download finishes while another player saves and the store compacts" {
  with_server(() => {
    sign_in("bob", "bob")
    expect finishes_slow_download(turn => {
      expect save_by_name("bob", moment(turn)) == "PUBLISHED {turn + 1}\n"
      let_store_compact()
    })
  })
}

test "a download finishes whatever goes on, so long as its save is the published one" {
  set_time_limit(120s)
  var rng = random.new(each(0..12))
  with_server(() => {
    sign_in("bob", "bob")
    expect finishes_slow_download(turn => {
      var disturbances = copy Disturbance.all[..]
      rng.shuffle(edit disturbances)
      for disturbance in disturbances[..3] { disturb(disturbance, turn) }
    })
  })
}

test "a download whose save is replaced finishes, even if the store compacts" {
  compacts = each(false, true)
  with_server(() => {
    expect finishes_slow_download(turn => {
      expect save_by_name("ann", moment(2 + turn, size: 70_000)) == "PUBLISHED {2 + turn}\n"
      if compacts { let_store_compact() } else { wait(30s) }
    })
  })
}

test "a download finishes while its save is replaced, restored and replaced again" {
  with_server(() => {
    expect finishes_slow_download(turn => {
      reply = if turn % 2 == 0 {
        save_by_revision("ann", holding(2, "{turn}"))
      } else {
        send("ann", "RESTORE quest @{turn + 1} 1\n")
      }

      expect reply == "PUBLISHED {turn + 2}\n"
      let_store_compact()
    })
  })
}

test "a download whose save is no longer kept goes on until the store compacts, and is then reset" {
  (last, compacts) = each((10, true), (11, false), (11, true))
  with_server(() => {
    has_finished = finishes_slow_download(turn => {
      if turn == 0 {
        for at in 2..=last { expect save_by_name("ann", moment(at)) == "PUBLISHED {at}\n" }
      }

      if compacts { let_store_compact() } else { wait(30s) }
    })

    expect has_finished == (last == 10 or not compacts)
  })
}

test "a download that began before a DELETE has nothing of the next game, and may be reset" {
  compacts = each(false, true)
  with_server(() => {
    has_finished = finishes_slow_download(turn => {
      if turn == 0 {
        expect send("ann", "DELETE quest @1\n") == "OK\n"
        expect save_by_revision("ann", holding(1, "next")) == "PUBLISHED 2\n"
      }

      if compacts { let_store_compact() } else { wait(30s) }
    })

    expect has_finished == not compacts
  })
}
