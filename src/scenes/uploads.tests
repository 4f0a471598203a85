// FILE and PIECE, through the real server.
import server/scenarios { close, power_loss, set_disk_fault, start, write_bytes }
import ../main { with_server }
import ../samples { piece_request, sample }
import ./client { as_downloaded, download, save_by_name, send, sign_in }
import ./moments { moment }

with scenarios

test "an announced file's pieces are asked for by number" {
  with_server(() => {
    sign_in("ann")
    expect send("ann", sample("party", 1, size: 65_536).announcement()) == "SEND 0\n"
    expect send("ann", sample("town", 1, size: 65_537).announcement()) == "SEND 0 1\n"
  })
}

test "an upload that's cut off resumes where it stopped, even after a power failure" {
  with_server(() => {
    party = sample("party", 1, size: 70_000)
    sign_in("before")
    expect send("before", party.announcement()) == "SEND 0 1\n"
    expect send("before", piece_request(party.piece(0))) == "MORE 1\n"
    expect send("before", piece_request(party.piece(1))[..100]) == ""
    close("before")

    power_loss()
    start([])
    sign_in("after")
    expect send("after", party.announcement()) == "SEND 1\n"
    expect send("after", piece_request(party.piece(1))) == "WHOLE\n"
  })
}

test "a piece that's torn or rejected leaves the connection ready for the next request" {
  with_server(() => {
    sign_in("ann")
    later = piece_request(sample("party", 2).piece(0))
    replies = send("ann", concat([later, sample("party", 1).announcement(), later]))
    expect replies == "ERR unannounced\nSEND 0\nTORN\n"
  })
}

test "with a full disk, an upload is refused and the save can still be downloaded" {
  with_server(() => {
    for connection in ["uploader", "downloader"] { sign_in(connection) }
    expect save_by_name("uploader", moment(1)) == "PUBLISHED 1\n"

    set_disk_fault(:full)
    reply = write_bytes("uploader", moment(2)[0].requests(), 10s)
    expect reply.bytes() == "ERR down\n" and reply.is_closed()
    expect download("downloader") == as_downloaded(1, moment(1))
  })
}

test "a header with its expectations in another order is the same, and the first order is kept" {
  party = sample("party", 1, "map=1 bag=1").with_text("rope")
  files = [sample("bag", 1), sample("map", 1), party]
  with_server(() => {
    sign_in("ann")
    expect save_by_name("ann", files) == "PUBLISHED 1\n"

    expect send("ann", "FILE quest party 1 4 {party.hash()} bag=1 map=1\n") == "WHOLE\n"
    expect send("ann", "FILE quest party 1 4 {party.hash()} bag=1\n") == "ERR conflict\n"
    expect send("ann", "PUBLISH quest @1 bag map party=1:{party.hash()}\n") == "CURRENT 1\n"
    expect download("ann") == as_downloaded(1, files)
  })
}
