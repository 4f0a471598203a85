// These tests run the real main on a simulated network, disk and clock.
import server/scenarios { checkpoint, send_sigterm, write_bytes }
import ./samples { sample }

with scenarios

fn with_server(scenario: fn()) {
  tokens = "TOKENS=ann:token-of-player-ann,bob:token-of-player-bob"
  scenarios.run(main, settings: [tokens, "--listen", "127.0.0.1:8090"], scenario)
}

// Sends bytes on the named connection, which stays open, and returns what comes back.
fn send(connection: Str, request: [u8]) -> Text {
  write_bytes(connection, request, 10s).bytes().utf8_lossy()
}

fn sign_in(connection: Str, player: Str = "ann") {
  expect send(connection, "AUTH token-of-player-{player}\n") == "OK {player}\n"
}

test "an announced file's pieces are asked for by number" {
  with_server(() => {
    sign_in("ann")
    expect send("ann", sample("party", 1, size: 65_536).announcement()) == "SEND 0\n"
    expect send("ann", sample("town", 1, size: 65_537).announcement()) == "SEND 0 1\n"
  })
}

test "a client without a valid token is turned away" {
  with_server(() => {
    request = sample("party", 1).announcement()
    reply = write_bytes("stranger", each("", "AUTH guess\n") + request, 1s)
    expect reply.bytes() == "ERR denied\n" and reply.is_closed()
  })
}

test "a bad line closes the connection, and the lines after it aren't run" {
  with_server(() => {
    sign_in("ann")
    bad_line = each("HELLO\n", "{"x".repeat(40_000)}\n")
    reply = write_bytes("ann", bad_line + sample("party", 1).announcement(), 1s)
    expect reply.bytes() == "ERR bad\n" and reply.is_closed()
  })
}

test "a shutdown doesn't wait for an idle client" {
  with_server(() => {
    sign_in("ann")
    since = checkpoint()
    send_sigterm()
    expect since.exit_codes() == [0]
    expect checkpoint().at - since.at < 1000
  })
}
