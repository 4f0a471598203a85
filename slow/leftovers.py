#!/usr/bin/env python3
# Kills the built server as soon as a DELETE of ten of the largest saves has taken effect. After the
# next start, their space has to be freed with no request, and another slot has to be as it was.
#
# It takes over a minute, so the gate leaves it out. Run it in an empty folder, with PROGRAM and PORT.
import hashlib
import pathlib
import sys

sys.path.append(str(pathlib.Path(__file__).parent.with_name("test")))
from big_slots import HEAVY
from harness import PIECE_SIZE, Client, Server, upload_moment, wait_until_stored_is_under

TOWN = f"FILE other town 2 {PIECE_SIZE + 1} {hashlib.sha256(bytes(PIECE_SIZE + 1)).hexdigest()}"

with Server() as server:
    client = Client()
    other = upload_moment(client, "other", ["town"], 1, 100)
    assert client.publish("other", ["town"]) == "PUBLISHED 1"
    assert client.ask(TOWN) == "SEND 0 1"
    assert client.ask(f"PIECE other town 2 0 {PIECE_SIZE}", bytes(PIECE_SIZE)) == "MORE 1"

    HEAVY.fill(client, saves=10, unpublished=0)

    watcher = Client()
    client.socket.sendall(b"DELETE heavy @10\n")
    while watcher.ask("HISTORY heavy") == "HISTORY 10":
        for _ in range(10):
            watcher.line()
    server.crash_and_restart()
    wait_until_stored_is_under(HEAVY.file_size)

    client = Client()
    assert client.ask("HISTORY heavy") == "HISTORY 0"
    assert client.download("other") == other
    assert client.ask(TOWN) == "SEND 1"
