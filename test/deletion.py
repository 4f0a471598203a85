#!/usr/bin/env python3
# Deletes ten of the largest saves, and one more revision of each file, from the built server. It's
# killed as soon as it replies, and their space has to leave the disk all the same.
from harness import Client, Server, stored_bytes, upload_moment, wait_until_stored_is_under

NAMES = ["a", "b", "c", "d"]
SIZE = 16 << 20

with Server() as server:
    client = Client()
    for revision in range(1, 12):
        upload_moment(client, "heavy", NAMES, revision, SIZE)
        if revision <= 10:
            assert client.publish("heavy", NAMES) == f"PUBLISHED {revision}"
    assert stored_bytes() >= 44 * SIZE

    assert client.ask("DELETE heavy @10") == "OK"
    server.crash_and_restart()
    assert Client().ask("HISTORY heavy") == "HISTORY 0"

    wait_until_stored_is_under(SIZE)
