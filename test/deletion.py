#!/usr/bin/env python3
# Deletes ten of the largest saves, and one more revision of each file, from the built server. It's
# killed as soon as it replies, and their space has to leave the disk all the same.
from big_slots import HEAVY
from harness import Client, Server, stored_bytes, wait_until_stored_is_under

with Server() as server:
    client = Client()
    HEAVY.fill(client, saves=10, unpublished=1)
    assert stored_bytes() >= 44 * HEAVY.file_size

    assert client.ask("DELETE heavy @10") == "OK"
    server.crash_and_restart()
    assert Client().ask("HISTORY heavy") == "HISTORY 0"

    wait_until_stored_is_under(HEAVY.file_size)
