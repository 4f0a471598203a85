#!/usr/bin/env python3
# Keeps ten of the largest saves in the built server, fills the slot's room as well, and goes back
# to the earliest, in less memory than those saves take.
from big_slots import HEAVY, WRONG_HASH
from harness import Client, Server

with Server() as server:
    client = Client()
    saves = HEAVY.fill(client, saves=10, unpublished=0, last_revision=10)
    for revision in range(11, 19):
        for name in HEAVY.files:
            reply = client.ask(f"FILE heavy {name} {revision} {HEAVY.file_size} {WRONG_HASH}")
            assert reply.startswith("SEND")
    assert HEAVY.is_full(client)

    assert client.ask("RESTORE heavy @10 1") == "PUBLISHED 11"

    server.crash_and_restart()
    client = Client()
    assert client.ask("DOWNLOAD heavy 1") == "ERR not_kept"
    for generation, moment in enumerate(saves[1:] + saves[:1], start=2):
        assert HEAVY.download(client, generation) == moment
