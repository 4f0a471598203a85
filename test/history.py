#!/usr/bin/env python3
# Keeps ten of the largest saves in the built server, fills the slot's room as well, and goes back
# to the earliest, in less memory than those saves take.
import hashlib

from harness import Client, Server, upload_moment

NAMES = ["a", "b", "c", "d"]
SIZE = 16 << 20


def digests(files):
    return {name: (at, hashlib.sha256(contents).digest()) for name, (at, contents) in files.items()}


with Server() as server:
    client = Client()
    saves = {}
    for generation in range(1, 11):
        saves[generation] = digests(upload_moment(client, "heavy", NAMES, generation, SIZE))
        assert client.publish("heavy", NAMES) == f"PUBLISHED {generation}"

    for revision in range(11, 19):
        for name in NAMES:
            assert client.ask(f"FILE heavy {name} {revision} {SIZE} {'0' * 64}").startswith("SEND")
    assert client.ask(f"FILE heavy extra 1 1 {'0' * 64}") == "ERR full"

    assert client.ask("RESTORE heavy @10 1") == "PUBLISHED 11"
    saves[11] = saves.pop(1)

    server.crash_and_restart()
    client = Client()
    assert client.ask("DOWNLOAD heavy 1") == "ERR not_kept"
    for generation, files in saves.items():
        assert digests(client.download("heavy", generation)) == files
