#!/usr/bin/env python3
# Keeps ten of the widest saves in the built server, and restores one over the most unpublished
# revisions that the limits allow.
from harness import Client, Server, upload_moment

NAMES = [f"{i:064}" for i in range(256)]
FIRST = 2**63 - 18

with Server():
    client = Client()
    saves = []
    for i in range(18):
        saves.append(upload_moment(client, "wide", NAMES, FIRST + i, 100))
        if i < 10:
            assert client.publish("wide", NAMES) == f"PUBLISHED {i + 1}"

    assert client.ask("RESTORE wide @10 1") == "PUBLISHED 11"
    assert client.publish("wide", NAMES) == "CURRENT 11"

    assert client.ask("HISTORY wide") == "HISTORY 10"
    kept = [(11, 0)] + [(i + 1, i) for i in range(9, 0, -1)]
    for generation, i in kept:
        number, _, *files = client.line().split()
        assert (int(number), files) == (generation, [f"{name}={FIRST + i}" for name in NAMES])
    for generation, i in kept:
        assert client.download("wide", generation) == saves[i]
