#!/usr/bin/env python3
# Keeps ten of the widest saves in the built server, and restores one over the most unpublished
# revisions that the limits allow.
from big_slots import WIDE
from harness import Client, Server

with Server():
    client = Client()
    moments = WIDE.fill(client, saves=10, unpublished=8)

    assert client.ask("RESTORE wide @10 1") == "PUBLISHED 11"
    assert WIDE.publish(client) == "CURRENT 11"

    assert client.ask("HISTORY wide") == "HISTORY 10"
    kept = [(11, moments[0])] + [(i + 1, moments[i]) for i in range(9, 0, -1)]
    for generation, moment in kept:
        number, _, *files = client.line().split()
        assert int(number) == generation
        assert files == [f"{name}={revision}" for name, (revision, _) in moment.items()]
    for generation, moment in kept:
        assert WIDE.download(client, generation) == moment
