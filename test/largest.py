#!/usr/bin/env python3
# Runs the largest uploads that the limits allow through the built server, and many players at once,
# in less memory than one full slot holds.
from concurrent.futures import ThreadPoolExecutor

from big_slots import HEAVY, check_publish_by_revision_hash_and_name
from harness import PLAYERS, Client, Server, upload_moment


def play(player):
    client = Client(player)
    for revision in range(1, 4):
        files = upload_moment(client, "quest", ["bag", "party"], revision, 100_000)
        assert client.publish("quest", ["bag", "party"]) == f"PUBLISHED {revision}"
        assert client.download("quest") == files


with Server() as server:
    client = Client()
    first, *_, last = HEAVY.fill(client, saves=1, unpublished=8)
    assert HEAVY.is_full(client)
    check_publish_by_revision_hash_and_name(client, HEAVY, first, last)

    with ThreadPoolExecutor(len(PLAYERS)) as pool:
        list(pool.map(play, PLAYERS))

    server.crash_and_restart()
    assert HEAVY.download(Client()) == last
    assert server.stop() == 0
