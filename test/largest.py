#!/usr/bin/env python3
# Runs the largest uploads that the limits allow through the built server, and many players at once,
# in less memory than one full slot holds.
from concurrent.futures import ThreadPoolExecutor

from harness import PLAYERS, Client, Server, fill_and_publish, upload_moment


def play(player):
    client = Client(player)
    for revision in range(1, 4):
        files = upload_moment(client, "quest", ["bag", "party"], revision, 100_000)
        assert client.publish("quest", ["bag", "party"]) == f"PUBLISHED {revision}"
        assert client.download("quest") == files


with Server() as server:
    heavy = fill_and_publish("heavy", ["a", "b", "c", "d"], 16 << 20)
    with ThreadPoolExecutor(len(PLAYERS)) as pool:
        list(pool.map(play, PLAYERS))

    server.crash_and_restart()
    assert Client().download("heavy") == heavy

    assert server.stop() == 0
