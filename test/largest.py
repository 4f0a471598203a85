#!/usr/bin/env python3
# Runs the largest uploads that the limits allow through the built server, and many players at once,
# in less memory than one full slot holds.
from concurrent.futures import ThreadPoolExecutor

from harness import PLAYERS, Client, start_server, upload_moment


# Fills a slot with a save and eight later moments, and then publishes the last of them.
def fill_and_publish(slot, names, size):
    client = Client()
    first_revision = 2**63 - 9
    upload_moment(client, slot, names, first_revision, size)
    assert client.publish(slot, names) == "PUBLISHED 1"
    for revision in range(first_revision + 1, first_revision + 9):
        files = upload_moment(client, slot, names, revision, size)

    assert client.ask(f"FILE {slot} extra 1 1 {'0' * 64}") == "ERR full"
    assert client.publish(slot, names) == "PUBLISHED 2"
    assert client.download(slot) == files
    return files


def play(player):
    client = Client(player)
    for revision in range(1, 4):
        files = upload_moment(client, "quest", ["bag", "party"], revision, 100_000)
        assert client.publish("quest", ["bag", "party"]) == f"PUBLISHED {revision}"
        assert client.download("quest") == files


server = start_server()
try:
    heavy = fill_and_publish("heavy", ["a", "b", "c", "d"], 16 << 20)
    wide = fill_and_publish("wide", [f"{i:064}" for i in range(256)], 100)
    with ThreadPoolExecutor(len(PLAYERS)) as pool:
        list(pool.map(play, PLAYERS))

    server.kill()
    server.wait()
    server = start_server()
    assert Client().download("heavy") == heavy
    assert Client().download("wide") == wide

    server.terminate()
    assert server.wait(10) == 0
finally:
    server.kill()
