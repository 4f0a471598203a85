#!/usr/bin/env python3
# One player fills every slot with the widest save, and stalls many downloads of it. That has to
# leave enough memory for another player to publish and download one.
from big_slots import MAX_REVISION, WIDE
from harness import PLAYERS, Client, Server, upload_moment


def publish_widest(client, slot, size):
    files = upload_moment(client, slot, WIDE.files, MAX_REVISION, size)
    assert client.publish(slot, WIDE.files) == "PUBLISHED 1"
    return files


with Server():
    greedy = Client(PLAYERS[0])
    publish_widest(greedy, "stalled", 50_000)  # This is more than a socket's buffers hold.
    for i in range(31):
        publish_widest(greedy, f"slot-{i}", 0)

    stalled = [Client(PLAYERS[0]) for _ in range(60)]
    for client in stalled:
        assert client.ask("DOWNLOAD stalled") == "SAVE 1 256"

    other = Client(PLAYERS[1])
    files = publish_widest(other, "quest", 100)
    assert other.download("quest") == files
