#!/usr/bin/env python3
# Deletes ten of the widest saves from the built server, with the most unpublished revisions that the
# limits allow, and begins a new game under the same name.
from big_slots import WIDE
from harness import Client, Server

with Server():
    client = Client()
    WIDE.fill(client, saves=10, unpublished=8)

    assert client.ask("DELETE wide @10") == "OK"
    assert client.ask("HISTORY wide") == "HISTORY 0"

    new_game = WIDE.upload(client, 1)
    assert WIDE.publish(client) == "PUBLISHED 11"
    assert WIDE.download(client) == new_game
