#!/usr/bin/env python3
# Deletes ten of the widest saves from the built server, with the most unpublished revisions that the
# limits allow, and begins a new game under the same name.
from harness import Client, Server, upload_moment

NAMES = [f"{i:064}" for i in range(256)]
FIRST = 2**63 - 18

with Server():
    client = Client()
    for i in range(18):
        upload_moment(client, "wide", NAMES, FIRST + i, 100)
        if i < 10:
            assert client.publish("wide", NAMES) == f"PUBLISHED {i + 1}"

    assert client.ask("DELETE wide @10") == "OK"
    assert client.ask("HISTORY wide") == "HISTORY 0"

    files = upload_moment(client, "wide", NAMES, 1, 100)
    assert client.publish("wide", NAMES) == "PUBLISHED 11"
    assert client.download("wide") == files
