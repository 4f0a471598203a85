#!/usr/bin/env python3
# Restores the published save over the most unpublished revisions that the limits allow. The same
# revisions are then sent again with other contents, and published by the longest PUBLISH.
from big_slots import MAX_REVISION, WIDE, with_four_hashes
from harness import Client, Server

with Server():
    client = Client()
    WIDE.fill(client, saves=1, unpublished=8)

    assert client.ask("RESTORE wide @1 1") == "CURRENT 1"
    assert WIDE.publish(client) == "CURRENT 1"

    again = WIDE.upload(client, MAX_REVISION)
    assert WIDE.publish(client, with_four_hashes(again)) == "PUBLISHED 2"
    assert WIDE.download(client) == again
