#!/usr/bin/env python3
# Fills a slot of the built server with the most files, expectations and revisions that the limits
# allow, under the longest names.
from big_slots import WIDE, check_publish_by_revision_hash_and_name
from harness import Client, Server

with Server() as server:
    client = Client()
    first, *_, last = WIDE.fill(client, saves=1, unpublished=8)
    assert WIDE.is_full(client)
    check_publish_by_revision_hash_and_name(client, WIDE, first, last)

    server.crash_and_restart()
    assert WIDE.download(Client()) == last
    assert server.stop() == 0
