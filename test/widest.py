#!/usr/bin/env python3
# Fills a slot of the built server with the most files, expectations and revisions that the limits
# allow, under the longest names.
from harness import Client, Server, fill_and_publish

with Server() as server:
    wide = fill_and_publish("wide", [f"{i:064}" for i in range(256)], 100)

    server.crash_and_restart()
    assert Client().download("wide") == wide

    assert server.stop() == 0
