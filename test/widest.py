#!/usr/bin/env python3
# Fills a slot of the built server with the most files, expectations and revisions that the limits
# allow, under the longest names.
from harness import Client, fill_and_publish, start_server

server = start_server()
try:
    wide = fill_and_publish("wide", [f"{i:064}" for i in range(256)], 100)

    server.kill()
    server.wait()
    server = start_server()
    assert Client().download("wide") == wide

    server.terminate()
    assert server.wait(10) == 0
finally:
    server.kill()
