#!/usr/bin/env python3
# Deletes ten of the largest saves, and one more revision of each file, from the built server. It's
# killed as soon as it replies, so only the pieces that it had freed by then can leave the disk.
import pathlib
import time

from harness import Client, start_server, upload_moment

NAMES = ["a", "b", "c", "d"]
SIZE = 16 << 20


# The store holds some of the disk in reserve, in a file called room.
def stored_bytes():
    try:
        paths = pathlib.Path("data").rglob("*")
        return sum(path.stat().st_size for path in paths if path.name != "room")
    except FileNotFoundError:  # The store has just merged a file away.
        return stored_bytes()


server = start_server()
try:
    client = Client()
    for revision in range(1, 12):
        upload_moment(client, "heavy", NAMES, revision, SIZE)
        if revision <= 10:
            assert client.publish("heavy", NAMES) == f"PUBLISHED {revision}"
    assert stored_bytes() >= 44 * SIZE

    assert client.delete("heavy", 10) == "OK"
    server.kill()
    server.wait()
    server = start_server()
    assert Client().ask("HISTORY heavy") == "HISTORY 0"

    # The store's files shrink as it merges them, in the background.
    deadline = time.monotonic() + 60
    while stored_bytes() >= SIZE:
        assert time.monotonic() < deadline, f"{stored_bytes()} bytes are still stored"
        time.sleep(0.2)
finally:
    server.kill()
