#!/usr/bin/env python3
# Restores the published save over the most unpublished revisions that the limits allow. The same
# revisions are then sent again with other contents, and published by the longest PUBLISH.
import hashlib

from harness import Client, Server, upload_moment

NAMES = [f"{i:064}" for i in range(256)]
FIRST = 2**63 - 9

with Server():
    client = Client()
    upload_moment(client, "wide", NAMES, FIRST, 100)
    assert client.publish("wide", NAMES) == "PUBLISHED 1"
    for i in range(1, 9):
        upload_moment(client, "wide", NAMES, FIRST + i, 100)

    assert client.ask("RESTORE wide @1 1") == "CURRENT 1"
    assert client.publish("wide", NAMES) == "CURRENT 1"

    files = upload_moment(client, "wide", NAMES, FIRST + 8, 100)
    wrong = f":{'0' * 64}" * 3
    words = [
        f"{name}={revision}{wrong}:{hashlib.sha256(contents).hexdigest()}"
        for name, (revision, contents) in files.items()
    ]
    assert client.publish("wide", words) == "PUBLISHED 2"
    assert client.download("wide") == files
