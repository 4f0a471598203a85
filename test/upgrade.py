#!/usr/bin/env python3
# Opens a data folder that the last build without history wrote. That build published bag 1 with
# party 1 and then with party 2, and received party 3.
import pathlib
import zipfile

from harness import Client, Server

SECOND = {"bag": (1, b"rope"), "party": (2, b"hp 7")}

zipfile.ZipFile(pathlib.Path(__file__).with_name("before_history.zip")).extractall()
with Server():
    client = Client()
    assert (client.ask("HISTORY quest"), client.line()) == ("HISTORY 1", "2 0 bag=1 party=2")
    assert client.ask("DOWNLOAD quest 1") == "ERR not_kept"
    assert client.download("quest") == SECOND

    assert client.ask("PUBLISH quest @2 bag party") == "PUBLISHED 3"
    assert client.ask("RESTORE quest @3 2") == "PUBLISHED 4"
    assert client.download("quest", 2) == client.download("quest", 4) == SECOND
    assert client.download("quest", 3) == {**SECOND, "party": (3, b"hp 5")}

    assert client.ask("DELETE quest @4") == "OK"
    assert client.ask("HISTORY quest") == "HISTORY 0"
