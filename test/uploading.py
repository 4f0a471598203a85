#!/usr/bin/env python3
# Runs README.md's uploader against the built server. Each case has a player of its own.
from harness import PLAYERS, Client, start_server
from uploader import GameFile, Uploader

CASES = []


def case(check):
    CASES.append(check)


# The party expects the bag. Each file says which device wrote it.
def moment(device, bag, party):
    return {
        "bag": GameFile(bag, f"{device} bag {bag}".encode(), {}),
        "party": GameFile(party, f"{device} party {party}".encode(), {"bag": bag}),
    }


def is_published(client, folder):
    return client.download("q") == {name: each[:2] for name, each in folder.items()}


# Returns an uploader that has published the first save.
def after_first_save(client):
    uploader = Uploader(client, "q", moment("desk", 1, 1))
    assert uploader.run() is None and uploader.generation == 1
    return uploader


@case
def a_game_that_saves_during_a_round_is_caught_up_with(client):
    uploader = after_first_save(client)
    later = [moment("desk", at, at) for at in range(2, 9)]
    uploader.meanwhile = lambda: later and uploader.folder.update(later.pop(0))
    assert uploader.run() is None
    assert is_published(client, moment("desk", 8, 8))


@case
def the_player_may_keep_a_later_save_from_another_device(client):
    desk = after_first_save(client)
    desk.folder = moment("desk", 2, 2)
    assert desk.run() is None

    laptop = Uploader(client, "q", moment("laptop", 3, 3), generation=1)
    assert "another device" in laptop.run()
    assert is_published(client, desk.folder)

    laptop.keep_own_save()
    assert laptop.run() is None
    assert is_published(client, laptop.folder)


@case
def keeping_a_save_that_parted_earlier_mixes_nothing(client):
    desk = after_first_save(client)
    desk.folder = moment("desk", 2, 2)
    assert desk.run() is None

    laptop = Uploader(client, "q", moment("laptop", 2, 3), generation=1)
    assert "another device" in laptop.run()
    laptop.keep_own_save()
    assert "different copy" in laptop.run()
    assert is_published(client, desk.folder)

    assert client.restore("q", 2, 1) == "PUBLISHED 3"
    laptop.keep_own_save()
    assert laptop.run() is None
    assert is_published(client, laptop.folder)


server = start_server()
try:
    for i, check in enumerate(CASES):
        check(Client(PLAYERS[i]))
finally:
    server.kill()
