#!/usr/bin/env python3
# Tests README.md's uploader, in uploader.py, against the built server. Each case has its own player.
import random
import string

from harness import PLAYERS, Client, Server
from uploader import GameFile, Uploader

MIB = 1 << 20
CASES = []


def case(check):
    CASES.append(check)


# The party expects the bag. Each file says which device wrote it.
def moment(device, bag, party):
    return {
        "bag": GameFile(bag, f"{device} bag {bag}".encode(), {}),
        "party": GameFile(party, f"{device} party {party}".encode(), {"bag": bag}),
    }


def is_published(client, folder, slot="q"):
    return client.download(slot) == {name: each[:2] for name, each in folder.items()}


# Returns an uploader that has published the first save.
def after_first_save(client):
    uploader = Uploader(client, "q", moment("desk", 1, 1))
    assert uploader.run() is None and uploader.generation == 1
    return uploader


@case
def a_game_that_saves_during_a_round_is_caught_up_with(client):
    uploader = after_first_save(client)
    later = [moment("desk", at, at) for at in range(2, 9)]
    uploader.meanwhile = lambda: later and uploader.folder.update(later.pop(0))
    assert uploader.run() is None
    assert is_published(client, moment("desk", 8, 8))


@case
def the_player_may_keep_a_later_save_from_another_device(client):
    desk = after_first_save(client)
    desk.folder = moment("desk", 2, 2)
    assert desk.run() is None

    laptop = Uploader(client, "q", moment("laptop", 3, 3), generation=1)
    assert "another device" in laptop.run()
    assert is_published(client, desk.folder)

    laptop.keep_own_save()
    assert laptop.run() is None
    assert is_published(client, laptop.folder)


@case
def keeping_a_save_that_parted_earlier_mixes_nothing(client):
    desk = after_first_save(client)
    desk.folder = moment("desk", 2, 2)
    assert desk.run() is None

    laptop = Uploader(client, "q", moment("laptop", 2, 3), generation=1)
    assert "another device" in laptop.run()
    laptop.keep_own_save()
    assert "different copy" in laptop.run()
    assert is_published(client, desk.folder)

    assert client.ask("RESTORE q @2 1") == "PUBLISHED 3"
    laptop.keep_own_save()
    assert laptop.run() is None
    assert is_published(client, laptop.folder)


@case
def loading_an_earlier_save_mixes_nothing(client):
    uploader = after_first_save(client)
    uploader.folder = moment("first try", 2, 2)
    assert uploader.run() is None

    uploader.folder = moment("second try", 2, 3)
    assert "different copy" in uploader.run()
    assert is_published(client, moment("first try", 2, 2))


# At any read by either uploader, its game may save, or the other uploader may run. Both players
# always choose to keep their own save.
@case
def whenever_two_devices_play_and_upload_each_save_is_one_devices(client):
    winners = set()
    for seed in range(30):
        rng = random.Random(seed)
        slot = f"seed-{seed}"
        devices = {name: Uploader(client, slot, moment(name, 1, 1)) for name in ["desk", "laptop"]}
        running = set()

        def play(name):
            bag, party = (each.revision for each in devices[name].folder.values())
            devices[name].folder.update(moment(name, bag + rng.randrange(2), party + 1))

        def upload(name):
            running.add(name)
            if devices[name].run() == "another device has replaced the save":
                devices[name].keep_own_save()
            running.remove(name)

        def meanwhile():
            name = rng.choice(list(devices))
            if rng.randrange(6) == 0:
                play(name)
            elif rng.randrange(3) == 0 and name not in running:
                upload(name)

        for each in devices.values():
            each.meanwhile = meanwhile
        for _ in range(8):
            upload(rng.choice(list(devices)))

        for generation in range(1, max(each.generation for each in devices.values()) + 1)[-10:]:
            files = client.download(slot, generation).values()
            writers = {contents.split()[0] for _, contents in files}
            assert len(writers) == 1, (seed, generation, files)
            winners |= writers
    assert len(winners) == 2


@case
def the_player_is_told_when_every_file_is_renamed(client):
    uploader = after_first_save(client)
    uploader.folder = {
        "bag.dat": GameFile(2, b"rope", {"party.dat": 2}),
        "party.dat": GameFile(2, b"hp 9", {"bag.dat": 2}),
    }
    told = uploader.run()
    assert told and "wasn't published" in told and "new slot" in told, told
    assert is_published(client, moment("desk", 1, 1))

    assert Uploader(client, "renamed", uploader.folder).run() is None


def files_of(sizes):
    return {f"town-{i}": GameFile(2, bytes(size), {}) for i, size in enumerate(sizes)}


@case
def a_save_over_a_limit_is_not_sent_and_the_player_is_told_which(client):
    uploader = after_first_save(client)
    for more, limit in [
        (files_of([16 * MIB] * 37), "64 MiB"),
        (files_of([1] * 255), "256 files"),
        (files_of([16 * MIB + 1]), "16 MiB"),
        ({"New Town.sav": GameFile(2, b"", {})}, "name"),
    ]:
        uploader.folder = moment("desk", 2, 2) | more
        uploader.requests.clear()
        assert limit in uploader.run()
        assert uploader.requests == []
        assert is_published(client, moment("desk", 1, 1))


# Folders on both sides of every limit, each with whether it's within them.
def folders_at_the_limits():
    for over in (0, 1):
        yield files_of([0] * (1 - over)), not over
        yield files_of([0] * (256 + over)), not over
        yield files_of([16 * MIB + over]), not over
        yield files_of([16 * MIB] * 4 + [over]), not over
        yield {"n" * (64 + over): GameFile(1, b"", {})}, not over
    for c in string.printable + "é٣":
        is_allowed = c in string.ascii_letters + string.digits + ".-_"
        yield {f"a{c}": GameFile(1, b"", {})}, is_allowed
        yield {f"{c}a": GameFile(1, b"", {})}, is_allowed and c != "."
    yield {"party": GameFile(1, b"", {"New Town.sav": 1})}, False


@case
def a_save_is_published_if_it_is_within_the_limits_and_otherwise_none_of_it_is_sent(client):
    for folder, is_within in folders_at_the_limits():
        uploader = Uploader(client, "q", folder)
        told = uploader.run()
        if is_within:
            assert is_published(client, folder), (list(folder), told)
            assert client.ask(f"DELETE q @{uploader.generation}") == "OK"
        else:
            assert told and not uploader.requests, f"{list(folder)} was sent"


# A complete save of a few files, which may be earlier or later than any other, or unrelated to it.
def random_folder(rng):
    names = rng.sample(["bag", "party", "bag.dat", "party.dat"], rng.randint(1, 3))
    revisions = {name: rng.randrange(4) for name in names}
    return {
        name: GameFile(
            revision,
            rng.choice([b"", b"a", b"b"]),
            {other: at for other, at in revisions.items() if other != name and rng.randrange(2)},
        )
        for name, revision in revisions.items()
    }


# There are more games than the player may have slots.
@case
def whatever_is_in_the_folder_it_is_published_or_the_player_is_told(client):
    for seed in range(34):
        rng = random.Random(seed)
        uploader = Uploader(client, f"seed-{seed}", {})
        for _ in range(8):
            uploader.folder = random_folder(rng)
            told = uploader.run()
            assert told or is_published(client, uploader.folder, uploader.slot), f"seed {seed}"


with Server():
    for i, check in enumerate(CASES):
        check(Client(PLAYERS[i]))
