# Slots whose saves are as large, or as wide, as the limits allow.
import hashlib

from harness import upload_moment

MAX_REVISION = 2**63 - 1
WRONG_HASH = "0" * 64


# A moment maps each file's name to its revision and its hash, since ten saves' contents are large.
def moment_of(files):
    return {
        name: (revision, hashlib.sha256(contents).hexdigest())
        for name, (revision, contents) in files.items()
    }


# The words of the longest PUBLISH: each file has four hashes, and only the last may be right.
def with_four_hashes(moment, is_right=True):
    return [
        f"{name}={revision}{f':{WRONG_HASH}' * 3}:{digest if is_right else WRONG_HASH}"
        for name, (revision, digest) in moment.items()
    ]


class BigSlot:
    def __init__(self, name, files, file_size):
        self.name = name
        self.files = files
        self.file_size = file_size

    def upload(self, client, revision):
        return moment_of(upload_moment(client, self.name, self.files, revision, self.file_size))

    # Without `words`, it lists the files' bare names.
    def publish(self, client, words=None):
        return client.publish(self.name, words or self.files)

    def download(self, client, generation=""):
        return moment_of(client.download(self.name, generation))

    def is_full(self, client):
        return client.ask(f"FILE {self.name} extra 1 1 {WRONG_HASH}") == "ERR full"

    # Publishes some saves, uploads some later moments, and returns them all. By default the last has
    # the highest revision that there is, so that the requests are as long as they can be.
    def fill(self, client, saves, unpublished, last_revision=MAX_REVISION):
        moments = []
        for still_to_come in reversed(range(saves + unpublished)):
            moments.append(self.upload(client, last_revision - still_to_come))
            if len(moments) <= saves:
                assert self.publish(client) == f"PUBLISHED {len(moments)}"
        return moments


HEAVY = BigSlot("heavy", ["a", "b", "c", "d"], 16 << 20)
WIDE = BigSlot("wide", [f"{i:064}" for i in range(256)], 100)


# The slot has one save, `first`, and is full of later moments, which end with `last`. That one ends
# up published.
def check_publish_by_revision_hash_and_name(client, slot, first, last):
    revisions = [f"{name}={revision}" for name, (revision, _) in first.items()]
    assert slot.publish(client, revisions) == "CURRENT 1"
    assert slot.publish(client, with_four_hashes(first, is_right=False)) == "ERR conflict"

    assert slot.publish(client) == "PUBLISHED 2"
    assert slot.download(client) == last
    assert slot.publish(client, with_four_hashes(last)) == "CURRENT 2"
