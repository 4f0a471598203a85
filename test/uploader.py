# The uploader that README.md describes, which uploader_tests.py runs. Change it along with README.md.
import hashlib
import re
from collections import namedtuple

from harness import PIECE_SIZE

MAX_ROUNDS = 12  # No test needs more, unless the uploader would never stop.


class GameFile(namedtuple("GameFile", "revision contents expects")):
    def hash(self):
        return hashlib.sha256(self.contents).hexdigest()


def broken_limit(files):
    for name, game_file in files.items():
        for each in [name, *game_file.expects]:
            if not re.fullmatch(r"(?!\.)[A-Za-z0-9._-]{1,64}", each):
                return f"{each} isn't allowed as a name"
        if len(game_file.contents) > 16 << 20:
            return f"{name} is over 16 MiB"
    if not 1 <= len(files) <= 256:
        return "a save has to have from 1 to 256 files"
    if sum(len(each.contents) for each in files.values()) > 64 << 20:
        return "this save is over 64 MiB"
    return None


class Uploader:
    # `folder` maps names to GameFiles. `meanwhile` is called before each read of one, so that the
    # game or another device can act at that point.
    def __init__(self, client, slot, folder, generation=0, meanwhile=lambda: None):
        self.client = client
        self.slot = slot
        self.folder = folder
        self.generation = generation
        self.meanwhile = meanwhile
        self.requests = []
        self.hashes = {}  # of each file, as read since the start, PUBLISHED or CURRENT

    # Goes in rounds until it stops. Returns what it tells the player, if anything.
    def run(self):
        previous = None
        for _ in range(MAX_ROUNDS):
            names = list(self.folder)
            files = {name: self.read(name) for name in names}
            if limit := broken_limit(files):
                return limit

            reply = self.round(files)
            if reply == "CURRENT":
                return None
            elif reply == "ERR moved":
                return "another device has replaced the save"
            elif reply == "ERR not_newer":
                if list(self.folder) == names:
                    return (
                        "this save wasn't published, and a game whose files were all renamed"
                        " needs a new slot"
                    )
            elif reply in ("ERR old", "ERR conflict"):
                if reply == previous:
                    return "the server has a later or a different copy of a file"
            elif reply == "ERR full":
                assert self.ask(f"DISCARD {self.slot}") == "OK"
            elif reply not in ("REREAD", "PUBLISHED"):
                assert reply not in ("ERR down", "ERR busy"), "no test makes the server fail"
                return f"this save wasn't published, because of {reply}"
            previous = reply
        raise AssertionError(f"the uploader never stops, and last got {reply}")

    # What the player may choose after ERR moved.
    def keep_own_save(self):
        count = int(self.ask(f"HISTORY {self.slot}").split()[1])
        saves = [self.client.line() for _ in range(count)]
        self.generation = int(saves[0].split()[0])

    # Returns the reply that decides what to do next, without its numbers.
    def round(self, files):
        refusal = None
        words = []
        for name, game_file in files.items():
            others = [each for each in self.hashes.get(name, []) if each != game_file.hash()]
            self.hashes[name] = [game_file.hash(), *others[:3]]
            words.append(f"{name}={game_file.revision}:{':'.join(self.hashes[name])}")
            reply = self.send_file(name, game_file)
            if reply in ("ERR old", "ERR conflict"):
                refusal = reply
            elif reply not in ("WHOLE", "TORN", "ERR unannounced"):
                return reply

        reply = self.publish(words)
        return reply if reply == "ERR moved" else refusal or reply

    def send_file(self, name, game_file):
        revision, contents, expects = game_file
        digest = game_file.hash()
        expected = "".join(f" {other}={at}" for other, at in expects.items())
        reply = self.ask(f"FILE {self.slot} {name} {revision} {len(contents)} {digest}{expected}")
        for number in map(int, reply.split()[1:] if reply.startswith("SEND") else []):
            revision, contents, _ = self.read(name)
            piece = contents[number * PIECE_SIZE : (number + 1) * PIECE_SIZE]
            reply = self.ask(f"PIECE {self.slot} {name} {revision} {number} {len(piece)}", piece)
            if not reply.startswith("MORE"):
                break
        return reply

    def publish(self, words):
        reply = self.ask(f"PUBLISH {self.slot} @{self.generation} {' '.join(words)}")
        verb, number, *_ = reply.split()
        if verb in ("PUBLISHED", "CURRENT"):
            self.hashes.clear()
        if verb == "PUBLISHED":
            self.generation = int(number)
        elif verb == "REREAD":
            for _ in range(int(number)):
                self.client.line()
        return reply if verb == "ERR" else verb

    def read(self, name):
        self.meanwhile()
        return self.folder[name]

    def ask(self, request, body=b""):
        self.requests.append(request)
        return self.client.ask(request, body)
