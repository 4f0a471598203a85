# Starts the built server and talks to it, for the scripts beside this file.
# The test runner sets PROGRAM and PORT.
import hashlib
import os
import pathlib
import socket
import subprocess
import time

PIECE_SIZE = 64 << 10
PLAYERS = [f"player-{i}" for i in range(50)]
PORT = int(os.environ["PORT"])
SLOW_SECONDS = 0.25


# Runs the built server for the length of a `with`, in the current folder.
class Server:
    def __enter__(self):
        self.start()
        return self

    def __exit__(self, *_):
        self.kill()

    def start(self):
        tokens = ",".join(f"{player}:token-for-the-{player}" for player in PLAYERS)
        self.process = subprocess.Popen(
            [os.environ["PROGRAM"], "--listen", f"127.0.0.1:{PORT}"],
            env={**os.environ, "TOKENS": tokens, "STET_MEMORY": "384M"},
            stdout=subprocess.PIPE,
        )
        assert self.process.stdout.readline().startswith(b"listening")

    def kill(self):
        self.process.kill()
        self.process.wait()

    def crash_and_restart(self):
        self.kill()
        self.start()

    # Sends SIGTERM, and returns the exit code.
    def stop(self):
        self.process.terminate()
        return self.process.wait(10)


# The store holds some of the disk in reserve, in a file called room.
def stored_bytes():
    try:
        paths = pathlib.Path("data").rglob("*")
        return sum(path.stat().st_size for path in paths if path.name != "room")
    except FileNotFoundError:  # The store has just merged a file away.
        return stored_bytes()


# The store's files shrink as it merges them, in the background.
def wait_until_stored_is_under(size):
    deadline = time.monotonic() + 60
    while stored_bytes() >= size:
        assert time.monotonic() < deadline, f"{stored_bytes()} bytes are still stored"
        time.sleep(0.2)


class Client:
    def __init__(self, player=PLAYERS[0]):
        self.socket = socket.create_connection(("127.0.0.1", PORT), timeout=60)
        self.replies = self.socket.makefile("rb")
        assert self.ask(f"AUTH token-for-the-{player}") == f"OK {player}"

    def line(self):
        return self.replies.readline().decode().rstrip("\n")

    # Returns the reply's first line. A slow one is printed, to show what the largest requests cost.
    def ask(self, request, body=b""):
        started = time.monotonic()
        self.socket.sendall(f"{request}\n".encode() + body)
        reply = self.line()
        if (seconds := time.monotonic() - started) > SLOW_SECONDS:
            print(f"{' '.join(request.split()[:2])} gave {reply[:40]} in {seconds:.2f} s")
        return reply

    def upload(self, slot, name, revision, contents, expects):
        digest = hashlib.sha256(contents).hexdigest()
        expected = "".join(f" {other}={at}" for other, at in expects.items())
        reply = self.ask(f"FILE {slot} {name} {revision} {len(contents)} {digest}{expected}")
        assert reply.startswith("SEND" if contents else "WHOLE"), reply
        for number in map(int, reply.split()[1:]):
            piece = contents[number * PIECE_SIZE : (number + 1) * PIECE_SIZE]
            reply = self.ask(f"PIECE {slot} {name} {revision} {number} {len(piece)}", piece)
        assert reply == "WHOLE", reply

    def publish(self, slot, words):
        return self.ask(f"PUBLISH {slot} {' '.join(words)}")

    # Returns each file's revision and contents.
    def download(self, slot, generation=""):
        files = {}
        for _ in range(int(self.ask(f"DOWNLOAD {slot} {generation}").split()[2])):
            _, name, revision, size, *_ = self.line().split()
            files[name] = (int(revision), self.replies.read(int(size)))
        return files


# Uploads a revision of every file, each expecting all the others, and returns what was sent.
def upload_moment(client, slot, names, revision, size):
    files = {name: (revision, os.urandom(size)) for name in names}
    for name, (_, contents) in files.items():
        expects = {other: revision for other in names if other != name}
        client.upload(slot, name, revision, contents, expects)
    return files
