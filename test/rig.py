"""Runs demo/player.py as a person would, on a line that a test can cut."""
import concurrent.futures
import contextlib
import json
import os
import select
import socket
import subprocess
import sys
import threading
import time

DEMO = os.path.join(os.path.dirname(os.path.abspath(__file__)), "..", "demo")
sys.path.insert(0, DEMO)
from player import Link, Player

SERVER = ("127.0.0.1", int(os.environ["PORT"]))
HOUR = 3_600_000
NO_ANSWER = "! no answer from the server, still trying"


@contextlib.contextmanager
def running_server(address=SERVER):
    with subprocess.Popen([os.environ["PROGRAM"], "--listen", "%s:%d" % address],
                          stdout=subprocess.PIPE, text=True) as server:
        try:
            assert server.stdout.readline().startswith("listening on")
            yield
        finally:
            server.kill()


class Line:
    """Passes on one player's datagrams, in each direction that's up."""

    def __init__(self):
        self.near, self.far = (socket.socket(type=socket.SOCK_DGRAM) for _ in range(2))
        self.near.bind(("127.0.0.1", 0))
        self.far.connect(SERVER)
        self.address = self.near.getsockname()
        self.carries_requests = self.carries_replies = True
        self.requests = []  # even those that were lost
        self.replies = []  # just those that were passed on
        threading.Thread(target=self.run, daemon=True).start()

    def run(self):
        while True:
            ready, _, _ = select.select([self.near, self.far], [], [])
            with contextlib.suppress(ConnectionRefusedError):  # The player has exited.
                if self.near in ready:
                    datagram, self.player = self.near.recvfrom(65536)
                    self.requests.append(json.loads(datagram))
                    if self.carries_requests:
                        self.far.send(datagram)
                if self.far in ready:
                    datagram = self.far.recv(65536)
                    if self.carries_replies:
                        self.replies.append(json.loads(datagram))
                        self.near.sendto(datagram, self.player)

    def cut(self, only_replies=False):
        self.carries_requests, self.carries_replies = only_replies, False

    def close_port(self):
        """The player's socket then gets errors, as it does when a server has stopped."""
        self.cut()
        self.near.connect(self.address)

    def mend(self):
        self.near.connect(self.player)
        self.carries_requests = self.carries_replies = True

    def statuses(self):
        return [reply for reply in self.replies if reply["type"] == "status"]


class Terminal:
    """Bob's pretend player. `shown` has all that it has printed, on either stream."""

    def __init__(self, address, *arguments):
        command = [sys.executable, os.path.join(DEMO, "player.py"), "%s:%d" % address, "Bob"]
        self.process = subprocess.Popen([*command, *arguments], text=True, stdin=subprocess.PIPE,
                                        stdout=subprocess.PIPE, stderr=subprocess.STDOUT)
        self.shown = []
        self.reader = threading.Thread(target=self.read, daemon=True)
        self.reader.start()

    def read(self):
        for line in self.process.stdout:
            self.shown.append(line.rstrip("\n"))

    def type(self, line):
        print(line, file=self.process.stdin, flush=True)

    def wait_for_lines(self, count):
        deadline = time.monotonic() + 30
        while len(self.shown) < count:
            assert time.monotonic() < deadline, self.shown
            time.sleep(0.05)

    def complaints(self):
        """All that it has shown but the party's code and where the group is."""
        return [line for line in self.shown[1:] if ", told to " not in line]

    def exit_code(self, within):
        code = self.process.wait(within)
        self.reader.join()
        return code

    def __enter__(self):
        return self

    def __exit__(self, *_):
        self.process.kill()
        self.process.wait()


def report_for(ann, seconds):
    """Keeps Ann's player going, and returns her last status."""
    end = time.monotonic() + seconds
    while time.monotonic() < end:
        ann.report()
        time.sleep(0.05)
    return ann.report()


def report_until(ann, is_done):
    deadline = time.monotonic() + 30
    while not is_done(status := report_for(ann, 0.05)):
        assert time.monotonic() < deadline, f"it never happened: {status}"
    return status


@contextlib.contextmanager
def paused_party():
    """Gives Ann's player, Bob's terminal and his line, with the group paused at 100,000."""
    ann, line = Player(Link(SERVER), "Ann", HOUR), Line()
    ann.command("seek 100")
    settled = ann.report()["stamp"] + 1000  # Her seek overtakes nothing after this.
    with Terminal(line.address, ann.party) as bob:
        report_until(ann, lambda _: sum(it["stamp"] > settled for it in line.statuses()) > 1)
        yield ann, bob, line


def report_until_playing(ann, line):
    """Waits for Bob to be told, from now on, to play with a playing group."""
    since = ann.report()["stamp"]

    def is_playing(status):
        return (status["stamp"] > since and status["group"] == "playing"
                and status["order"]["do"] == "play")

    report_until(ann, lambda _: is_playing(line.statuses()[-1]))


def run_side_by_side(checks):
    """Each check is a function and its arguments. They spend their time waiting."""
    failures = 0
    with concurrent.futures.ThreadPoolExecutor(len(checks)) as pool:
        for (check, *arguments), run in [(check, pool.submit(*check)) for check in checks]:
            if problem := run.exception():
                print(f"{check.__name__}{tuple(arguments)}: {problem!r}")
                failures += 1
    sys.exit(f"{failures} of {len(checks)} failed" if failures else 0)
