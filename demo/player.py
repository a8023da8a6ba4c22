#!/usr/bin/env python3
"""A pretend player, with no picture. It shows what a real one has to do.

Type: play, pause, skip SECONDS, seek SECONDS, say TEXT, stall SECONDS or quit.
"""
import argparse
import collections
import contextlib
import json
import queue
import random
import socket
import sys
import threading
import time

REPORT_INTERVAL = 0.25

# How many seconds without an answer it takes to say so, to give up joining, and to lose a seat.
SHORT_SILENCE, JOIN_SILENCE, MAX_SILENCE = 2, 10, 120

GONE = {"no_such_party": "the party is gone", "not_joined": "my seat is gone"}


def time_awake():
    """The picture goes by this, in milliseconds, since nothing plays while the computer sleeps."""
    return int(time.monotonic() * 1000)


class Refused(Exception):
    pass


class Link:
    """Sends a request until it's answered, and looks after the cookie."""

    def __init__(self, server, source=None):
        self.socket = socket.socket(socket.AF_INET, socket.SOCK_DGRAM)
        if source:
            self.socket.bind((source, 0))
        self.socket.connect(server)
        self.cookie = ""
        self.reply_size = 0
        self.silent_since = time.monotonic()
        self.after_each_try = self.give_up_soon  # It's given the socket's error, if there was one.

    def silence(self):
        return time.monotonic() - self.silent_since

    def give_up_soon(self, error):
        if error:
            raise error
        if self.silence() >= JOIN_SILENCE:
            raise TimeoutError("the server doesn't answer")

    def ask(self, request):
        return self.ask_afresh(lambda: request)

    def ask_afresh(self, next_request):
        """Makes a request for each try, and returns the first answer to any of them."""
        self.silent_since, seqs = time.monotonic(), set()
        while True:
            request, deadline = next_request(), time.monotonic() + REPORT_INTERVAL
            seqs.add(request.get("seq"))
            reply, error = None, None
            try:
                self.send(request)
                reply = self.receive(seqs, deadline)
            except OSError as problem:
                error = problem
                time.sleep(max(deadline - time.monotonic(), 0))
            self.after_each_try(error)
            if not reply:
                continue
            if reply["type"] == "retry":
                self.cookie = reply["cookie"]
            elif reply["type"] in ("refused", "invalid"):
                raise Refused(reply.get("reason") or reply["detail"])
            else:
                return reply

    def send(self, request):
        self.socket.send(json.dumps({"cookie": self.cookie, **request}).encode())

    def receive(self, seqs, deadline):
        """Returns None if no reply comes in time."""
        while (left := deadline - time.monotonic()) > 0:
            self.socket.settimeout(left)
            try:
                datagram = self.socket.recv(65536)
            except socket.timeout:
                break
            self.reply_size = len(datagram)
            reply = json.loads(datagram)
            if reply["type"] != "retry":
                self.silent_since = time.monotonic()
            if reply["type"] in ("retry", "invalid") or reply.get("seq") in seqs:
                return reply


class Player:
    def __init__(self, link, name, length, inserts=(), party=None):
        self.link, self.length, self.inserts = link, length, inserts
        self.clock_ahead = random.randrange(10**9)  # so that no two players' clocks agree
        self.seq, self.got, self.reactions, self.stalled_until = 0, [], {}, 0
        # It plays from `start` at `speed`, once `time_awake` reads `since`.
        self.start, self.speed, self.since = 0, 0, 0
        self.reported = 0
        self.movable = [it for it in inserts if it.get("movable") and not it["skippable"]]
        self.watched = set()  # the movable breaks that the server has yet to hear of
        # In an early break, these are where it ends and where the story was left.
        self.early_end, self.left_at = None, None
        welcome = link.ask({"type": "join", "seq": random.randrange(1, 2**50), "party": party,
                            "name": name, "length": length, "inserts": list(inserts)})
        self.party, self.token = welcome["party"], welcome["token"]
        self.stamp, self.heard_at = welcome["stamp"], self.clock()

    def clock(self):
        """This has to keep running while the computer sleeps, which a monotonic clock may not."""
        has_boot_time = hasattr(time, "CLOCK_BOOTTIME")
        seconds = time.clock_gettime(time.CLOCK_BOOTTIME) if has_boot_time else time.time()
        return int(seconds * 1000) + self.clock_ahead

    def showing(self):
        """What's on the screen, which may be an early break."""
        played = max(time_awake() - self.since, 0) * self.speed // 1000
        return min(self.start + played, self.early_end or self.length)

    def position(self):
        return self.left_at if self.early_end else self.showing()

    def finish_breaks(self):
        """Notes the breaks that have ended, and leaves an early one. Returns what's showing."""
        showing = self.showing()
        self.watched.update(it["from"] for it in self.movable if self.start < it["to"] <= showing)
        if showing != self.early_end:
            return showing
        self.start, self.speed, self.early_end = self.left_at, 0, None
        return self.start

    def request(self, kind, **fields):
        self.seq += 1
        return {"type": kind, "party": self.party, "token": self.token, "seq": self.seq, **fields}

    def ask(self, kind, **fields):
        return self.link.ask(self.request(kind, **fields))

    def stall(self, milliseconds):
        self.start, self.speed = self.finish_breaks(), 0
        self.stalled_until = time_awake() + milliseconds

    def next_report(self):
        clock, awake, showing = self.clock(), time_awake(), self.finish_breaks()
        buffered = min(30_000, (self.early_end or self.length) - showing)
        return self.request("report", clock=clock,
                            position=self.left_at if self.early_end else showing,
                            early=showing if self.early_end else None, watched=sorted(self.watched),
                            speed=self.speed if awake >= self.since else 0,
                            buffered=0 if awake < self.stalled_until else buffered,
                            stamp=self.stamp, heard_at=self.heard_at, got=self.got)

    def report(self):
        """Reports once and obeys. Returns the status, less any reactions that it already had."""
        sent = {}

        # A report is never repeated. After an outage it would be out of date, or refused as stale.
        def send_another():
            report = self.next_report()
            sent[report["seq"]] = report
            return report

        status = self.link.ask_afresh(send_another)
        answered = sent[status["seq"]]
        self.reported = answered["position"]
        self.stamp, self.heard_at = status["stamp"], self.clock()
        self.got = [reaction["id"] for reaction in status["reactions"]]
        status["reactions"] = [r for r in status["reactions"] if r["id"] not in self.reactions]
        self.reactions.update((reaction["id"], reaction) for reaction in status["reactions"])

        showing = self.finish_breaks()
        self.watched.difference_update(answered["watched"])
        # If an early break has ended since the report, the order was for that and not for the story.
        if answered["early"] is None or self.early_end:
            self.obey(status["order"], showing)
        if time_awake() < self.stalled_until:
            self.speed = 0
        return status

    def obey(self, order, showing):
        self.start = order["to"] if order["do"] == "jump" else showing
        self.speed = order.get("speed", 1000 if "until" in order else 0)
        self.since = time_awake() + max(order.get("until", 0) - self.clock(), 0)
        # If it has played into an insert since its report, it can't leave from there, and waits.
        is_in_insert = any(it["from"] <= showing < it["to"] for it in self.inserts)
        if order["do"] == "break" and not is_in_insert:
            self.start, self.speed = order["from"], 1000
            self.early_end, self.left_at = order["to"], showing

    def press(self, line):
        """Returns the kind and fields of the request that a line stands for now, if it needs one."""
        verb, _, rest = line.strip().partition(" ")
        if verb in ("play", "pause"):
            return verb, {}
        if verb == "skip":
            return "skip", {"by": int(rest) * 1000, "seen": self.stamp}
        if verb == "seek":
            return "seek", {"position": int(rest) * 1000, "seen": self.stamp}
        if verb == "say":
            return "react", {"position": self.position(), "text": rest}
        if verb == "stall":
            return self.stall(int(rest) * 1000)
        if verb == "quit" and not rest:
            return "leave", {}
        raise ValueError(__doc__.splitlines()[-1])

    def command(self, line):
        if press := self.press(line):
            self.ask(press[0], **press[1])


class Keyboard:
    """Keeps each press as it was when it was typed, however long it has to wait to be sent."""

    def __init__(self, player):
        self.player, self.lines, self.presses = player, queue.Queue(), collections.deque()
        self.quit_at = None
        threading.Thread(target=lambda: [*map(self.lines.put, sys.stdin), self.lines.put("quit")],
                         daemon=True).start()

    def read(self):
        """Call this before the player takes in a reply, which has a later stamp."""
        while not self.lines.empty():
            try:
                if press := self.player.press(self.lines.get()):
                    self.presses.append(press)
                    if press[0] == "leave" and not self.quit_at:
                        self.quit_at = time.monotonic()
            except ValueError as problem:
                print("!", problem, flush=True)


def watch(player):
    keyboard, link = Keyboard(player), player.link
    shown = None

    def keep_trying(_error):
        nonlocal shown
        keyboard.read()
        if link.silence() < SHORT_SILENCE:
            return
        if keyboard.quit_at and time.monotonic() - keyboard.quit_at >= SHORT_SILENCE:
            with contextlib.suppress(OSError):
                link.send(player.request("leave"))  # It may be only the replies that are lost.
            sys.exit()
        if link.silence() >= MAX_SILENCE:
            sys.exit("no answer from the server for 2 minutes")
        if shown != "silence":
            print("! no answer from the server, still trying", flush=True)
        shown = "silence"

    link.after_each_try = keep_trying
    while True:
        try:
            keyboard.read()
            while keyboard.presses:
                kind, fields = keyboard.presses.popleft()
                if kind == "leave":
                    with contextlib.suppress(Refused):  # as its repeat is, if the answer was lost
                        player.ask(kind)
                    return
                player.ask(kind, **fields)
            status = player.report()
        except Refused as refusal:
            if str(refusal) in GONE:
                sys.exit(f"{GONE[str(refusal)]} ({refusal})")
            print("!", refusal, flush=True)
            continue
        for reaction in status["reactions"]:
            print(f"{reaction['from']} at {reaction['moment'] / 1000:.1f}: {reaction['text']}")
        group = status["group"] + (f" for {status['waiting_for']}" if "waiting_for" in status else "")
        order = status["order"]["do"] + (" (in an early break)" if player.early_end else "")
        summary = (group, order, status["moment"] // 5000)
        if summary != shown:
            print(f"{group}, story {status['moment'] / 1000:.1f}, "
                  f"my copy {player.position() / 1000:.1f}, told to {order}")
        shown = summary
        sys.stdout.flush()
        time.sleep(REPORT_INTERVAL)


def inserts_for(options):
    """Lays out a copy, from each insert's moment, length and kind."""
    planned = [(0, 30_000, "recap"), (20_000, 10_000, "break")] if options.ads else []
    planned += [(seconds * 1000, 15_000, "movable") for seconds in options.movable]
    inserts, inserted = [], 0
    for moment, length, kind in sorted(planned):
        inserts.append({"from": moment + inserted, "to": moment + inserted + length,
                        "skippable": kind == "recap", "movable": kind == "movable"})
        inserted += length
    return inserts


def main():
    parser = argparse.ArgumentParser(description=__doc__)
    parser.add_argument("server", help="HOST:PORT")
    parser.add_argument("name")
    parser.add_argument("party", nargs="?", help="a party's code, or none to open one")
    parser.add_argument("--ads", action="store_true",
                        help="add a 30 s recap, and a 10 s break 20 s into the story")
    parser.add_argument("--movable", type=int, action="append", default=[], metavar="SECONDS",
                        help="add a movable 15 s break this far into the story (may be repeated)")
    options = parser.parse_args()
    host, _, port = options.server.rpartition(":")
    if not (port.isdecimal() and int(port) < 65536):
        sys.exit("can't join: the server must be HOST:PORT")
    inserts = inserts_for(options)
    length = 3_600_000 + sum(insert["to"] - insert["from"] for insert in inserts)
    try:
        player = Player(Link((host, int(port))), options.name, length, inserts, options.party)
    except Refused as refusal:
        sys.exit(f"can't join: {refusal}")
    except OSError as problem:
        sys.exit(f"can't join: {problem.strerror or problem}")
    print("party", player.party, flush=True)
    watch(player)


if __name__ == "__main__":
    main()
