#!/usr/bin/env python3
"""A pretend player, with no picture. It shows what a real one has to do.

Type: play, pause, skip SECONDS, seek SECONDS, say TEXT, stall SECONDS or quit.
"""
import argparse
import collections
import json
import queue
import random
import socket
import sys
import threading
import time

REPORT_INTERVAL = 0.25


class Refused(Exception):
    pass


class Link:
    """Sends a request until it's answered, and looks after the cookie."""

    def __init__(self, server, source=None):
        self.socket = socket.socket(socket.AF_INET, socket.SOCK_DGRAM)
        if source:
            self.socket.bind((source, 0))
        self.socket.connect(server)
        self.socket.settimeout(REPORT_INTERVAL)
        self.cookie = ""
        self.reply_size = 0
        self.after_each_try = lambda: None

    def ask(self, request):
        for _ in range(40):
            self.socket.send(json.dumps({"cookie": self.cookie, **request}).encode())
            try:
                reply = self.receive(request.get("seq"))
            except socket.timeout:
                continue
            finally:
                self.after_each_try()
            if reply["type"] == "retry":
                self.cookie = reply["cookie"]
            elif reply["type"] in ("refused", "invalid"):
                raise Refused(reply.get("reason") or reply["detail"])
            else:
                return reply
        raise TimeoutError("the server doesn't answer")

    def receive(self, seq):
        while True:
            datagram = self.socket.recv(65536)
            self.reply_size = len(datagram)
            reply = json.loads(datagram)
            if reply["type"] in ("retry", "invalid") or reply.get("seq") == seq:
                return reply


class Player:
    def __init__(self, link, name, length, inserts=(), party=None):
        self.link, self.length, self.inserts = link, length, inserts
        self.clock_ahead = random.randrange(10**9)  # so that no two players' clocks agree
        self.seq, self.got, self.reactions, self.stalled_until = 0, [], {}, 0
        # It plays from `start` at `speed`, once its clock reads `since`.
        self.start, self.speed, self.since = 0, 0, 0
        self.reported = 0
        self.movable = [it for it in inserts if it.get("movable") and not it["skippable"]]
        self.watched = set()  # the movable breaks that the server has yet to hear of
        # In an early break, these are where it ends and where the story was left.
        self.early_end, self.left_at = None, None
        welcome = link.ask({"type": "join", "seq": random.randrange(1, 2**50), "party": party,
                            "name": name, "length": length, "inserts": list(inserts)})
        self.party, self.token = welcome["party"], welcome["token"]
        self.stamp, self.heard_at = welcome["stamp"], self.clock()

    def clock(self):
        return int(time.monotonic() * 1000) + self.clock_ahead

    def showing(self):
        """What's on the screen, which may be an early break."""
        played = max(self.clock() - self.since, 0) * self.speed // 1000
        return min(self.start + played, self.early_end or self.length)

    def position(self):
        return self.left_at if self.early_end else self.showing()

    def finish_breaks(self):
        """Notes the breaks that have ended, and leaves an early one. Returns what's showing."""
        showing = self.showing()
        self.watched.update(it["from"] for it in self.movable if self.start < it["to"] <= showing)
        if showing != self.early_end:
            return showing
        self.start, self.speed, self.early_end = self.left_at, 0, None
        return self.start

    def ask(self, kind, **fields):
        self.seq += 1
        return self.link.ask({"type": kind, "party": self.party, "token": self.token,
                              "seq": self.seq, **fields})

    def stall(self, milliseconds):
        self.start, self.speed = self.finish_breaks(), 0
        self.stalled_until = self.clock() + milliseconds

    def report(self):
        """Reports once and obeys. Returns the status, less any reactions that it already had."""
        clock, showing = self.clock(), self.finish_breaks()
        early_end, watched = self.early_end, sorted(self.watched)
        self.reported = self.left_at if early_end else showing
        buffered = min(30_000, (early_end or self.length) - showing)
        is_stalled = clock < self.stalled_until
        status = self.ask("report", clock=clock, position=self.reported,
                          early=showing if early_end else None, watched=watched,
                          speed=self.speed if clock >= self.since else 0,
                          buffered=0 if is_stalled else buffered,
                          stamp=self.stamp, heard_at=self.heard_at, got=self.got)
        self.stamp, self.heard_at = status["stamp"], self.clock()
        self.got = [reaction["id"] for reaction in status["reactions"]]
        status["reactions"] = [r for r in status["reactions"] if r["id"] not in self.reactions]
        self.reactions.update((reaction["id"], reaction) for reaction in status["reactions"])

        showing = self.finish_breaks()
        self.watched.difference_update(watched)
        # If an early break has ended since the report, the order was for that and not for the story.
        if self.early_end == early_end:
            self.obey(status["order"], showing)
        if self.clock() < self.stalled_until:
            self.speed = 0
        return status

    def obey(self, order, showing):
        self.start = order["to"] if order["do"] == "jump" else showing
        self.speed = order.get("speed", 1000 if "until" in order else 0)
        self.since = max(order.get("until", 0), self.clock())
        # If it has played into an insert since its report, it can't leave from there, and waits.
        is_in_insert = any(it["from"] <= showing < it["to"] for it in self.inserts)
        if order["do"] == "break" and not is_in_insert:
            self.start, self.speed = order["from"], 1000
            self.early_end, self.left_at = order["to"], showing

    def press(self, line):
        """Returns the kind and fields of the request that a line stands for now, if it needs one."""
        verb, _, rest = line.strip().partition(" ")
        if verb in ("play", "pause"):
            return verb, {}
        if verb == "skip":
            return "skip", {"by": int(rest) * 1000, "seen": self.stamp}
        if verb == "seek":
            return "seek", {"position": int(rest) * 1000, "seen": self.stamp}
        if verb == "say":
            return "react", {"position": self.position(), "text": rest}
        if verb == "stall":
            return self.stall(int(rest) * 1000)
        if verb == "quit" and not rest:
            return "leave", {}
        raise ValueError(__doc__.splitlines()[-1])

    def command(self, line):
        if press := self.press(line):
            self.ask(press[0], **press[1])


class Keyboard:
    """Keeps each press as it was when it was typed, however long it has to wait to be sent."""

    def __init__(self, player):
        self.player, self.lines, self.presses = player, queue.Queue(), collections.deque()
        threading.Thread(target=lambda: [*map(self.lines.put, sys.stdin), self.lines.put("quit")],
                         daemon=True).start()

    def read(self):
        """Call this before the player takes in a reply, which has a later stamp."""
        while not self.lines.empty():
            try:
                if press := self.player.press(self.lines.get()):
                    self.presses.append(press)
            except ValueError as problem:
                print("!", problem, flush=True)


def watch(player):
    keyboard = Keyboard(player)
    player.link.after_each_try = keyboard.read
    shown = None
    while True:
        try:
            keyboard.read()
            while keyboard.presses:
                kind, fields = keyboard.presses.popleft()
                player.ask(kind, **fields)
                if kind == "leave":
                    return
            status = player.report()
        except Refused as problem:
            print("!", problem, flush=True)
            if str(problem) in ("not_joined", "no_such_party"):
                return
            continue
        for reaction in status["reactions"]:
            print(f"{reaction['from']} at {reaction['moment'] / 1000:.1f}: {reaction['text']}")
        group = status["group"] + (f" for {status['waiting_for']}" if "waiting_for" in status else "")
        order = status["order"]["do"] + (" (in an early break)" if player.early_end else "")
        summary = (group, order, status["moment"] // 5000)
        if summary != shown:
            print(f"{group}, story {status['moment'] / 1000:.1f}, "
                  f"my copy {player.position() / 1000:.1f}, told to {order}")
        shown = summary
        sys.stdout.flush()
        time.sleep(REPORT_INTERVAL)


def inserts_for(options):
    """Lays out a copy, from each insert's moment, length and kind."""
    planned = [(0, 30_000, "recap"), (20_000, 10_000, "break")] if options.ads else []
    planned += [(seconds * 1000, 15_000, "movable") for seconds in options.movable]
    inserts, inserted = [], 0
    for moment, length, kind in sorted(planned):
        inserts.append({"from": moment + inserted, "to": moment + inserted + length,
                        "skippable": kind == "recap", "movable": kind == "movable"})
        inserted += length
    return inserts


def main():
    parser = argparse.ArgumentParser(description=__doc__)
    parser.add_argument("server", help="HOST:PORT")
    parser.add_argument("name")
    parser.add_argument("party", nargs="?", help="a party's code, or none to open one")
    parser.add_argument("--ads", action="store_true",
                        help="add a 30 s recap, and a 10 s break 20 s into the story")
    parser.add_argument("--movable", type=int, action="append", default=[], metavar="SECONDS",
                        help="add a movable 15 s break this far into the story (may be repeated)")
    options = parser.parse_args()
    host, _, port = options.server.rpartition(":")
    if not (port.isdecimal() and int(port) < 65536):
        sys.exit("can't join: the server must be HOST:PORT")
    inserts = inserts_for(options)
    length = 3_600_000 + sum(insert["to"] - insert["from"] for insert in inserts)
    try:
        player = Player(Link((host, int(port))), options.name, length, inserts, options.party)
    except Refused as refusal:
        sys.exit(f"can't join: {refusal}")
    except OSError as problem:
        sys.exit(f"can't join: {problem.strerror or problem}")
    print("party", player.party, flush=True)
    watch(player)


if __name__ == "__main__":
    main()
