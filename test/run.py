#!/usr/bin/env python3
"""Runs the built server, for what a simulation can't show: real sockets, time and sizes."""
import os
import random
import socket
import subprocess
import sys
import time

DEMO = os.path.join(os.path.dirname(os.path.abspath(__file__)), "..", "demo")
sys.path.insert(0, DEMO)
from player import Link, Player, Refused

SERVER = ("127.0.0.1", int(os.environ["PORT"]))
HOUR = 3_600_000


def watch_until(players, is_done):
    deadline = time.monotonic() + 30
    while not is_done([player.report() for player in players]):
        assert time.monotonic() < deadline, "it never happened"
        time.sleep(0.1)


def two_friends_watch_together():
    ann = Player(Link(SERVER), "Ann", HOUR)
    inserts = [{"from": 0, "to": 30_000, "skippable": True},
               {"from": 31_000, "to": 33_000, "skippable": False}]
    bob = Player(Link(SERVER), "Bob", HOUR + 32_000, inserts, ann.party)
    ann.ask("react", position=1500, text="a twist")
    ann.command("play")

    def is_together(statuses):
        assert not statuses[1]["reactions"] or bob.reported >= 33_500, "a spoiler"
        return (statuses[0]["group"] == "playing" and bob.reactions
                and abs(bob.position() - 32_000 - ann.position()) < 60)

    watch_until([ann, bob], is_together)
    bob.stall(HOUR)
    watch_until([ann, bob], lambda statuses: statuses[0].get("waiting_for") == "Bob")
    bob.stall(0)
    watch_until([ann, bob], is_together)


def movable(start, length):
    return {"from": start, "to": start + length, "skippable": False, "movable": True}


def one_stop_serves_two_breaks():
    bob = Player(Link(SERVER), "Bob", HOUR + 9000, [movable(500, 9000)])
    cat = Player(Link(SERVER), "Cat", HOUR + 3000, [movable(3000, 3000)], bob.party)
    bob.ask("react", position=11_500, text="a twist")
    bob.command("play")
    breaks = []

    def is_past_both(statuses):
        order = statuses[1]["order"]
        if order["do"] == "break":
            breaks.append((order["from"], order["to"], statuses[1]["waiting_for"]))
        assert not statuses[1]["reactions"] or cat.reported >= 2500, "a spoiler"
        assert order["do"] == "jump" or not 3000 <= cat.reported < 6000, "a break was repeated"
        return bob.reported > 13_000 and cat.reported > 7000

    watch_until([bob, cat], is_past_both)
    assert breaks == [(3000, 6000, "Bob")] and cat.reactions, breaks

    # Bob watched his in its place, and so passes it the second time.
    bob.command("seek 0")
    watch_until([bob, cat], lambda statuses: statuses[0]["order"].get("to") == 9500)


def the_most_breaks_are_taken_in_one_stop():
    """15 viewers are each given their 64 breaks, and list all that they've watched every time."""
    starts = list(range(80_010_000, 80_138_000, 2000))
    host = Player(Link(SERVER), "Ann", 24 * HOUR, [movable(80_000_000, 64_000)])
    guests = [Player(Link(SERVER, f"127.0.5.{i + 1}"), "Bob", 24 * HOUR,
                     [movable(at, 1000) for at in starts], host.party) for i in range(15)]
    host.command("seek 80000")
    host.command("play")

    def order_for(player, **fields):
        return player.ask("report", clock=player.clock(), position=80_000_000, buffered=30_000,
                          stamp=player.stamp, heard_at=player.heard_at, **fields)["order"]

    for done, start in enumerate(starts):
        order_for(host, speed=1000)
        for guest in guests:
            order = order_for(guest, speed=0, watched=starts[:done])
            assert order == {"do": "break", "from": start, "to": start + 1000}, order
            assert order_for(guest, speed=1000, early=start, watched=starts[:done])["do"] == "play"
    assert all(order_for(guest, speed=0, watched=starts)["do"] == "wait" for guest in guests)


def the_largest_party_works():
    """16 viewers with 64 inserts each send 500 of the longest reactions, and one reads them all."""
    inserts = [{"from": at, "to": at + 1000, "skippable": False}
               for at in range(80_000_000, 80_128_000, 2000)]
    players = []
    for i in range(16):
        party = players[0].party if players else None
        players.append(Player(Link(SERVER, f"127.0.1.{i + 1}"), '"' * 24, 24 * HOUR, inserts, party))
    for player in players:
        for i in range(500):
            player.ask("react", position=0, text=('"' * 280, "😱" * 70, "!")[i % 3])

    # It moves to another address now and then, as a phone does, which also gets it a new quota.
    reader, moves = players[0], 0
    while len(reader.reactions) < 8000:
        moves += 1
        reader.link = Link(SERVER, f"127.0.2.{moves}")
        for _ in range(500):
            assert reader.report()["reactions"] or len(reader.reactions) == 8000
            assert reader.link.reply_size <= 1200, reader.link.reply_size


def the_largest_party_talks_in_its_opening_breaks():
    """16 viewers with 64 breaks each use every id before the story, and one reads them all."""
    inserts = [{"from": at, "to": at + 200_000, "skippable": False}
               for at in range(0, 64_000_000, 1_000_000)]
    players = []
    for i in range(16):
        party = players[0].party if players else None
        players.append(Player(Link(SERVER, f"127.0.6.{i + 1}"), "Ann", 24 * HOUR, inserts, party))
    players[0].command("play")
    for _ in range(500):
        for player in players:
            assert player.report()["group"] == "holding"
            player.command("say tea?")

    reader = players[0]
    reader.link = Link(SERVER, "127.0.6.17")
    while reader.report()["reactions"]:
        pass
    assert sorted(reader.reactions) == list(range(-8000, 0)) and not reader.got
    assert 0 < reader.reported < 200_000


def noise_does_no_harm():
    link = Link(SERVER)
    player = Player(link, "Ann", HOUR)
    noise = Link(SERVER)
    for size in [0, 1, 8192, 8193, 65_000]:
        noise.socket.send(random.Random(size).randbytes(size))
        noise.socket.send(b"[" * size)
        assert player.report()["group"] == "paused"

    for clock, heard_at in [(0, 0), (0, 2**50), (2**50, 0), (2**50, 2**50)]:
        player.ask("report", clock=clock, heard_at=heard_at, stamp=0, position=0, speed=4000,
                   buffered=24 * HOUR)


def a_failed_join_is_explained_in_one_line():
    """None of these opens a party, as the next check's count shows."""
    host, port = SERVER
    with socket.socket(socket.AF_INET, socket.SOCK_DGRAM) as silent:
        silent.bind((host, 0))
        for to, arguments, why in [
            (port, ["Александра Иванова"], '"name": must be 1 to 24 bytes of printable text'),
            (port, ["Ann", "guess"], "no_such_party"),
            ("", ["Ann"], "the server must be HOST:PORT"),
            (port + 1, ["Ann"], "Connection refused"),
            (silent.getsockname()[1], ["Ann"], "the server doesn't answer"),
        ]:
            command = [sys.executable, os.path.join(DEMO, "player.py"), f"{host}:{to}", *arguments]
            run = subprocess.run(command, input="", capture_output=True, text=True, timeout=60)
            assert (run.returncode, run.stdout, run.stderr) == (1, "", f"can't join: {why}\n"), run

    inserts = [{"from": at, "to": at + 1, "skippable": True} for at in range(65)]
    for field, copy in [("inserts", (HOUR, inserts)), ("length", (24 * HOUR + 1, []))]:
        try:
            Player(Link(SERVER), "Ann", *copy)
            assert False, field
        except Refused as refusal:
            assert str(refusal).startswith(f'"{field}": '), refusal


def the_server_fills_up_and_carries_on():
    first = Player(Link(SERVER, "127.0.3.1"), "Ann", HOUR)
    opened = 7  # with those that the earlier checks opened
    try:
        for household in range(250):
            link = Link(SERVER, f"127.0.4.{household + 1}")
            for _ in range(50):
                Player(link, "Ann", HOUR)
                opened += 1
    except Refused as refusal:
        assert str(refusal) == "server_full", refusal
    assert opened == 10_000, opened
    assert first.report()["group"] == "paused"


server = subprocess.Popen([os.environ["PROGRAM"], "--listen", "%s:%d" % SERVER],
                          stdout=subprocess.PIPE, stderr=subprocess.PIPE, text=True)
try:
    assert server.stdout.readline().startswith("listening on")
    for check in [two_friends_watch_together, one_stop_serves_two_breaks,
                  the_most_breaks_are_taken_in_one_stop, the_largest_party_works,
                  the_largest_party_talks_in_its_opening_breaks, noise_does_no_harm,
                  a_failed_join_is_explained_in_one_line, the_server_fills_up_and_carries_on]:
        start = time.monotonic()
        check()
        print(f"{check.__name__}: {time.monotonic() - start:.1f} s")
    server.terminate()
    _, log = server.communicate(timeout=10)
    assert server.returncode == 0, server.returncode
    # A panic would be logged too.
    assert log.startswith("A datagram was dropped") and len(log.splitlines()) == 1, log
finally:
    server.kill()
