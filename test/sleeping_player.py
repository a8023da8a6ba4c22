#!/usr/bin/env python3
"""Puts two pretend players to sleep in their breaks, as closing a laptop does."""
import time

from rig import HOUR, SERVER, Link, Player, report_until, running_server

# The monotonic clock stands still in sleep, and the system's other clocks go on.
real_monotonic, slept = time.monotonic, 0
time.monotonic = lambda: real_monotonic() - slept


def player_with_break(name, start, is_movable, party=None):
    insert = {"from": start, "to": start + 15_000, "skippable": False, "movable": is_movable}
    return Player(Link(SERVER), name, HOUR + 15_000, [insert], party)


with running_server():
    bob = player_with_break("Bob", 2000, is_movable=False)
    cat = player_with_break("Cat", 60_000, is_movable=True, party=bob.party)
    bob.command("play")
    report_until(bob, lambda _: cat.report() and cat.early_end and bob.reported > 4500)
    stood = [bob.showing(), cat.showing()]

    time.sleep(18)
    slept += 18
    for player, position in zip([bob, cat], stood):
        order = player.report()["order"]
        assert order == {"do": "play", "speed": 1000}, order
        assert 0 <= player.showing() - position < 2000, (position, player.showing())
