#!/usr/bin/env python3
"""Tries the pretend player on a line that drops."""
import contextlib
import random
import time

from rig import (NO_ANSWER, SERVER, Terminal, paused_party, report_for, report_until,
                 report_until_playing, run_side_by_side, running_server)


def a_skip_in_an_outage_makes_one_skip(outage, does_ann_skip):
    with paused_party() as (ann, bob, line):
        line.cut()
        report_for(ann, 0.5)
        bob.type("skip -10")
        if does_ann_skip:
            ann.command("skip -10")
        report_for(ann, outage - 0.5)
        line.mend()
        report_until(ann, lambda _: any(it["type"] in ("done", "refused") for it in line.replies))
        moment = report_for(ann, 1)["moment"]
        assert moment == 90_000, moment
        assert bob.shown.count("! overtaken") == does_ann_skip, bob.shown


def every_press_is_sent_as_it_was_when_typed(seed):
    rng = random.Random(seed)
    commands = ["skip -10", "seek 50", "say tea?", "play", "pause", "skip ten", "dance"]
    typed = rng.choices(commands, k=rng.randrange(4)) + [commands[seed % 3]]
    with paused_party() as (ann, bob, line):
        ann.command("play")
        report_until_playing(ann, line)
        line.cut(only_replies=rng.random() < 0.5)
        start = ann.position() - time.monotonic() * 1000
        presses = []
        for command in typed:
            report_for(ann, rng.uniform(0.3, 1))
            bob.type(command)
            if command not in ("skip ten", "dance"):
                presses.append((command.split()[0], start + time.monotonic() * 1000))
        stamp = line.statuses()[-1]["stamp"]
        report_for(ann, rng.uniform(2, 4))
        line.mend()

        def sent():
            return {it["seq"]: it for it in line.requests if it["type"] not in ("join", "report")}

        report_until(ann, lambda _: len(sent()) == len(presses))
        for (verb, position), request in zip(presses, sent().values()):
            assert request["type"] == verb.replace("say", "react"), (typed, request)
            if verb in ("skip", "seek"):
                assert request["seen"] == stamp, (typed, stamp, request)
            if verb == "say":
                assert abs(request["position"] - position) < 1000, (typed, position, request)


def it_goes_on_after_an_outage():
    with paused_party() as (ann, bob, line):
        ann.command("play")
        report_until_playing(ann, line)
        line.cut()
        assert report_for(ann, 12)["waiting_for"] == "Bob"
        assert bob.complaints() == [NO_ANSWER], bob.shown
        line.mend()
        report_until_playing(ann, line)
        assert bob.complaints() == [NO_ANSWER], bob.shown
        assert len({it["token"] for it in line.requests if "token" in it}) == 1


def any_outage_is_mentioned_once_and_survived(seed):
    """It may begin in a report or in a press, and lose requests or replies, or give errors."""
    rng = random.Random(seed)
    with paused_party() as (ann, bob, line):
        outages = [line.cut, lambda: line.cut(only_replies=True), line.close_port]
        moment = 100_000
        for count, seconds in enumerate(rng.sample([3.5, 11], k=2), start=1):
            presses = rng.randrange(3)
            outages[(seed + count) % 3]()
            for _ in range(presses):
                bob.type("skip 1")
            moment += 1000 * presses
            report_for(ann, seconds)
            line.mend()
            since = ann.report()["stamp"]
            report_until(ann, lambda _: line.statuses()[-1]["stamp"] > since + 1000)
            assert ann.report()["moment"] == moment
            assert bob.complaints() == [NO_ANSWER] * count, bob.shown

        rng.choice(outages)()
        bob.type("quit")
        assert bob.exit_code(within=5) == 0
        assert set(bob.complaints()) == {NO_ANSWER}, bob.shown


def it_says_that_the_party_is_gone_after_a_restart():
    address = (SERVER[0], SERVER[1] + 1)
    with contextlib.ExitStack() as later:
        with running_server(address):
            bob = later.enter_context(Terminal(address))
            bob.wait_for_lines(2)
        bob.wait_for_lines(3)
        with running_server(address):
            assert bob.exit_code(within=10) == 1
        assert bob.complaints() == [NO_ANSWER, "the party is gone (no_such_party)"], bob.shown


def it_says_that_its_seat_is_gone():
    with paused_party() as (ann, bob, line):
        token = line.requests[-1]["token"]
        ann.link.ask({"type": "leave", "party": ann.party, "token": token, "seq": 1})
        assert bob.exit_code(within=10) == 1
        assert bob.complaints() == ["my seat is gone (not_joined)"], bob.shown


def quit_ends_it_without_a_line():
    with paused_party() as (ann, bob, line):
        line.cut()
        report_for(ann, 0.5)
        bob.type("skip -10")
        bob.type("quit")
        assert bob.exit_code(within=5) == 0
        assert bob.complaints() in ([], [NO_ANSWER]), bob.shown


with running_server():
    run_side_by_side([
        *((a_skip_in_an_outage_makes_one_skip, outage, does_ann_skip)
          for outage in (1.75, 15) for does_ann_skip in (True, False)),
        *((every_press_is_sent_as_it_was_when_typed, seed) for seed in range(9)),
        (it_goes_on_after_an_outage,),
        *((any_outage_is_mentioned_once_and_survived, seed) for seed in range(6)),
        (it_says_that_the_party_is_gone_after_a_restart,),
        (it_says_that_its_seat_is_gone,),
        (quit_ends_it_without_a_line,),
    ])
