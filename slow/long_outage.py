#!/usr/bin/env python3
"""Cuts the pretend player's line for about 2 minutes, which is too long for the gate.

    stet build && PROGRAM=tmp/main PORT=9000 slow/long_outage.py
"""
import os
import sys

sys.path.insert(0, os.path.join(os.path.dirname(os.path.abspath(__file__)), "..", "test"))
from rig import (NO_ANSWER, paused_party, report_for, report_until, run_side_by_side,
                 running_server)


def it_gives_up_after_two_minutes():
    with paused_party() as (ann, bob, line):
        line.cut()
        report_for(ann, 118)
        assert bob.complaints() == [NO_ANSWER], bob.shown
        assert bob.exit_code(within=5) == 1
        assert bob.complaints() == [NO_ANSWER, "no answer from the server for 2 minutes"], bob.shown


def it_keeps_its_seat_and_its_press_for_nearly_that_long():
    with paused_party() as (ann, bob, line):
        line.cut()
        bob.type("skip -10")
        report_for(ann, 115)
        line.mend()
        report_until(ann, lambda _: line.statuses()[-1]["moment"] == 90_000)
        assert report_for(ann, 10)["moment"] == 90_000
        assert bob.complaints() == [NO_ANSWER], bob.shown


with running_server():
    run_side_by_side([(it_gives_up_after_two_minutes,),
                      (it_keeps_its_seat_and_its_press_for_nearly_that_long,)])
