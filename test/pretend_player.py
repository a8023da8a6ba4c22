#!/usr/bin/env python3
"""Tries the pretend player on a line that drops."""
from rig import paused_party, report_for, report_until, run_side_by_side, running_server


def a_skip_in_an_outage_makes_one_skip(outage, does_ann_skip):
    with paused_party() as (ann, bob, line):
        line.cut()
        report_for(ann, 0.5)
        bob.type("skip -10")
        if does_ann_skip:
            ann.command("skip -10")
        report_for(ann, outage - 0.5)
        line.mend()
        report_until(ann, lambda _: any(it["type"] in ("done", "refused") for it in line.replies))
        moment = report_for(ann, 1)["moment"]
        assert moment == 90_000, moment
        assert bob.shown.count("! overtaken") == does_ann_skip, bob.shown


with running_server():
    run_side_by_side([
        (a_skip_in_an_outage_makes_one_skip, 1.75, True),
        (a_skip_in_an_outage_makes_one_skip, 1.75, False),
    ])
