#!/usr/bin/env python3
"""Halts every group of the largest fleet at its first check, on the real clock, in about 8 minutes.

Run it in an empty folder, with the built program's path in PROGRAM and a free port in PORT.
"""
import collections
import pathlib
import sys

sys.path.insert(0, str(pathlib.Path(__file__).resolve().parent.parent / "test"))
from fleet import ENGINEER, Agent, await_judged, call, get_trial, in_parallel, server, wait_until


def hardware_of(number):
    """One group is as large as one may be, and the rest are as small as can be halted."""
    return ("common" if number < 2_000 else f"rare-{number // 10}").ljust(200, "x")


with server():
    agents = in_parallel(lambda n: Agent(f"m{n}".ljust(253, "x"), hardware_of(n)), range(10_000))
    in_parallel(lambda agent: agent.report(60), agents)
    in_parallel(lambda agent: agent.report(0), agents)
    plan = {"old_build": "v1", "new_build": "v2", "pairs_per_hardware": 1000}
    minutes = {"baseline_minutes": 60, "upgrade_minutes": 1, "observe_minutes": 5}
    trial = call(ENGINEER, "POST", "/trials", plan | minutes, 201)
    in_parallel(Agent.follow_instruction, agents)

    # With five observed minutes, the first check is due as they end. It covers the first three.
    due = trial["observation"]["until"]
    wait_until(due, -118)
    in_parallel(lambda it: it.report(3, errors=300_000_000 if it.build == "v2" else 10), agents)
    trial = await_judged(trial["id"], due)

with server():
    assert get_trial(trial["id"]) == trial
    told = in_parallel(lambda agent: (agent.report(0) or {}).get("action"), agents)

for group in trial["groups"]:
    pairs = group["pairs"]
    check = {"at": due, "canaries_down": pairs, "controls_down": 0, "p_value": 2.0**-pairs}
    assert group["is_halted"] and group["verdict"] == "revert" and group["check"] == check, group

assert [group["pairs"] for group in trial["groups"]] == [1000] + [5] * 800
assert collections.Counter(told) == {"revert": 5_000, None: 5_000}
