#!/usr/bin/env python3
"""Judges a trial with as many groups as there can be, on the real clock, in about 13 minutes.

Run it in an empty folder, with the built program's path in PROGRAM and a free port in PORT.
"""
import collections
import pathlib
import sys

sys.path.insert(0, str(pathlib.Path(__file__).resolve().parent.parent / "test"))
from fleet import ENGINEER, Agent, await_judged, call, in_parallel, server, wait_until

with server():
    agents = in_parallel(lambda n: Agent(f"m{n}", f"{n // 2}".rjust(200, "x")), range(10_000))
    in_parallel(lambda agent: agent.report(10), agents)
    minutes = {"baseline_minutes": 10, "upgrade_minutes": 1, "observe_minutes": 5}
    trial = call(ENGINEER, "POST", "/trials", {"old_build": "v1", "new_build": "v2"} | minutes, 201)
    in_parallel(Agent.follow_instruction, agents)

    wait_until(trial["observation"]["until"], 2)
    in_parallel(lambda agent: agent.report(7), agents)
    trial = await_judged(trial["id"], trial["verdict_due"])
    told = in_parallel(lambda agent: (agent.report(0) or {}).get("action"), agents)

verdicts = collections.Counter((it["verdict"], it["tally"]["tied"]) for it in trial["groups"])
assert verdicts == {("insufficient_evidence", 1): 5_000}, verdicts
assert collections.Counter(told) == {"revert": 5_000, None: 5_000}
