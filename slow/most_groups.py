#!/usr/bin/env python3
"""Judges a trial with as many groups as there can be, on the real clock, in about 13 minutes.

Run it in an empty folder, with the built program's path in PROGRAM and a free port in PORT.
"""
import collections
import datetime
import pathlib
import sys
import time

sys.path.insert(0, str(pathlib.Path(__file__).resolve().parent.parent / "test"))
from fleet import ENGINEER, Agent, call, in_parallel, server


def seconds_until(timestamp):
    return datetime.datetime.fromisoformat(timestamp).timestamp() - time.time()


def follow_instruction(agent):
    agent.build = agent.report(0)["build"]


def get_trial(id):
    """Asks on a new connection, since the server closes one that has been idle for minutes."""
    [trial] = in_parallel(lambda id: call(ENGINEER, "GET", f"/trials/{id}"), [id])
    return trial


with server():
    agents = in_parallel(lambda n: Agent(f"m{n}", f"{n // 2}".rjust(200, "x")), range(10_000))
    in_parallel(lambda agent: agent.report(10), agents)
    minutes = {"baseline_minutes": 10, "upgrade_minutes": 1, "observe_minutes": 5}
    trial = call(ENGINEER, "POST", "/trials", {"old_build": "v1", "new_build": "v2"} | minutes, 201)
    in_parallel(follow_instruction, agents)

    time.sleep(seconds_until(trial["observation"]["until"]) + 2)
    in_parallel(lambda agent: agent.report(7), agents)
    time.sleep(seconds_until(trial["verdict_due"]))
    while (trial := get_trial(trial["id"]))["status"] != "judged":
        assert seconds_until(trial["verdict_due"]) > -10, "it wasn't judged in time"
        time.sleep(0.05)

    print(f"judged {-seconds_until(trial['verdict_due']):.2f} s after it was due")
    told = in_parallel(lambda agent: (agent.report(0) or {}).get("action"), agents)

verdicts = collections.Counter((it["verdict"], it["tally"]["tied"]) for it in trial["groups"])
assert verdicts == {("insufficient_evidence", 1): 5_000}, verdicts
assert collections.Counter(told) == {"revert": 5_000, None: 5_000}
