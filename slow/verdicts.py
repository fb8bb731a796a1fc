#!/usr/bin/env python3
"""Runs a whole unwatched trial of the largest fleet on the real clock, which takes about 13 minutes.

Run it in an empty folder, with the built program's path in PROGRAM and a free port in PORT.
"""
import collections
import math
import pathlib
import random
import sys

sys.path.insert(0, str(pathlib.Path(__file__).resolve().parent.parent / "test"))
from fleet import ENGINEER, Agent, await_judged, call, in_parallel, server, wait_until


def hardware_of(number):
    """The build harms the first kind, kills the second, and makes no difference to the rest."""
    return ["harmed", "killed"][number // 2_000] if number < 4_000 else f"unharmed-{number // 40}"


def report_busy_afternoon(agent):
    if agent.build == "v2" and agent.hardware == "killed":
        return
    harm = 2_000 if agent.build == "v2" and agent.hardware == "harmed" else 0
    agent.report(7, errors=random.randrange(50_000, 60_000) + harm)


with server():
    agents = in_parallel(lambda n: Agent(f"m{n}", hardware_of(n)), range(10_000))
    in_parallel(lambda agent: agent.report(10), agents)
    plan = {"old_build": "v1", "new_build": "v2", "pairs_per_hardware": 1000, "watch": False}
    minutes = {"baseline_minutes": 10, "upgrade_minutes": 1, "observe_minutes": 5}
    trial = call(ENGINEER, "POST", "/trials", plan | minutes, 201)
    in_parallel(Agent.follow_instruction, agents)

    wait_until(trial["observation"]["until"], 2)
    in_parallel(report_busy_afternoon, agents)
    judged = await_judged(trial["id"], trial["verdict_due"], within_seconds=7)

for group in judged["groups"]:
    better, against = group["tally"]["better"], group["tally"]["worse"] + group["tally"]["silent"]
    runs = sum(math.comb(better + against, heads) for heads in range(better + 1))
    assert group["p_value"] == runs / 2 ** (better + against), group

harmed, killed, *unharmed = judged["groups"]
assert harmed["verdict"] == "revert" and harmed["tally"]["silent"] == 0, harmed
assert killed["verdict"] == "revert" and killed["tally"]["silent"] == 1_000, killed

# With 20 pairs, 2% of harmless groups are reverted and 11% are held back. By luck alone, these
# bounds are missed less than once in 10,000 runs.
counts = collections.Counter(group["verdict"] for group in unharmed)
print(dict(counts))
assert len(unharmed) == 150 and counts["revert"] <= 13 and counts["continue"] >= 110, counts
