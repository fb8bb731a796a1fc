#!/usr/bin/env python3
"""Has the largest fleet report all at once each minute, on the real clock, for about 20 minutes.

With the argument `later`, an agent that's refused sends those minutes with its next report. With
`retry`, it tries again within seconds, and the canaries of one group fail every request.

Run it in an empty folder, with the built program's path in PROGRAM and a free port in PORT.
"""
import asyncio
import json
import os
import pathlib
import random
import resource
import sys

sys.path.insert(0, str(pathlib.Path(__file__).resolve().parent.parent / "test"))
from fleet import ENGINEER, Agent, call, get_trial, in_parallel, server, wait_until

retries = {"later": False, "retry": True}[sys.argv[1]]
_, most_files = resource.getrlimit(resource.RLIMIT_NOFILE)
resource.setrlimit(resource.RLIMIT_NOFILE, (most_files, most_files))


class RushingAgent(Agent):
    unsent = 0  # the minutes that it still has to report


def errors_of(agent):
    return 1_000_000_000 if retries and agent.build == "v2" and agent.hardware == "kind-0" else 10


def report_in_turn(agent):
    agent.report(agent.unsent + 1, errors_of(agent))
    agent.unsent = 0


async def is_taken(agent):
    """Sends a report on a connection of its own."""
    body = json.dumps(agent.report_of(agent.unsent, errors_of(agent)))
    reader, writer = await asyncio.open_connection("127.0.0.1", int(os.environ["PORT"]))
    writer.write(
        "POST /agent/report HTTP/1.1\r\nhost: 127.0.0.1\r\nconnection: close\r\n"
        f"authorization: Bearer {agent.key}\r\ncontent-type: application/json\r\n"
        f"content-length: {len(body)}\r\n\r\n{body}".encode()
    )
    status = (await reader.read())[9:12]
    writer.close()
    assert status in (b"200", b"503"), status
    return status == b"200"


async def count_refusals(agent):
    agent.unsent += 1
    refusals = 0
    while not await is_taken(agent):
        refusals += 1
        if not retries:
            return refusals
        await asyncio.sleep(random.uniform(1, 2))

    agent.unsent = 0
    return refusals


async def report_at_once(agents):
    return sum(await asyncio.gather(*map(count_refusals, agents)))


with server():
    agents = in_parallel(lambda n: RushingAgent(f"m{n}", f"kind-{n % 5}"), range(10_000))
    in_parallel(lambda agent: agent.report(10), agents)
    plan = {"old_build": "v1", "new_build": "v2", "pairs_per_hardware": 1000, "min_pairs": 5}
    minutes = {"baseline_minutes": 10, "upgrade_minutes": 1, "observe_minutes": 10}
    trial = call(ENGINEER, "POST", "/trials", plan | minutes, 201)
    in_parallel(Agent.follow_instruction, agents)
    agents.sort(key=lambda agent: agent.build)  # So it's mostly canaries that are turned away.
    first = trial["observation"]["from"]

    refusals = 0
    for minute in range(1, 16 if retries else 18):
        wait_until(first, 60 * minute + 0.2)
        if retries or minute <= 12:
            refusals += asyncio.run(report_at_once(agents))
        else:
            in_parallel(report_in_turn, agents)

        wait_until(first, 60 * minute + 50)
        trial = get_trial(trial["id"])
        print(f"minute {minute}: {refusals} refusals so far, {trial['groups'][1]['check']}")
        is_halted = retries and minute >= 5
        assert [it["is_suspect"] for it in trial["groups"]] == [is_halted] + [False] * 4, trial

assert refusals > 0, "this machine took every report, so nothing was tested"
verdicts = [it["verdict"] for it in trial["groups"]]
assert verdicts == ["revert" if retries else "continue"] + ["continue"] * 4, trial
