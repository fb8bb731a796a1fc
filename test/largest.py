#!/usr/bin/env python3
"""Pairs the largest fleet, with the longest baseline, and retires a control after a kill."""
import collections
import time
from fleet import ENGINEER, Agent, call, in_parallel, server


def timed(*request):
    began = time.monotonic()
    reply = call(ENGINEER, *request)
    print(f"{request[0]} {request[1]}: {time.monotonic() - began:.2f} s")
    return reply


def hardware_of(number):
    """One group is as large as one may be, and the rest are as many as they can be."""
    return ("common" if number < 2_000 else f"rare-{number // 2}").ljust(200, "x")


def actions(agents):
    told = in_parallel(lambda agent: call(agent.key, "GET", "/agent/instruction"), agents)
    return collections.Counter((it["instruction"] or {}).get("action") for it in told)


with server():
    agents = in_parallel(lambda n: Agent(f"m{n}".ljust(253, "x"), hardware_of(n)), range(10_000))
    assert call(ENGINEER, "POST", "/machines", {"name": "extra"}, 409)["error"] == "fleet_full"
    in_parallel(lambda agent: agent.report(60), agents)
    in_parallel(lambda agent: agent.report(0), agents)

    plan = {"old_build": "v1", "new_build": "v2", "pairs_per_hardware": 1000, "baseline_minutes": 60}
    trial = timed("POST", "/trials", plan, 201)
    assert [group["pairs"] for group in trial["groups"]] == [1000] + [1] * 4_000

with server():
    assert actions(agents) == {"upgrade": 5_000, "hold": 5_000}
    assert len(timed("GET", "/machines?limit=500")["machines"]) == 500
    assert len(timed("GET", f"/trials/{trial['id']}/pairs?limit=500")["pairs"]) == 500
    assert timed("GET", "/trials")["trials"] == [trial]

    control = call(ENGINEER, "GET", f"/trials/{trial['id']}/pairs?limit=1")["pairs"][0]["control"]
    assert call(ENGINEER, "POST", "/machines", {"name": "spare"}, 409)["error"] == "fleet_full"
    call(agents[0].key, "DELETE", f"/machines/{control}", None, 403)
    timed("DELETE", f"/machines/{control}", None, 204)
    agents = [it for it in agents if it.name != control] + [Agent("spare", hardware_of(0))]

    timed("POST", f"/trials/{trial['id']}/cancel")
    assert actions(agents) == {"revert": 5_000, None: 5_000}
