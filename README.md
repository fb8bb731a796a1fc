# Matched Canary Judge

An HTTP service that tries a new build on some machines, compares them with similar untouched
machines, and gives each kind of hardware a verdict: `continue`, `revert` or
`insufficient_evidence`.

## Running it

    stet build
    export TOKEN=$(openssl rand -hex 16)
    ENGINEER_TOKENS=eve:$TOKEN tmp/main &

`ENGINEER_TOKENS` lists name:token pairs, with commas between them. It listens on `HOST` and `PORT`
(127.0.0.1:8080), and keeps its data in the folder `DATA` (data/). To deploy it, list its names in
`HOSTS`, and put TLS in front of it.

This enrolls two machines, reports their last half hour as their agents would, starts a trial, and
asks what the second machine should do. It needs `jq` and GNU `date`.

    api() { curl -s -H "authorization: Bearer $1" "127.0.0.1:8080$2" "${@:3}"; }
    minutes=$(for ago in $(seq 30); do date -u -d "-$ago min" +%FT%R:00Z; done |
      jq -R '{minute: ., build: "v1", requests: 1000, errors: 3}' | jq -s .)
    for name in web-1 web-2; do
      key=$(api $TOKEN /machines --json '{"name": "'$name'"}' | jq -r .key)
      api $key /agent/report --json \
        '{"hardware": "arm", "workload": "web", "build": "v1", "measurements": '"$minutes"'}'
    done
    api $TOKEN /trials --json '{"old_build": "v1", "new_build": "v2"}'
    api $key /agent/instruction

## How a trial works

1. **Pairing.** Free machines on the old build are paired if they have the same hardware and
   workload, and are similar in the baseline, which is the time just before the trial. That means
   that over the minutes that both reported, each had some requests, and the busier had at most 25%
   more. A coin picks the *canary*, which is upgraded. Its partner is the *control*.
2. **Observing.** The canaries get some minutes to upgrade, and then both machines are observed.
   Only the minutes that both reported are compared. Meanwhile a *watched* trial is checked each
   minute, and a group whose canaries are going down is halted (see below).
3. **Judging.** Five minutes after the observation, each pair gets an outcome, and each hardware
   group gets a verdict from a one-sided sign test of its `worse` and `silent` pairs against its
   `better` ones. Canaries are then told to revert, unless their group's verdict is `continue`.

| Outcome | When (the first that fits) |
|-|-|
| `silent` | The canary didn't report the last minute from the new build, or missed over two others. Or the two share under 80% of the minutes, and are short by no more than the canary missed. Or the canary moved, and its control didn't |
| `incomplete` | The two share under 80% of the minutes, had no traffic to compare, or the pair is spoiled |
| `worse` | The canary's kept traffic is under a quarter of the control's, whatever its errors |
| `worse`, `tied`, `better` | The canary's error rate rose by more than, as much as or less than the control's |

The pairs of the last two rows are *complete*. A machine's *kept traffic* is its observed requests
divided by its baseline requests, as its pair's evidence shows them.

A machine has *moved* if a report with other hardware or another workload than its pair's arrives
after the trial starts and before the observation's `until`. Changing back doesn't undo that, and
from `until` on, hardware and workload don't affect the pair. A pair is *spoiled* for good if its
control moves, or reports another build before the trial ends. The evidence shows these as
`has_canary_moved`, `has_control_moved` and `is_spoiled`.

A canary is *failing* if its error rate, over all the observed minutes that it reported from the new
build, is at least 50 percentage points above its baseline's, whatever its control did. One with no
requests there, or in its baseline, isn't. Each pair shows this as `is_canary_failing`, by its
minutes so far, or up to its halt. It doesn't affect outcomes or checks.

| Verdict | When (the first that fits) |
|-|-|
| `revert` | The group is halted, or the p-value is at most 5% |
| `insufficient_evidence` | Fewer than `min_pairs` pairs are complete, the p-value is at most 20%, the group is suspect, or at least a twentieth of its canaries are failing |
| `continue` | Otherwise |

## Checks and halts

A trial is watched unless `watch` is false, as it is in trials that were saved before that setting.
A check is due each whole minute, from five minutes after the observation's `from` through two after
its `until`, for each group that has pairs and isn't halted. It covers the three minutes that ended
two, three and four minutes before, as reported so far. Checks wait out the five minutes after an
outage of the service, as verdicts do. Then each that was put off is made, in order, on what's been
reported by then, and before the trial's verdicts. One whose first minute is over an hour old is
skipped, unless it's the trial's last.

In each minute, the first of these that fits makes one machine of a pair *down*:

1. It has no measurement from its own build, and its partner has. If neither has, neither is down.
2. Its error rate rose over its baseline by at least `halt_percent` percentage points more than its
   partner's did. An idle minute's rise is 0.
3. Its requests, divided by its baseline requests, are under a quarter of the same for its partner.

A check counts a machine that's down in all three minutes. But if just one of a pair has moved, it
counts that one regardless. Otherwise it counts neither if the pair is spoiled, or either baseline
has no requests. Then it takes the sign test of the canaries counted against the controls counted.
If those canaries number at least a twentieth of the group's pairs:

- A p-value of at most 20% makes the group *suspect* for good. It runs on, but can't pass.
- One of at most 5% also *halts* it. Its verdict is `revert` and its canaries are told to revert, at
  once. Its tally, its p-value and its pairs' outcomes stay null, and its evidence and last check
  never change. Until the trial ends, its controls hold the old build, and none of its machines can
  be paired.

Other groups carry on. Once every group with pairs is halted, the trial ends as `judged`.

Each group shows `is_suspect`, `is_halted` and its latest `check`, which is null or
`{"at", "canaries_down", "controls_down", "p_value"}`, where `at` is when it was due. Each pair
shows `down`, which is `"canary"`, `"control"` or null, as that check counted it.

## Overload

If too many reports come at once, some are turned away with 503. The service can't tell whose they
were, so it looks for *overdue* machines, whose last report was between 90 seconds and an hour ago.
If those number at least a fifth of the reports that it turned away in the last two minutes, that's
an outage. Checks and verdicts then wait until five minutes after the last refusal.

It looks every 30 seconds, and gives the first refusals at least that long. So agents that retry
within seconds aren't overdue, and keep nothing waiting.

## Retiring a machine

An engineer can retire any machine at any time. Its key stops working at once, and its name and its
place in the fleet are free. If it's in a running trial, that carries on with the same times:

- Its pair shows `is_canary_retired` or `is_control_retired` as true, for good. Retiring it after
  the trial has ended changes neither.
- It counts as a machine that has stopped reporting. What it had reported still counts, in later
  checks and beside minutes that its partner sends late.
- Its partner stays in the pair, and keeps its instruction.
- A machine that's enrolled with its name starts afresh. It has no part in that pair, isn't sent
  back for it, and may join another trial.

## Limits that may surprise you

- **Agents that report late look down.** A check gives them two minutes to send its newest minute.
  Canaries that are further behind than their controls for all three of its minutes are counted, and
  catching up doesn't undo a halt or clear a suspect group.
- **Repeated checks can stop a harmless build by chance.** The 5% and the 20% apply to each check
  alone, and a trial may have over a thousand. That's likeliest with noisy or often idle machines,
  or a low `halt_percent`.
- **A build can pass despite some silence.** A canary may miss two minutes that its pair doesn't
  need, so a build that takes every canary down that briefly can pass. And a silent canary is just
  one pair against the build: two dead ones beside eight tied pairs can pass (p = 0.25).
- **It can pass although its canaries dropped it,** for two minutes, or after the observation.
  That's silence only as the table of outcomes says.
- **It can pass with under a twentieth of its canaries failing,** such as 49 of 1,000, and they keep
  the build. That few don't make a group suspect either.
- **It can pass despite harm that's short of failing,** if the controls suffer alike, or if the
  harmed canaries' controls are silent, retired or spoiled. A control spoils its pair by taking a
  hotfix even after the observation, which can turn a `revert` into a `continue`.
- **It can pass despite lost traffic,** as long as its canaries' kept traffic is at least a quarter
  of their controls'.
- **Failing canaries keep the build until the verdict,** unless a check halts their group. A group
  of under five pairs can never be halted.
- **Failing canaries hold back a harmless build too,** as when an outage elsewhere fails most
  requests on every machine.
- **A long outage can revert a harmless build,** since a silent canary counts even if its partner is
  silent too. That may be an outage of the fleet or the network, one of this service for over an
  hour, or a jump ahead in its clock.
- **So can a short outage or overload of this service,** if it keeps canaries from getting their
  instruction in time. They're silent for the minutes that they spend on the old build.
- **So can canaries that never upgraded, or that you drain without their controls.** They're silent.
- **So can canaries that you retire** before they've reported the last observed minute. They're
  silent too, and look down to later checks, so retiring five healthy ones can halt their group.
  Retired controls also look down, which can put off a halt or prevent it.
- **So can machines that often idle.** An idle canary is `worse`, but an idle control isn't
  `better`.
- **Insufficient evidence sends canaries back too.** Up to 18% of harmless groups get a p-value over
  5% and up to 20% by chance.
- **`continue` rolls out nothing further.** The canaries keep the build, and the rest is up to you.
- **An order to revert doesn't return.** It ends when the machine reports a third build, or the old
  one at least `upgrade_minutes` after it was given, at the halt or the trial's end. A machine keeps
  a failed build if its upgrade lands later still, or if it's retired and enrolled again, even
  during its trial.
- **An order that's given while the service's clock is ahead lasts until that time really comes,**
  even on a machine that's back on the old build. No trial can use that machine meanwhile.
- **Where machines lack different minutes of the baseline, there may not be the most pairs
  possible.** But unless a group is full, no two free machines that it leaves out are similar.
- **A machine is in one pair at a time,** so a second trial only gets those that the first left
  free.
- **Checks and verdicts wait for as long as reports can't be saved,** as when the disk is full. The
  canaries keep the new build meanwhile. A cancel only reaches agents that fetch their instruction,
  and `/healthz` still says `ok`.
- **The rule for overload only compares two counts.** If most 503s go to agents that retry, or to
  strangers, the few agents that don't retry aren't waited for. And dead machines are overdue too,
  so if there's one for every five refusals, trials wait until the 503s stop or those have been dead
  an hour. A report that's lost with no 503 from this service, as at a proxy, isn't counted.
- **Going back to an older release takes a backup,** since it won't start on data that a newer one
  has upgraded.

## Routes

Send a token or a key as `authorization: Bearer …`. An error is `{"error": code, "message": text}`.
A list takes `?limit=` (up to 500), and `?from=` with the `next` of the page before.

| An engineer calls | To |
|-|-|
| `POST /machines` | Enroll `{"name"}`. The reply has the machine's `key`, which is shown only once |
| `GET /machines`, `GET /machines/:name` | See what machines last reported, and their instructions |
| `POST /machines/:name/key` | Replace a key |
| `DELETE /machines/:name` | Retire a machine, even one in a running trial |
| `POST /trials` | Start a trial. Send an `idempotency-key` header to make a retry safe |
| `GET /trials`, `GET /trials/:id` | See each group's latest check, and its verdict, tally and p-value, which are null until it has them |
| `GET /trials/:id/pairs` | See each pair's machines, evidence and outcome, and which machines are down, failing or retired |
| `POST /trials/:id/cancel` | End a trial, and revert its canaries. Only halted groups have verdicts |

| A trial's setting | Default | Range |
|-|-|-|
| `old_build`, `new_build` | required | |
| `hardware` | all that runs the old build | a list of one or more names |
| `pairs_per_hardware`, the most to make | 20 | 5 to 1,000 |
| `min_pairs` | 10 | 5 to `pairs_per_hardware` |
| `baseline_minutes` | 30 | 5 to 60 |
| `upgrade_minutes` | 10 | 1 to 1,440 |
| `observe_minutes` | 30 | 5 to 1,440 |
| `watch` | true | true or false |
| `halt_percent` | 20 | 1 to 100 |

An agent calls `POST /agent/report` every minute, with its `hardware`, `workload`, current `build`
and `measurements`, as in the example. A measurement covers one whole minute that has ended, and
`errors` counts the requests that failed. The agent should send it again, for up to an hour, if
it gets no reply or a 5xx. An agent should also:

- **Spread out its reports,** by picking its own second of the minute, as cron doesn't.
- **Follow `retry-after`,** and try again then, without waiting for its next minute.
- **Fetch its instruction after a 507,** with `GET /agent/instruction`. That reply has none, and
  it may have been told to revert.

The reply has:

- `instruction`: null, or `{"action", "build", "trial"}`. The action is `upgrade`, `hold` or
  `revert`, and the machine should run `build`. `GET /agent/instruction` returns it too.
- `rejected`: each `minute` that wasn't taken, with a `reason`. Send it again if that's
  `not_over_yet`. If it's `more_errors_than_requests`, which comes before any other reason, a
  corrected one may be sent. The others are `too_old`, `not_a_whole_minute` and
  `differs_from_earlier`.

A report is treated as if it lacked its rejected measurements. Anything else that's malformed, such
as a count below 0 or over a billion, gets the whole report refused with 400.

`GET /healthz` needs no token.

## What's proved, and what isn't

The numbers are those of the rules in NOTES.md. A *change* is anything that a route or a job saves,
so "no change" covers those that are added later too. A pair is *open* until its trial ends. Its
canary and control are the machines that were paired, until they're retired, and never later ones
with their names.

The proofs trust the store to save and find data, and each agent to say what its machine runs. For
all of the rules, these things are only tested:

- **The routes.** That they pass on the right machine, report, time and settings, and reply with the
  instructions and results that were saved.
- **The timing.** That checks and verdicts come when they're due, and wait after an outage of the
  service, or overload.
- **What the rules start from.** Saving the hardware, workload and build that a machine reported,
  and adding up a pair's baseline. Also that nothing but a report adds evidence, marks a move or
  spoils a pair.
- **Failures.** That saved data survives crashes and disk faults, and that no change panics. One
  that did would save nothing.

| Rule | Proved | Only tested |
|-|-|-|
| 1. One pair for each machine | No machine is ever in two open pairs. A pair is only made as its trial starts, of machines on the old build that are in no open pair and aren't being sent back | That as many pairs are made as there can be, if the machines have the same minutes |
| 2. The partner stays | While a pair is open, its control is told to hold the old build. Only the canary of an open pair that isn't halted is told to upgrade. No change splits or closes a pair before its trial ends. No trial is judged until five minutes after its observation, unless all of its groups with pairs are halted. A control that reports running another build spoils its pair, unless that's halted | |
| 3. Silence counts | Until its group is halted, a canary is credited with just the observed minutes that it reports from the new build. If it lacks the last one, or over two, it's `silent`, whatever its partner did. Its missing minutes can't make its pair `incomplete`, if the partner served requests in the rest. The sign test counts `silent` as worse, so a pair's turning `silent` never improves a verdict, as long as the same number of canaries are failing | |
| 4. Too few pairs never pass | No group gets `continue` unless `min_pairs` of its own pairs are complete. A complete pair isn't spoiled, shares 80% of the observed minutes, and had requests on both machines in the baseline and on the control since. A pair with all of that is never `incomplete` | |
| 5. Like is compared with like | A pair's machines had the same hardware and workload, and were similar (see rule 20). An observed minute is only compared if both have it, each from its own build. Their changes in error rate are compared exactly, in a way that favors neither | The coin's fairness |
| 6. Reverted only for harm | A group's tally is the count of its own pairs, and its verdict follows the table of verdicts, with the exact p-value. Unless it's halted, a group never gets `revert` if its `better` pairs are at least as many as its `worse` and `silent` ones together. Its canaries may still be sent back for insufficient evidence | |
| 7. Verdicts are final | No change edits or removes a trial that has ended, or its pairs. None undoes a halt, or alters a halted group's check or its pairs, except to close them or mark a retired machine | |
| 8. The right machines go back | A group's canaries are ordered back when it's halted, or else when its trial ends without its passing. No other machine is, and no canary twice by one trial. The order is the machine's instruction until it's over or the machine is retired. A trial that ends frees its machines | That the order is dropped once it's over |
| 9. Evidence is counted once, and kept | A report's whole minutes of the last hour are taken, unless they have more errors than requests, or the machine has already sent them or a minute over an hour later. No minute is taken twice while its machine is enrolled, even if the clock is set back. A report counts for its own machine in its open pair, unless that's halted, and in no other pair. No change alters a baseline, lowers a count, undoes a move or mends a spoiled pair | |
| 10. Lost traffic counts | A canary whose kept traffic is under a quarter of its control's is never `tied` or `better`, and its pair isn't left out for that. From a quarter up, error rates decide a complete pair. A pair is only `better` if its canary's error rate fell or its control's rose, and two machines with the same counts are never `worse` | |
| 11. Moving doesn't get a canary out | A report marks its machine as moved just if it has other hardware or another workload than its open pair's, before `until` and any halt. A canary that moved alone is `silent`. If its control moved too, the canary's move changes no outcome. A canary's report never spoils its pair, and its move never helps the build in a check | |
| 12. An impossible measurement costs nothing else | A measurement with more errors than requests is listed as rejected for that, and is never saved or counted. Once its report has been read, it doesn't get that refused, or keep the other minutes from being taken | That such a report is read, and gets the same instruction and other rejections as it would without that measurement |
| 13. Only a group's own check alarms it | Only a check makes a group suspect or halted, at just the thresholds above, and that group then never gets `continue`. A check counts each group's own pairs, and reaches every group that has pairs and isn't halted. The last check comes before the verdicts, unless all of those groups are halted sooner. A check with no more canaries than controls down raises no alarm. One with every canary down halts a group of five pairs or more | That a check reads the right three minutes, from each machine's own build, even after a long outage. That a trial ends once it's all halted |
| 14. A halt is for good | A pair is halted just when its group is, and stays so. Until its trial ends, its canary's only instruction is its order to revert, and its control's is to hold | |
| 15. A check favors neither machine | Given a pair's evidence and three minutes, a check counts exactly the machine that "Checks and halts" says. Swapping the two machines' counts and baselines swaps which is down in a minute. If those are the same, neither is down | |
| 16. Any machine can be retired | Retiring refuses only a name that isn't enrolled. The machine leaves the fleet, and its open pair keeps its name only as a record, marked as retired. No change removes a machine and leaves it unmarked in an open pair, marks one that's still enrolled, or undoes a mark | That its key gets 401 from then on, that its place is free, and that a replacement starts with none of its minutes |
| 17. Retiring touches only its own pair | At the moment that a machine is retired, no trial, other pair, other machine or other machine's instruction changes. Its own pair only gains the mark, and a copy of its stored observed minutes from its own build. This doesn't cover later checks and verdicts, which take it for a machine that stopped reporting. So retiring can still change its group's verdict, and which canaries go back | That later checks read the copied minutes |
| 18. Failing canaries don't pass | No group gets `continue` if a twentieth or more of its canaries are failing. Until its group is halted, a canary's totals gain just the observed minutes that it reports from the new build, whatever its control does. It's failing at exactly the 50 points above | |
| 19. No recent check is skipped | A trial's checks are made in order, and none is passed over unless its first minute is over an hour old. Nor is a trial judged with one left to make, unless all of its groups with pairs are halted | That a late check still finds its minutes |
| 20. Baselines are alike | Every new pair's saved baseline has requests on both machines, and the busier has at most 25% more | That it adds up the right minutes, and that similar machines do get paired |

The rules in src/checked_rules.stet are also checked as each change is saved, and so is rule 1, by a
unique index. Those at the end of `State.rules` are only proved.

src/fleet.tests runs the real server through overlapping and canceled trials with unreliable agents
and replaced machines, and compares each pair, check, tally, verdict and instruction with a plain
model. It's tested, and not proved, who may call what, that keys are never saved, and that an agent
can't see what another reported, even its partner. Its own instruction does show whether it was
paired or sent back.
test/largest.py runs the built program with 10,000 machines. The scripts in slow/ take such a
fleet through a whole trial on the real clock, and aren't part of the gate.
