# Reference

This is the part of [README.md](README.md) to look things up in. It has the routes and the settings,
and then the exact rules of a trial.

## Routes

Send a token or a key as `authorization: Bearer …`. An error is `{"error": code, "message": text}`.
A list takes `?limit=` (up to 500), and `?from=` with the `next` of the page before.
`GET /healthz` needs no token.

| An engineer calls | To |
|-|-|
| `POST /machines` | Enroll `{"name"}`. The reply has the machine's `key`, which is shown only once |
| `GET /machines`, `GET /machines/:name` | See what machines last reported, and their instructions |
| `POST /machines/:name/key` | Replace a key |
| `DELETE /machines/:name` | Retire a machine, even one in a running trial |
| `POST /trials` | Start a trial. Send an `idempotency-key` header to make a retry safe |
| `GET /trials`, `GET /trials/:id` | See each group's latest check, and its verdict, tally and p-value, which are null until it has them |
| `GET /trials/:id/pairs` | See each pair's machines, evidence and outcome, and which machines are down, failing or retired |
| `POST /trials/:id/cancel` | End a trial, and revert its canaries. Only halted groups have verdicts |

## A trial's settings

| Setting | Default | Range |
|-|-|-|
| `old_build`, `new_build` | required | |
| `hardware` | all that runs the old build | a list of one or more names |
| `pairs_per_hardware`, the most to make | 20 | 5 to 1,000 |
| `min_pairs` | 10 | 5 to `pairs_per_hardware` |
| `baseline_minutes` | 30 | 5 to 60 |
| `upgrade_minutes` | 10 | 1 to 1,440 |
| `observe_minutes` | 30 | 5 to 1,440 |
| `watch` | true | true or false |
| `halt_percent` | 20 | 1 to 100 |

## Writing an agent

An agent calls `POST /agent/report` every minute, with its `hardware`, `workload`, current `build`
and `measurements`, as in README.md's example. A measurement has a `minute`, a `build`, `requests`
and `errors`. It covers one whole minute that has ended, and `errors` counts the requests that
failed. The agent should send it again, for up to an hour, if it gets no reply or a 5xx. An agent
should also:

- **Spread out its reports,** by picking its own second of the minute, as cron doesn't.
- **Follow `retry-after`,** and try again then, without waiting for its next minute.
- **Fetch its instruction after a 507,** with `GET /agent/instruction`. That reply has none, and
  it may have been told to revert.

The reply has:

- `instruction`: null, or `{"action", "build", "trial"}`. The action is `upgrade`, `hold` or
  `revert`, and the machine should run `build`. `GET /agent/instruction` returns it too.
- `rejected`: each `minute` that wasn't taken, with a `reason`. Send it again if that's
  `not_over_yet`. If it's `more_errors_than_requests`, which comes before any other reason, a
  corrected one may be sent. The others are `too_old`, `not_a_whole_minute` and
  `differs_from_earlier`.

A report is treated as if it lacked its rejected measurements. Anything else that's malformed, such
as a count below 0 or over a billion, gets the whole report refused with 400.

## Pairing

Free machines on the old build are paired if they have the same hardware and workload, and are
similar in the baseline, which is the time just before the trial. That means that over the minutes
that both reported, each had some requests, and the busier had at most 25% more. A coin picks the
*canary*, which is upgraded. Its partner is the *control*.

## Outcomes

The canaries get `upgrade_minutes` to upgrade, and then both machines are observed, from the
observation's `from` to its `until`. Only the minutes that both reported are compared. Five minutes
after that, each pair gets an outcome.

| Outcome | When (the first that fits) |
|-|-|
| `silent` | The canary didn't report the last minute from the new build, or missed over two others. Or the two share under 80% of the minutes, and are short by no more than the canary missed. Or the canary moved, and its control didn't |
| `incomplete` | The two share under 80% of the minutes, had no traffic to compare, or the pair is spoiled |
| `worse` | The canary's kept traffic is under a quarter of the control's, whatever its errors |
| `worse`, `tied`, `better` | The canary's error rate rose by more than, as much as or less than the control's |

The pairs of the last two rows are *complete*. A machine's *kept traffic* is its observed requests
divided by its baseline requests, as its pair's evidence shows them.

A machine has *moved* if a report with other hardware or another workload than its pair's arrives
after the trial starts and before the observation's `until`. Changing back doesn't undo that, and
from `until` on, hardware and workload don't affect the pair. A pair is *spoiled* for good if its
control moves, or reports another build before the trial ends. The evidence shows these as
`has_canary_moved`, `has_control_moved` and `is_spoiled`.

A canary is *failing* if its error rate, over all the observed minutes that it reported from the new
build, is at least 50 percentage points above its baseline's, whatever its control did. One with no
requests there, or in its baseline, isn't. Each pair shows this as `is_canary_failing`, by its
minutes so far, or up to its halt. It doesn't affect outcomes or checks.

## Verdicts

Each group gets its p-value from a one-sided sign test of its `worse` and `silent` pairs against its
`better` ones. Its canaries are then told to revert, unless its verdict is `continue`. Silent pairs
can get a group reverted even if none of its pairs is complete.

| Verdict | When (the first that fits) |
|-|-|
| `revert` | The group is halted, or the p-value is at most 5% |
| `insufficient_evidence` | Fewer than `min_pairs` pairs are complete, the p-value is at most 20%, the group is suspect, or at least a twentieth of its canaries are failing |
| `continue` | Otherwise |

## Checks and halts

A trial is watched unless `watch` is false, as it is in trials that were saved before that setting.
A check is due each whole minute, from five minutes after the observation's `from` through two after
its `until`, for each group that has pairs and isn't halted. It covers the three minutes that ended
two, three and four minutes before, as reported so far. Checks wait out the five minutes after an
outage of the service, as verdicts do. Then each that was put off is made, in order, on what's been
reported by then, and before the trial's verdicts. One whose first minute is over an hour old is
skipped, unless it's the trial's last.

In each minute, the first of these that fits makes one machine of a pair *down*:

1. It has no measurement from its own build, and its partner has. If neither has, neither is down.
2. Its error rate rose over its baseline by at least `halt_percent` percentage points more than its
   partner's did. An idle minute's rise is 0.
3. Its requests, divided by its baseline requests, are under a quarter of the same for its partner.

A check counts a machine that's down in all three minutes. But if just one of a pair has moved, it
counts that one regardless. Otherwise it counts neither if the pair is spoiled, or either baseline
has no requests. Then it takes the sign test of the canaries counted against the controls counted.
If those canaries number at least a twentieth of the group's pairs:

- A p-value of at most 20% makes the group *suspect* for good. It runs on, but can't pass.
- One of at most 5% also *halts* it. Its verdict is `revert` and its canaries are told to revert, at
  once. Its tally, its p-value and its pairs' outcomes stay null, and its evidence and last check
  never change. Until the trial ends, its controls hold the old build, and none of its machines can
  be paired.

Other groups carry on. Once every group with pairs is halted, the trial ends as `judged`.

Each group shows `is_suspect`, `is_halted` and its latest `check`, which is null or
`{"at", "canaries_down", "controls_down", "p_value"}`, where `at` is when it was due. Each pair
shows `down`, which is `"canary"`, `"control"` or null, as that check counted it.

## Overload

If too many reports come at once, some are turned away with 503. The service can't tell whose they
were, so it looks for *overdue* machines, whose last report was between 90 seconds and an hour ago.
If those number at least a fifth of the reports that it turned away in the last two minutes, that's
an outage. Checks and verdicts then wait until five minutes after the last refusal.

It looks every 30 seconds, and gives the first refusals at least that long. So agents that retry
within seconds aren't overdue, and keep nothing waiting.

## Retiring a machine

An engineer can retire any machine at any time. Its key stops working at once, and its name and its
place in the fleet are free. If it's in a running trial, that carries on with the same times:

- Its pair shows `is_canary_retired` or `is_control_retired` as true, for good. Retiring it after
  the trial has ended changes neither.
- It counts as a machine that has stopped reporting. What it had reported still counts, in later
  checks and beside minutes that its partner sends late.
- Its partner stays in the pair, and keeps its instruction.
- A machine that's enrolled with its name starts afresh. It has no part in that pair, isn't sent
  back for it, and may join another trial.
