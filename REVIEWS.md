# Reviews

## 2027-01-07, at 7f8f1a7

Two bugs were found. Everything below was seen in the built program, on the real clock. Unless it
says otherwise, a trial has `min_pairs` 5, `baseline_minutes` 5, `upgrade_minutes` 1 and
`observe_minutes` 10, and a machine has 1,000 requests and 10 errors a minute. F is the
observation's `from`.

### Bug 1. A harmless build is halted and reverted while the service refuses reports with 503

**Input.** Enroll 10,000 machines, 2,000 on each of five kinds of hardware. Start a trial with
`pairs_per_hardware` 1000 and `observe_minutes` 5. Every machine obeys its instruction, and has the
same counts in every minute. All of the agents report at the same moment each minute, as they would
from cron, each on its own connection. One that gets a 5xx keeps its measurements, and sends them
again with its next minute's report. README.md gives it an hour to do that.

**Right answer.** No halt, no suspect group and no `revert`. NOTES.md says that "checks and verdicts
wait for as long as reports can't be saved", and that no trial is checked or judged for five minutes
after the service "fails to save a report". Rule 6 keeps `revert` for hardware that shows harm.
Turning callers away under load is the server library's business. The bug is that the trial is
checked and judged meanwhile, and the refused reports are held against the build.

**What it did.** On four cores, 44% to 63% of each minute's reports got 503. The checks and the
verdicts didn't wait, and the verdicts came a minute after some 4,500 reports had been refused.
- With the agents in the same order each minute, all five groups got `revert`. Each had 63 to 81
  `silent` pairs and no `worse` one.
- With them in a new random order each minute, all five got `revert` too. One was halted at F+5,
  with 77 canaries and 52 controls down, and another became suspect.

When the refused agents instead tried again within seconds, all five got `continue`. The 503 has
`retry-after: 1`, but README.md doesn't ask an agent to follow that.

### Bug 2. A busy minute that only one machine has reported pairs unlike machines, and parts like ones

**Input.** Two machines have the same hardware and workload, and a busy minute has just ended. A
trial is started when `a` has reported that minute, and `b` hasn't yet. Their requests are:

| Case | `a` | `b` |
|-|-|-|
| 1 | 1000, 1000, 1000, 1000, 8000 | 2000, 2000, 2000, 2000, and 16000 not yet sent |
| 2 | 1000, 1000, 1000, 1000, 3000 | 1000, 1000, 1000, 1000, and 3000 not yet sent |

**Right answer.** Case 1 gets 409 `no_pairs`. README.md pairs machines only if "the busier had at
most 25% more requests in the baseline", and rule 5 compares only similar machines. `b` is twice as
busy in every minute, and even their reported totals are 50% apart. Case 2 gets a pair, since the two
are the same in every minute, and each has reported 80% of the baseline. Those are the answers that
the program gives if `b` has sent its last minute.

**What it did.** Case 1 got 201, with a pair whose own `evidence.baseline` shows 8,000 requests
against 4,000. Case 2 got 409 `no_pairs`.

Two smaller cases of pairing:
- `a` has (not sent, 0, 0, 0, 500) and `b` has (500, 0, 0, 0, not sent). They're paired with a
  baseline of no requests, so a canary is upgraded in a pair that can never be complete.
- With `baseline_minutes` 11, machines that report every minute and total 1,104 and 1,380 requests
  get `no_pairs`, though that's exactly 25% more.

### For the owner to decide

These follow README.md and NOTES.md, but could hurt a user. Each group has ten pairs.

1. **Retiring controls can pass a build that fails every request.** Five canaries fail all of their
   requests, which halts their group at F+5. But if their five controls are retired at F+1, the
   checks count five controls down and no canaries, and the verdict is `continue`, from five `tied`
   pairs and five `incomplete`. The broken canaries keep the build. Controls that just go silent do
   the same. README.md warns of a missed halt, but not of a pass. Should a canary that's plainly
   failing count without its partner?
2. **Retiring five healthy canaries halts their group,** with the verdict `revert`, even if they're
   retired before they upgrade. So the other five are told to revert, though the ticket says that
   retiring changes "no machine's instruction in another pair". This is NOTES.md's open question.
3. **A short outage of the service can revert a harmless build,** if it comes before the agents have
   their instructions. It was killed just after a trial started, and was back five minutes later.
   The canaries then upgraded at once and every minute was sent, but all ten were `silent`, and the
   verdict was `revert`. README.md only warns of an outage of this service "for over an hour".
4. **A canary that's retired and enrolled again keeps a failed build.** Its group was halted, and it
   went on reporting the new build with no instruction.
5. **`"hardware": []` starts a trial on all hardware.** A script whose filter matches nothing would
   upgrade canaries everywhere. README.md doesn't say what an empty list means.
6. **These builds got `continue`:** one with two canaries that failed every request, one with two
   dead canaries, one whose canaries all went dark for two minutes, and one whose canaries all lost
   70% of their traffic. And canaries whose agents were a few minutes late got a harmless build
   halted. README.md names or implies each of these.

### What else was tried, with no bug found

- A trial of 15 groups, with machines retired before the upgrade, during the observation and after
  it, a name that was reused, and a partner's late minutes. It read the same after a kill.
- 8,000 reports, retirements, enrollments, starts and cancels from 32 callers at once, and then a
  kill. No machine was in two open pairs, upgrades and holds matched the pairs, and all 1,572 retired
  keys got 401.
- Strangers, agents on engineers' routes, 6,000 bad keys, and repeated idempotency keys. An agent
  that hung up on 500 reports a minute didn't put off a halt.
- Times in the years 0 and 9999, offsets, broken JSON, odd names, labels with NULs or 200 bytes, and
  cursors from other lists.
- Starting and listing 40 trials with 9,601 groups each, which took under 0.1 s a call.
- A second server on the same data, which is refused. A journal that's cut short opens with what's
  left and says so in the log, and an emptied one is refused.

## 2027-01-07, second review, at 48bd139

No new bug was found. The code is the same as in the review above, so its two bugs are still open.
This one looked where that didn't, with the same settings and counts unless it says otherwise.
Everything was seen in the built program, on the real clock, except for changes to the clock, which
were tried in a scene.

### For the owner to decide

Each of these could hurt a user. A group has ten pairs, unless it says otherwise.

1. **A restart of the service can pass a build that would have been halted.** Six canaries fail
   every request from F to F+6 and then recover, and the other four have 9 errors a minute. That's
   halted at F+5. But after a restart at F+4, with no report lost, the checks from F+5 to F+8 were
   never made, and the verdict was `continue`, from six `worse` pairs and four `better`. README.md
   says that only the latest check is made, but not that this can change a verdict. Should the
   checks that were put off be made once the agents have caught up?
2. **Canaries that drop the new build can pass it, though NOTES.md says that they count as silent.**
   Its line is "A canary that drops the new build before the end counts as silent". All ten fell
   back to the old build for two observed minutes, reported that, and upgraded again. They were all
   `tied`, and got `continue`. So did ten that fell back from F+11 until the verdict, and ten that
   went dead at F+11. That follows README.md's table, and the two minutes that a canary may miss, so
   it isn't listed as a bug. Is NOTES.md's line meant only of the last observed minute? Should a
   canary that says it has fallen back be forgiven like one whose report was lost?
3. **Patching controls after the observation throws away finished evidence.** Five canaries fail 15%
   of their requests, which gets `revert`. If three of their controls report a hotfix at F+11, when
   every observed minute is already in, those pairs are spoiled, and the verdict is `continue`.
   README.md gives that rule, but a move at that time spoils nothing. Should a new build?
4. **Canaries that fail every request aren't halted in a very small group, or if they're under a
   twentieth of a large one.** In a group of four pairs, all four were told to upgrade until the
   verdict, which could be a day away. In one of 1,000 pairs, 49 were counted as down, against no
   controls, and the group wasn't even suspect. With 464 of the other pairs `worse` by one error and
   487 `better` by one, it got `continue`, and the 49 kept the build.
5. **A build passes when both machines of every pair fail every request,** as they might if it broke
   a database that they share. All ten pairs were `tied`. Should such a group have insufficient
   evidence?
6. **While reports can't be saved, canceling doesn't reach an agent that only reports.** With the
   memory limit reached (`STET_MEMORY=64M`), a cancel got 200, but each report got 507 with no
   instruction. So the canaries kept the new build until enough machines were retired to make room.
   `GET /agent/instruction` did say to revert, but README.md doesn't ask an agent to fall back on
   it. `/healthz` said `ok` throughout, as it did when the disk refused every write.
7. **A clock that's briefly ahead leaves orders to revert that outlast it.** The service's clock was
   a day ahead for one minute, which reverted a trial of six pairs, as README.md warns. But 40
   minutes after it was put right, the canaries were on the old build and still told to revert, and
   a new trial couldn't use them. The orders were gone a day later.

### What else was tried, with no bug found

- Four trials of 5 to 64 observed minutes, with 2,239 pairs in all, against a separate model that
  was written from README.md. Agents were late, idle, failing, moved, on a third build, or retired
  and replaced. Each check, outcome, p-value and verdict matched. Only two of the 240 groups halted.
- Data from three older commits (8f26cbb, dca5c41 and b8b3a56), upgraded in the middle of a trial.
  It read the same, its machines could be retired, and its verdicts were right. Each older build
  then refused to start on it, so going back takes a backup.
- A disk that refused writes for six minutes (by a limit on file size), a process stopped for 13
  minutes, and an outage of 59 minutes just before the last check. Each time the harmful build was
  halted, and the harmless one passed. A clock set back ten minutes lost no pair.
- 10,000 machines with the longest names and labels and 61 observed minutes, all retired before the
  verdict. The trial could be canceled in 0.3 s, and was judged after a kill.
- 1,000 trials at once, of five pairs each. The 500 harmful builds were halted, and the rest passed.
- One agent sending on 4,000 connections got no 5xx, which could have put off checks. A log that
  nobody read, or that had no room, held up no report.
- Repeating a start whose reply is over 1 MiB, which gets 409 `already_done`. Paging through 111
  trials of 9,901 groups each, a proxy's headers, and null or unknown fields.
- A data folder that's reached through a link, or is removed, moved or replaced while in use. In the
  last three the store refuses writes, though one that came just after a move or a swap got 201, and
  was saved only in the folder that had been moved away.
