# Reviews

## 2027-01-07, at 7f8f1a7

Two bugs were found. Everything below was seen in the built program, on the real clock. Unless it
says otherwise, a trial has `min_pairs` 5, `baseline_minutes` 5, `upgrade_minutes` 1 and
`observe_minutes` 10, and a machine has 1,000 requests and 10 errors a minute. F is the
observation's `from`.

### Bug 1. A harmless build is halted and reverted while the service refuses reports with 503

**Input.** Enroll 10,000 machines, 2,000 on each of five kinds of hardware. Start a trial with
`pairs_per_hardware` 1000 and `observe_minutes` 5. Every machine obeys its instruction, and has the
same counts in every minute. All of the agents report at the same moment each minute, as they would
from cron, each on its own connection. One that gets a 5xx keeps its measurements, and sends them
again with its next minute's report. README.md gives it an hour to do that.

**Right answer.** No halt, no suspect group and no `revert`. NOTES.md says that "checks and verdicts
wait for as long as reports can't be saved", and that no trial is checked or judged for five minutes
after the service "fails to save a report". Rule 6 keeps `revert` for hardware that shows harm.
Turning callers away under load is the server library's business. The bug is that the trial is
checked and judged meanwhile, and the refused reports are held against the build.

**What it did.** On four cores, 44% to 63% of each minute's reports got 503. The checks and the
verdicts didn't wait, and the verdicts came a minute after some 4,500 reports had been refused.
- With the agents in the same order each minute, all five groups got `revert`. Each had 63 to 81
  `silent` pairs and no `worse` one.
- With them in a new random order each minute, all five got `revert` too. One was halted at F+5,
  with 77 canaries and 52 controls down, and another became suspect.

When the refused agents instead tried again within seconds, all five got `continue`. The 503 has
`retry-after: 1`, but README.md doesn't ask an agent to follow that.

### Bug 2. A busy minute that only one machine has reported pairs unlike machines, and parts like ones

**Input.** Two machines have the same hardware and workload, and a busy minute has just ended. A
trial is started when `a` has reported that minute, and `b` hasn't yet. Their requests are:

| Case | `a` | `b` |
|-|-|-|
| 1 | 1000, 1000, 1000, 1000, 8000 | 2000, 2000, 2000, 2000, and 16000 not yet sent |
| 2 | 1000, 1000, 1000, 1000, 3000 | 1000, 1000, 1000, 1000, and 3000 not yet sent |

**Right answer.** Case 1 gets 409 `no_pairs`. README.md pairs machines only if "the busier had at
most 25% more requests in the baseline", and rule 5 compares only similar machines. `b` is twice as
busy in every minute, and even their reported totals are 50% apart. Case 2 gets a pair, since the two
are the same in every minute, and each has reported 80% of the baseline. Those are the answers that
the program gives if `b` has sent its last minute.

**What it did.** Case 1 got 201, with a pair whose own `evidence.baseline` shows 8,000 requests
against 4,000. Case 2 got 409 `no_pairs`.

Two smaller cases of pairing:
- `a` has (not sent, 0, 0, 0, 500) and `b` has (500, 0, 0, 0, not sent). They're paired with a
  baseline of no requests, so a canary is upgraded in a pair that can never be complete.
- With `baseline_minutes` 11, machines that report every minute and total 1,104 and 1,380 requests
  get `no_pairs`, though that's exactly 25% more.

### For the owner to decide

These follow README.md and NOTES.md, but could hurt a user. Each group has ten pairs.

1. **Retiring controls can pass a build that fails every request.** Five canaries fail all of their
   requests, which halts their group at F+5. But if their five controls are retired at F+1, the
   checks count five controls down and no canaries, and the verdict is `continue`, from five `tied`
   pairs and five `incomplete`. The broken canaries keep the build. Controls that just go silent do
   the same. README.md warns of a missed halt, but not of a pass. Should a canary that's plainly
   failing count without its partner?
2. **Retiring five healthy canaries halts their group,** with the verdict `revert`, even if they're
   retired before they upgrade. So the other five are told to revert, though the ticket says that
   retiring changes "no machine's instruction in another pair". This is NOTES.md's open question.
3. **A short outage of the service can revert a harmless build,** if it comes before the agents have
   their instructions. It was killed just after a trial started, and was back five minutes later.
   The canaries then upgraded at once and every minute was sent, but all ten were `silent`, and the
   verdict was `revert`. README.md only warns of an outage of this service "for over an hour".
4. **A canary that's retired and enrolled again keeps a failed build.** Its group was halted, and it
   went on reporting the new build with no instruction.
5. **`"hardware": []` starts a trial on all hardware.** A script whose filter matches nothing would
   upgrade canaries everywhere. README.md doesn't say what an empty list means.
6. **These builds got `continue`:** one with two canaries that failed every request, one with two
   dead canaries, one whose canaries all went dark for two minutes, and one whose canaries all lost
   70% of their traffic. And canaries whose agents were a few minutes late got a harmless build
   halted. README.md names or implies each of these.

### What else was tried, with no bug found

- A trial of 15 groups, with machines retired before the upgrade, during the observation and after
  it, a name that was reused, and a partner's late minutes. It read the same after a kill.
- 8,000 reports, retirements, enrollments, starts and cancels from 32 callers at once, and then a
  kill. No machine was in two open pairs, upgrades and holds matched the pairs, and all 1,572 retired
  keys got 401.
- Strangers, agents on engineers' routes, 6,000 bad keys, and repeated idempotency keys. An agent
  that hung up on 500 reports a minute didn't put off a halt.
- Times in the years 0 and 9999, offsets, broken JSON, odd names, labels with NULs or 200 bytes, and
  cursors from other lists.
- Starting and listing 40 trials with 9,601 groups each, which took under 0.1 s a call.
- A second server on the same data, which is refused. A journal that's cut short opens with what's
  left and says so in the log, and an emptied one is refused.
