# Notes

## Open questions about the spec
None.

## Rules that must always hold
1. No machine belongs to more than one pair.
2. An upgraded machine's partner stays on the old build throughout the trial, unless it's retired.
3. An upgraded machine that goes silent counts against the build.
4. A group with too few complete pairs never passes.
5. A busy afternoon isn't blamed on the build: only similar machines are compared, by their changes
   over the same minutes.
6. Only hardware whose own pairs show harm gets the verdict `revert`.
7. A verdict never changes once it's given.
8. Every canary of a group that didn't pass is sent back, unless it's retired, and no other machine.
   That happens once: when its group is halted, or else when its trial ends.
9. A machine's minute is counted once, for that machine. A pair keeps its baseline and its evidence.
10. A canary whose kept traffic is under a quarter of its control's is never `tied` or `better`.
11. A canary can't get out of the sign test by changing its own hardware or workload.
12. A measurement with more errors than requests is never counted, and costs its report nothing
    else.
13. A group is halted or suspect only because a check of its own pairs called for it, and then it
    never passes.
14. A halted group's canary is never again told to upgrade by that trial, and its partner holds
    until the trial ends or it's retired.
15. Swapping the two machines' counts, baselines included, swaps which is down in a minute.
16. Any enrolled machine can be retired, and its key never works again.
17. Retiring a machine changes no other pair, and no machine's instruction in another pair.
18. A group never passes if a twentieth or more of its canaries are failing.
19. No check is skipped while its minutes are under an hour old.
20. Every new pair's own baseline shows requests on both machines, within 25%.

## Other rules
The owner has settled these:
- A canary may miss two minutes that its pair doesn't need. A silent canary counts as one pair
  against the build.
- A silent canary counts even if its partner is silent, or it never upgraded. So a long outage can
  revert a harmless build, as can machines that often idle.
- A p-value over 5% and up to 20% is insufficient evidence, and those canaries go back.
- `continue` rolls out nothing further.
- An order to revert stands until the machine reports the old build, at least `upgrade_minutes`
  after its group was halted or else its trial ended, or reports some third build, or is retired. It
  doesn't return, and a machine that's enrolled again starts afresh.
- A machine is in one pair at a time, over all trials.
- Checks and verdicts wait for as long as reports can't be saved, or are turned away and not sent
  again within seconds.
- A pair that was spoiled before moves were saved stays spoiled, and what spoiled it counts as
  neither machine's move. But a later report that still says `drained` before `until` is a move.
- A retired machine counts as one that stopped reporting. So rule 17 is about the retirement itself,
  and not later checks and verdicts.
- A canary that drops the new build is silent only as README.md's table of outcomes says.

The rest:
- A machine can be paired if it reported in the last two minutes, isn't being sent back from another
  build, and has measurements with some requests for 80% of the baseline. Those have to be on the
  old build, and since it last changed its hardware, workload or build.
- If more pairs are possible than were asked for, they're drawn at random from all workloads.
- A trial with no pairs at all is refused with 409 `no_pairs`. Otherwise, hardware with few pairs or
  none still gets a group, and its few canaries are still upgraded.
- Where error rates decide a pair, any difference counts, however small.
- A running trial is judged by the rules of the release that judges it. Whether a canary is failing
  goes only by the minutes that arrived since a release with that rule was started.
- Silent pairs can get a group reverted even if none of its pairs is complete.
- A group that isn't halted is judged only once, at its trial's end. The 5% and the 20% apply to
  each group and each check alone, and aren't corrected for the number of either.
- No trial is checked or judged for five minutes after the service starts, fails to save a report,
  or wakes from a hang of two minutes or more, so that agents can catch up. Minutes that are over an
  hour old by the time they're sent are lost, and count as silence.
- However late a trial's last check is made, it sees all that was reported of its three minutes.
- A retired machine's partner stays in their pair, with the same instruction, until the trial ends.
- What a machine reported before it was retired still counts, in later checks and beside minutes
  that its partner sends late.
- A machine that takes a retired one's name has no part in that one's pair, and may join another.
- A canceled trial gets no more checks. Its groups and pairs go on showing the last one.
- All engineers share one fleet, and any of them may cancel any trial. Trials are kept forever.
- The fleet has at most 10,000 machines, a label at most 200 bytes, a request at most 64 KiB, and a
  minute at most a billion requests.
