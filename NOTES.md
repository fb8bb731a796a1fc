# Notes

## Rules that must always hold
1. No machine belongs to more than one pair at a time, over all trials.
2. A busy afternoon isn't blamed on the build. Only similar machines are compared, by their changes
   over the same minutes, and every new pair's own baseline shows requests on both, within 25%.
3. A control stays on the old build until its trial ends, even if its group is halted, unless it's
   retired.
4. A machine's minute is counted once, for that machine, and a pair keeps its baseline and its
   evidence. A measurement with more errors than requests is never counted, and costs its report
   nothing else.
5. An upgraded machine that goes silent counts against the build.
6. A canary whose kept traffic is under a quarter of its control's is never `tied` or `better`.
7. A canary can't get out of the sign test by changing its own hardware or workload.
8. Swapping the two machines' counts, baselines included, swaps which is down in a minute.
9. No check is skipped while its minutes are under an hour old.
10. Only hardware whose own pairs show harm gets the verdict `revert`, and only a check of its own
    pairs makes a group suspect or halted.
11. A group never passes if it has too few complete pairs, is suspect or halted, or has a twentieth
    or more of its canaries failing.
12. A verdict never changes once it's given.
13. Every canary of a group that didn't pass is sent back, unless it's retired, and no other machine
    is. That happens once: when its group is halted, or else when its trial ends. That trial never
    tells it to upgrade again.
14. Any enrolled machine can be retired, and its key never works again. The retirement itself
    changes no other pair, and no machine's instruction in another pair.

## Other rules
README.md and its REFERENCE.md give the rest.

- A machine can be paired if it reported in the last two minutes, isn't being sent back from another
  build, and has measurements with some requests for 80% of the baseline. Those have to be on the
  old build, and since it last changed its hardware, workload or build.
- If more pairs are possible than were asked for, they're drawn at random from all workloads.
- A trial with no pairs at all is refused with 409 `no_pairs`. Otherwise, hardware with few pairs or
  none still gets a group, and its few canaries are still upgraded.
- Where error rates decide a pair, any difference counts, however small.
- A group that isn't halted is judged only once, at its trial's end. The 5% and the 20% apply to
  each group alone, and aren't corrected for the number of groups.
- No trial is checked or judged for five minutes after the service starts, fails to save a report,
  or wakes from a hang of two minutes or more, so that agents can catch up. Minutes that are over an
  hour old by the time they're sent are lost, and count as silence.
- However late a trial's last check is made, it sees all that was reported of its three minutes.
- A canceled trial gets no more checks. Its groups and pairs go on showing the last one.
- A running trial is judged by the rules of the release that judges it. Whether a canary is failing
  goes only by the minutes that arrived since a release with that rule was started.
- If a pair was spoiled by a release that didn't save moves, it stays spoiled, and what spoiled it
  counts as neither machine's move. But a later report that still shows the change before `until`
  is a move.
- All engineers share one fleet, and any of them may cancel any trial. Trials are kept forever.
- The fleet has at most 10,000 machines, a label at most 200 bytes, and a request at most 64 KiB.
