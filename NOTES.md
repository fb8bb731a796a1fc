# Notes

## Open questions about the spec
- **When is the evidence insufficient?** The spec only names too few complete pairs. But 8 worse
  pairs of 10 just miss the usual 5% level, and passing that group would be reckless. So a p-value
  over 5% and up to 20% is insufficient evidence too. That holds back up to 15% of harmless groups.
- **Does a silent machine count if its partner is silent too?** Here it does, since a bad build can
  take its neighbors down. So an outage of the whole fleet can revert a harmless build.
- **What does "continue" do?** Here the trial machines keep the build, and the wider rollout is left
  to whoever reads the verdict. Partners are never told to upgrade.
- **Is a machine limited to one pair for life?** Here it's one pair at a time, over all trials.

## Rules that must always hold
1. No machine belongs to more than one pair.
2. An upgraded machine's partner stays on the old build throughout the trial.
3. An upgraded machine that goes silent counts against the build.
4. A group with too few complete pairs never passes.
5. A busy afternoon isn't blamed on the build: only similar machines are compared, by their changes
   over the same minutes.
6. A build is reverted only on the hardware whose own pairs show harm.
7. A verdict never changes once it's given.
