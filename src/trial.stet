// A trial of a new build, and its pairs.
import json { Json }
import ./evidence { Evidence }
import ./history { kept_minutes }
import ./machine { Label, Name }
import ./verdict { max_group_pairs }

// With fewer than five pairs, the sign test could never show harm.
pub type GroupSize = Int where 5 <= it <= max_group_pairs

pub type BaselineMinutes = Int where 5 <= it <= kept_minutes
pub type UpgradeMinutes = Int where 1 <= it <= 1_440
pub type ObserveMinutes = Int where 5 <= it <= 1_440

pub data Plan is Json {
  old_build: Label,
  new_build: Label,
  min_pairs: GroupSize,  // the complete pairs that a group needs to pass
  baseline_minutes: BaselineMinutes,
  upgrade_minutes: UpgradeMinutes,  // for the canaries to install the build and warm up
  observe_minutes: ObserveMinutes,
}

pub data Group { hardware: Label }

pub data Trial { plan: Plan, started_by: Text, started_at: Moment, groups: List<Group> }

// The whole minutes from `from` up to, but not including, `until`.
pub data Window is Json { from: Moment, until: Moment }

// The baseline ends before the canaries are drawn, so the new build can't affect it.
pub fn Plan.baseline(self, started_at: Moment) -> Window {
  until = started_at.round_down(1m)
  Window { from: until - 1m * @baseline_minutes, until }
}

pub fn Plan.observation(self, started_at: Moment) -> Window {
  from = started_at.round_up(1m) + 1m * @upgrade_minutes
  Window { from, until: from + 1m * @observe_minutes }
}

// The trial's id, the hardware, and a number within the trial.
pub type PairKey = (Text, Text, Int)

pub data Pair { canary: Name, control: Name, workload: Label, evidence: Evidence }
  where canary != control
