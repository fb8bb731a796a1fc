// The settings that a trial runs with.
import json { Json }
import ./history { kept_minutes }
import ./machine { Label }
import ./role { Role }
import ./verdict { max_group_pairs }

// With fewer than five pairs, the sign test could never show harm.
pub type GroupSize = Int where 5 <= it <= max_group_pairs

pub type BaselineMinutes = Int where 5 <= it <= kept_minutes
pub type UpgradeMinutes = Int where 1 <= it <= 1_440
pub type ObserveMinutes = Int where 5 <= it <= 1_440
pub type HaltPercent = Int where 1 <= it <= 100

pub data Plan is Json {
  old_build: Label,
  new_build: Label,
  min_pairs: GroupSize,  // the complete pairs that a group needs to pass
  baseline_minutes: BaselineMinutes,
  upgrade_minutes: UpgradeMinutes,  // for the canaries to install the build and warm up
  observe_minutes: ObserveMinutes,

  // These defaults are for trials that were saved without them. A new trial's are in `NewTrial`.
  watch: Bool = false,             // It's checked each minute as it runs.
  halt_percent: HaltPercent = 20,  // the excess rise in its error rate at which a machine is down
}

// The build that a machine with this role is told to run, which is called its own.
pub fn Plan.build_for(self, role: Role) -> read Label {
  if role == :canary { @new_build } else { @old_build }
}
