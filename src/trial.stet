// A trial of a new build, as it's saved. Its pairs are saved apart from it.
part schedule

import ./group { Group }
import ./machine { Recall }
import ./plan { Plan }

pub type Status = running | judged | canceled

pub data Trial {
  plan: Plan,
  started_by: Text,
  started_at: Moment,
  groups: List<Group>,
  status: Status = :running,
  checked_at: Moment? = none,  // when its latest check was due
}

// The order for this trial's canaries that are sent back `now`.
pub fn Trial.recall(self, id: Str, now: Moment) -> Recall {
  Recall {
    trial: id,
    old_build: @plan.old_build,
    new_build: @plan.new_build,
    settles_at: now + 1m * @plan.upgrade_minutes,
  }
}
