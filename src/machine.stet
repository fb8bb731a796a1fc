// What the service knows about one machine.
import json { Json }

const name_bytes = ascii_set_where(c => c is 'a'..='z' | 'A'..='Z' | '0'..='9' | '.' | '-' | '_')

// A name goes in a URL's path as it is, so it can't be "." or "..".
pub type Name = Text
  where 1 <= it.size <= 253 and it.bytes.all(c => name_bytes.has(c)) and not it.starts_with("."),
    "must be 1 to 253 letters, digits, dots, dashes or underscores, and not start with a dot"

// The name of a build, a kind of hardware or a workload. Two are the same only if their bytes are.
pub type Label = Text where not it.is_blank() and it.size <= 200, "must be 1 to 200 bytes of text"

// What a machine is and runs, as its agent reports it.
pub data Profile is Json { hardware: Label, workload: Label, build: Label }

// An order to give up a build that didn't pass. Until `settles_at`, a report of the old build isn't
// taken as the end of it, since the upgrade may still be under way.
pub data Recall { trial: Text, old_build: Label, new_build: Label, settles_at: Moment }

fn Recall.is_over(self, build: Str, now: Moment) -> Bool {
  claim if build == @new_build { not result }
  claim if build != @new_build and now >= @settles_at { result }

  // A third build was put there on purpose, as for a hotfix.
  build != @new_build and (build != @old_build or now >= @settles_at)
}

pub data Machine {
  key_hash: Text,            // of the key that its agent signs in with
  profile: Profile? = none,  // none until its first report
  last_seen: Moment? = none,
  changed_at: Moment? = none,  // when it last reported a different profile
  recall: Recall? = none,
}

pub fn Machine.check_in(edit self, take profile: Profile, now: Moment) {
  if @profile is some(earlier) and earlier != profile { @changed_at = now }
  if @recall is some(recall) and recall.is_over(profile.build, now) { @recall = none }
  @profile = profile
  @last_seen = now
}
