// What a pair has measured, and how that comes out for the new build.
part down

import json { Json }
import server/store
import ./rate_change { RateChange, product }
import ./totals { Comparison, Totals }
import ./verdict { Outcome }

pub data Evidence {
  baseline: Comparison,
  observed: Comparison = Comparison {},

  // The observed minutes that the canary reported from the new build, with or without its partner.
  canary_minutes: Size = 0,
  has_canary_finished: Bool = false,  // The last minute is one of them.

  // The control moved, or left the old build. In a pair that was saved before moves were, it may
  // also be that either machine changed its hardware or its workload, which counts as no move.
  is_spoiled: Bool = false,

  // It reported other hardware or another workload before the observation was over.
  has_canary_moved: Bool = false,
  has_control_moved: Bool = false,

  // The canary's totals over `canary_minutes`. A pair that was saved without them lacks the minutes
  // that had arrived by then.
  canary_totals: Totals = Totals {},
}

pub Evidence is Json { skip canary_totals }
pub Evidence is store.Row

// Whether this has the same baseline as `earlier`, and has taken back nothing that was observed.
pub fn Evidence.builds_on(self, earlier: Evidence) -> Bool {
  @baseline == earlier.baseline
    and @observed.minutes >= earlier.observed.minutes
    and @observed.canary.is_at_least(earlier.observed.canary)
    and @observed.control.is_at_least(earlier.observed.control)
    and @canary_minutes >= earlier.canary_minutes
    and @canary_totals.is_at_least(earlier.canary_totals)
    and (@has_canary_finished or not earlier.has_canary_finished)
    and (@is_spoiled or not earlier.is_spoiled)
    and (@has_canary_moved or not earlier.has_canary_moved)
    and (@has_control_moved or not earlier.has_control_moved)
}

pub fn covers_enough(minutes: Int, of: Int) -> Bool { 5 * minutes >= 4 * of }

const forgiven_minutes = 2

// A canary may lose a minute or two, as to a restart of its agent. That doesn't go for the last
// one, or for any that its pair may have needed to be complete.
fn Evidence.is_silent(self, observe_minutes: Size) -> Bool {
  missed = observe_minutes - @canary_minutes
  were_needed = not covers_enough(@observed.minutes, observe_minutes)
    and covers_enough(@observed.minutes + missed, observe_minutes)
  not @has_canary_finished or missed > forgiven_minutes or were_needed
}

pub fn Evidence.outcome(self, observe_minutes: Size) -> Outcome {
  // Nothing about its partner can excuse a canary that stopped reporting.
  claim if not @has_canary_finished or observe_minutes - @canary_minutes > 2 { result == :silent }

  // One that moved is silent too, unless its control did as well.
  claim if @has_canary_moved and not @has_control_moved { result == :silent }

  // Any other is only silent if its pair is short of 80%, by no more minutes than it missed.
  claim if @has_canary_finished
      and observe_minutes - @canary_minutes <= 2
      and (@has_control_moved or not @has_canary_moved) {
    (result == :silent)
      == (0
        < 80 * observe_minutes - 100 * @observed.minutes
        <= 100 * (observe_minutes - @canary_minutes))
  }

  // A pair is only complete if both machines were seen together for most of the time.
  claim if result is :better | :tied | :worse {
    not @is_spoiled and 100 * @observed.minutes >= 80 * observe_minutes
  }

  // Nor is it complete without traffic to compare with.
  claim if result is :better | :tied | :worse {
    @baseline.canary.requests > 0
      and @baseline.control.requests > 0
      and @observed.control.requests > 0
  }

  // And it's only left out for one of those reasons, so never just because its canary was idle.
  claim if result == :incomplete {
    @is_spoiled
      or 100 * @observed.minutes < 80 * observe_minutes
      or @baseline.canary.requests == 0
      or @baseline.control.requests == 0
      or @observed.control.requests == 0
  }

  // If both were seen and the canary kept up, it's their changes that decide.
  claim if result != :silent
      and not @is_spoiled
      and 100 * @observed.minutes >= 80 * observe_minutes
      and @baseline.canary.requests > 0
      and @baseline.control.requests > 0
      and @observed.control.requests > 0
      and not kept_under_a_quarter(@baseline, @observed) {
    result == compare_changes(@baseline, @observed)
  }

  // A canary can't look good by serving nothing, or by losing traffic that its partner kept.
  claim if @observed.canary.requests == 0 or kept_under_a_quarter(@baseline, @observed) {
    result is not :better | :tied
  }

  if @is_silent(observe_minutes) { return :silent }
  if @has_canary_moved and not @has_control_moved { return :silent }
  if @is_spoiled or not covers_enough(@observed.minutes, observe_minutes) { return :incomplete }
  if @baseline.canary.requests == 0 or @baseline.control.requests == 0 { return :incomplete }
  if @observed.control.requests == 0 { return :incomplete }
  if @has_canary_lost_traffic() { return :worse }
  compare_changes(@baseline, @observed)
}

const failing_points = 50

// Whether the canary's error rate is far above its baseline's, whatever its control did.
pub fn Evidence.is_canary_failing(self) -> Bool {
  // The rise and the 50 points are both multiplied by both counts of requests.
  claim result
    == (@baseline.canary.requests > 0
      and @canary_totals.requests > 0
      and 100 * rise(@baseline.canary, @canary_totals)
        >= 50 * @baseline.canary.requests * @canary_totals.requests)

  if @baseline.canary.requests == 0 or @canary_totals.requests == 0 { return false }
  RateChange.of(@baseline.canary, @canary_totals).exceeds(RateChange.zero(), failing_points)
}

// There's no such rule for the control, since a canary that fails fast can draw its requests.
fn Evidence.has_canary_lost_traffic(self) -> Bool {
  has_lost_traffic(@baseline.canary, @observed.canary, @baseline.control, @observed.control)
}

// Whether a machine's kept traffic is under a quarter of its partner's.
fn has_lost_traffic(
  before: Totals,
  after: Totals,
  partner_before: Totals,
  partner_after: Totals,
) -> Bool {
  own = product(after.requests, partner_before.requests)
  partner = product(partner_after.requests, before.requests)
  own.mul_int(4).compare(partner) < 0
}

// Whether the canary's kept traffic, which is its requests after over its requests before, is under
// 25% of the control's. Both sides are multiplied by both counts of requests before.
spec fn kept_under_a_quarter(before: Comparison, after: Comparison) -> Bool {
  100 * after.canary.requests * before.control.requests
    < 25 * after.control.requests * before.canary.requests
}

// Says whether the canary's error rate rose by more than the control's did.
fn compare_changes(before: Comparison, after: Comparison) -> Outcome {
  claim result
    == match sign(
      rise(before.canary, after.canary) * before.control.requests * after.control.requests
        - rise(before.control, after.control) * before.canary.requests * after.canary.requests
    ) {
      1 => :worse
      0 => :tied
      else => :better
    }

  order =
    RateChange.of(before.canary, after.canary).compare(RateChange.of(before.control, after.control))
  if order > 0 { :worse } else if order < 0 { :better } else { :tied }
}

// The rise in an error rate, multiplied by both counts of requests.
spec fn rise(before: Totals, after: Totals) -> Int {
  after.errors * before.requests - before.errors * after.requests
}

spec fn sign(n: Int) -> Int {
  if n > 0 { 1 } else if n == 0 { 0 } else { -1 }
}

// ## The harm that a comparison must never do

// The sign test is only fair if neither side is favored.
pub proof fn swapping_the_machines_reverses_the_result(before: Comparison, after: Comparison) {
  claim (compare_changes(before, after) == :worse)
    == (compare_changes(
      Comparison { ..before, canary: before.control, control: before.canary },
      Comparison { ..after, canary: after.control, control: after.canary },
    ) == :better)
}

// However much busier they get, and however many more errors they have.
pub proof fn machines_that_suffer_alike_are_tied(before: Comparison, after: Comparison) {
  require before.canary == before.control, after.canary == after.control
  claim compare_changes(before, after) == :tied
}

// ## The harm that an outcome must never do

// A canary that fails fast can draw its partner's requests, so traffic alone mustn't favor a build.
pub proof fn only_errors_make_a_pair_better(seen: Evidence, observe_minutes: Size) {
  require rise(seen.baseline.canary, seen.observed.canary) >= 0
  require rise(seen.baseline.control, seen.observed.control) <= 0
  claim seen.outcome(observe_minutes) != :better
}

// However much of their traffic both machines lose.
pub proof fn a_quiet_afternoon_is_not_blamed_on_the_build(seen: Evidence, observe_minutes: Size) {
  require seen.baseline.canary == seen.baseline.control
  require seen.observed.canary == seen.observed.control
  claim seen.outcome(observe_minutes) != :worse
}

// An incomplete pair is left out of the sign test, so a canary's missing minutes mustn't be what
// makes it one. `gapped` is `whole` without some of those minutes, whichever its partner reported.
pub proof fn a_canary_cannot_leave_the_test_by_missing_minutes(
  whole: Evidence,
  gapped: Evidence,
  observe_minutes: Size,
) {
  require gapped.baseline == whole.baseline, gapped.is_spoiled == whole.is_spoiled
  require gapped.has_canary_moved == whole.has_canary_moved
  require gapped.has_control_moved == whole.has_control_moved
  require whole.canary_minutes <= observe_minutes
  require whole.has_canary_finished or not gapped.has_canary_finished
  require 0
    <= whole.observed.minutes - gapped.observed.minutes
    <= whole.canary_minutes - gapped.canary_minutes

  // What the partner served in the missing minutes isn't kept, so it may look idle without them.
  require gapped.observed.control.requests > 0

  claim if whole.outcome(observe_minutes) != :incomplete {
    gapped.outcome(observe_minutes) != :incomplete
  }
}

// Nor may its moving, which can only ever count against the build.
pub proof fn a_canary_cannot_leave_the_test_by_moving(stayed: Evidence, observe_minutes: Size) {
  spec moved = Evidence { ..stayed, has_canary_moved: true }
  claim moved.outcome(observe_minutes) == :silent
    or moved.outcome(observe_minutes) == stayed.outcome(observe_minutes)
}
