// Which minutes a trial compares, and when its checks and its verdicts are due.
part of trial

import json { Json }
import ./history { kept_minutes }

// The whole minutes from `from` up to, but not including, `until`.
pub data Window is Json { from: Moment, until: Moment }

pub fn Window.has(self, minute: Moment) -> Bool { @from <= minute < @until }

// A Moment's arithmetic stops at the ends of its range, 18,000 years away. This allows 9,000.
spec fn is_ordinary(time: Moment) -> Bool { -(1 << 58) <= time.micros() <= 1 << 58 }

// The baseline ends before the canaries are drawn, so the new build can't affect it.
pub fn Trial.baseline(self) -> Window {
  claim result.until <= @started_at
  claim if is_ordinary(@started_at) {
    @started_at - result.until < 1m and result.until - result.from == 1m * @plan.baseline_minutes
  }

  until = @started_at.round_down(1m)
  Window { from: until - 1m * @plan.baseline_minutes, until }
}

pub fn Trial.observation(self) -> Window {
  // The canaries get all of their time to upgrade, and then the planned whole minutes are observed.
  claim if is_ordinary(@started_at) {
    1m * @plan.upgrade_minutes <= result.from - @started_at < 1m * (@plan.upgrade_minutes + 1)
      and result.from.round_down(1m) == result.from
      and result.until - result.from == 1m * @plan.observe_minutes
  }

  from = @started_at.round_up(1m) + 1m * @plan.upgrade_minutes
  Window { from, until: from + 1m * @plan.observe_minutes }
}

// How long agents have to send the last observed minute.
pub const grace = 5m

pub fn Trial.verdict_due(self) -> Moment { @observation().until + grace }

// A check covers three minutes, and agents get two more to send the last of them.
const checked_minutes = 3
const check_delay = 2m

fn check_starting_with(first_minute: Moment) -> Moment {
  first_minute + 1m * checked_minutes + check_delay
}

pub fn first_minute_checked_at(due: Moment) -> Moment { due - check_delay - 1m * checked_minutes }

fn Trial.first_check(self) -> Moment { check_starting_with(@observation().from) }

fn Trial.last_check(self) -> Moment { @observation().until + check_delay }

// Returns when the next check is due, or none if there are no more.
pub fn Trial.next_check(self) -> Moment? {
  if not @plan.watch or @status != :running { return none }
  next = @checked_at.map(it => it + 1m) else @first_check()
  if next <= @last_check() { next } else { none }
}

// Returns the check to make now, by when it was due. Those that were put off come in order.
pub fn Trial.check_due(self, now: Moment) -> Moment? {
  claim if not @plan.watch or @status != :running { result is none }

  // A check is due each minute, from five after the observation begins through two after it ends.
  claim if @plan.watch and @status == :running and is_ordinary(@started_at) and is_ordinary(now) {
    window = @observation()
    next = @checked_at.map(it => it + 1m) else (window.from + 5m)
    (result is not none) == (next <= now and next <= window.until + 2m)
      and if result is some(at) {
        // It only passes over those whose first minute is over an hour old, and never the last.
        next <= at <= min(now, window.until + 2m)
          and (at == next or at - 5m <= now.round_down(1m) - 1h)
          and (at == window.until + 2m or at - 5m >= now.round_down(1m) - 1h)
      }
  }

  next = try @next_check()
  if now < next { return none }

  // An older minute can no longer be sent, and may have been erased. So a check that needs one is
  // skipped, unless it's the last.
  oldest_minute = now.round_down(1m) - 1m * kept_minutes
  min(max(next, check_starting_with(oldest_minute)), @last_check())
}

// Returns the first minute of the last check, until that's been made. An outage may put it off for
// longer than minutes are usually kept.
pub fn Trial.needs_minutes_from(self) -> Moment? {
  if @next_check() is none { return none }
  first_minute_checked_at(@last_check())
}
