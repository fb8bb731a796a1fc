// Each machine's measurements for the last hour. All machines measure the same whole minutes of
// UTC, so that any two can be compared.
import json { Json }
import server/store
import ./machine { Label }

// This is how late a measurement may arrive, and how far back a baseline may reach.
pub const kept_minutes = 60

pub type PerMinute = Int where 0 <= it <= 1_000_000_000

// What a machine did in the minute that starts at `minute`. `errors` counts the failed requests.
pub data Measurement is Json {
  minute: Moment,
  build: Label,
  requests: PerMinute,
  errors: PerMinute,
} where errors <= requests, "can't have more errors than requests"

// A measurement as its agent sent it, which may have more errors than requests.
pub data Reading is Json { minute: Moment, build: Label, requests: PerMinute, errors: PerMinute }

pub fn Reading.measurement(self) -> Measurement? {
  if @errors > @requests { return none }
  Measurement { minute: @minute, build: @build, requests: @requests, errors: @errors }
}

pub spec fn Measurement.as_sent(self) -> Reading {
  Reading { minute: @minute, build: @build, requests: @requests, errors: @errors }
}

pub type Rejection is Json =
  | more_errors_than_requests
  | not_a_whole_minute
  | not_over_yet
  | too_old
  | differs_from_earlier

pub type Receipt = added | repeated | rejected(Rejection)

pub type History { rows: store.Table<(Text, Moment), Measurement> = store.Table() }
pub History is store.Tables

pub fn History.new() -> History { History {} }

pub fn History.get(self, machine: Str, minute: Moment) -> Measurement? {
  @rows.get((machine, minute))
}

// Returns the measurements from the minute `from` up to, but not including, the minute `until`.
pub fn History.between(self, machine: Str, from: Moment, until: Moment) -> List<Measurement> {
  claim every minute: Moment {
    if from <= minute < until and @row(machine, minute) is some(it) { result.has(it) }
  }

  claim every it in result {
    any minute: Moment { from <= minute < until and @row(machine, minute) == it }
  }

  found = @rows.all().from((machine, from)).before((machine, until)).values()
  prove every it in found {
    any key: (Text, Moment) {
      key.0 == machine and from <= key.1 < until and @rows.row(key) == it
    }
  }

  found
}

pub spec fn History.row(self, machine: Str, minute: Moment) -> Measurement? {
  @rows.row((machine, minute))
}

// Whether the minute is kept, or is so far behind one that's kept that it may have been erased.
pub spec fn History.has_had(self, machine: Str, minute: Moment) -> Bool {
  @row(machine, minute) is not none
    or any later: Moment { @row(machine, later) is not none and minute < later - 1h }
}

pub spec fn History.remembers(self, earlier: History, machine: Str) -> Bool {
  every minute: Moment {
    if earlier.has_had(machine, minute) { @has_had(machine, minute) }
  }
}

// Whether this still has each of the machine's minutes that `earlier` had, starting at `from`.
pub spec fn History.keeps(self, earlier: History, machine: Str, from: Moment?) -> Bool {
  every minute: Moment {
    if from is some(first) and first <= minute and earlier.row(machine, minute) is some(it) {
      @row(machine, minute) == it
    }
  }
}

// Whether this is a whole minute that has ended, and isn't over an hour old.
pub spec fn is_in_last_hour(minute: Moment, now: Moment) -> Bool {
  minute.round_down(1m) == minute and now.round_down(1m) - 1h <= minute and minute + 1m <= now
}

fn History.newest_minute(self, machine: Str) -> Moment? {
  claim every minute: Moment {
    if @row(machine, minute) is not none { result is some(newest) and minute <= newest }
  }

  claim if result is some(newest) { @row(machine, newest) is not none }

  @rows.all().under(machine).reversed().limit(1).keys().first()?.1
}

// A machine's minute is only ever `added` once, so a caller can keep totals of those that are.
// Its minutes from `needed_from` on aren't erased, however old they are.
pub fn History.add(
  edit self,
  machine: Str,
  measurement: Measurement,
  now: Moment,
  needed_from: Moment? = none,
) -> Receipt {
  // A machine can't report ahead, which would hide its going silent.
  claim if result is :added { measurement.minute + 1m <= now }

  // It can't pad its count with parts of a minute either.
  claim if result is :added { is_in_last_hour(measurement.minute, now) }

  // Nor can it rewrite the past.
  claim (result is :added)
    == ((old @rows).row((machine, measurement.minute)) is none and result is not :rejected(_))
  claim if result is not :added { identical(self, old self) }

  // That holds of minutes that have been erased too, however the clock jumps.
  claim if result is :added { not (old self).has_had(machine, measurement.minute) }
  claim every name: Text { @remembers(old self, name) }

  // It saves what was sent, and erases only that machine's minutes from over an hour before it.
  claim if result is :added {
    every name: Text {
      every at: Moment {
        if name == machine and at == measurement.minute {
          @row(name, at) == measurement
        } else {
          @row(name, at) == (old self).row(name, at)
            or (@row(name, at) is none and name == machine and at < measurement.minute - 1h)
        }
      }
    }
  }

  claim @keeps(old self, machine, needed_from)

  // Each whole minute of the last hour is taken, the first time that it's sent.
  claim if is_in_last_hour(measurement.minute, now)
      and not (old self).has_had(machine, measurement.minute) {
    result is :added
  }

  minute = measurement.minute
  if minute.round_down(1m) != minute { return :rejected(:not_a_whole_minute) }
  if now < minute + 1m { return :rejected(:not_over_yet) }

  // If the clock has been set back, a minute that was erased still mustn't be added again.
  latest = max(now.round_down(1m), @newest_minute(machine) else now.round_down(1m))
  if minute < latest - 1m * kept_minutes { return :rejected(:too_old) }

  if @get(machine, minute) is some(earlier) {
    return if earlier == measurement { :repeated } else { :rejected(:differs_from_earlier) }
  }

  @rows.insert((machine, minute), measurement)
  kept_from = min(minute - 1m * kept_minutes, needed_from else minute)
  _ = @rows.remove_range(:between(machine, (machine, kept_from)))
  :added
}

pub fn History.forget(edit self, machine: Str) {
  claim every name: Text {
    every minute: Moment {
      @row(name, minute) == if name == machine { none } else { (old self).row(name, minute) }
    }
  }

  _ = @rows.remove_range(:under(machine))
}
