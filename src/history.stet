// Each machine's measurements for the last hour. All machines measure the same whole minutes of
// UTC, so that any two can be compared.
import json { Json }
import server/store
import ./machine { Label }

// This is how late a measurement may arrive, and how far back a baseline may reach.
pub const kept_minutes = 60

pub type PerMinute = Int where 0 <= it <= 1_000_000_000

// What a machine did in the minute that starts at `minute`. `errors` counts the failed requests.
pub data Measurement is Json {
  minute: Moment,
  build: Label,
  requests: PerMinute,
  errors: PerMinute,
} where errors <= requests, "can't have more errors than requests"

pub type Rejection is Json = not_a_whole_minute | not_over_yet | too_old | differs_from_earlier

pub type Receipt = added | repeated | rejected(Rejection)

pub type History { rows: store.Table<(Text, Moment), Measurement> = store.Table() }
pub History is store.Tables

pub fn History.new() -> History { History {} }

pub fn History.get(self, machine: Str, minute: Moment) -> Measurement? {
  @rows.get((machine, minute))
}

// Returns the measurements from the minute `from` up to, but not including, the minute `until`.
pub fn History.between(self, machine: Str, from: Moment, until: Moment) -> List<Measurement> {
  @rows.all().from((machine, from)).before((machine, until)).values()
}

fn History.newest_minute(self, machine: Str) -> Moment? {
  @rows.all().under(machine).reversed().limit(1).keys().first()?.1
}

// A machine's minute is only ever `added` once, so a caller can keep totals of those that are.
pub fn History.add(edit self, machine: Str, measurement: Measurement, now: Moment) -> Receipt {
  // A machine can't report ahead, which would hide its going silent.
  claim if result is :added { measurement.minute + 1m <= now }

  // Nor can it rewrite the past.
  claim (result is :added)
    == ((old @rows).row((machine, measurement.minute)) is none and result is not :rejected(_))
  claim if result is not :added { identical(self, old self) }

  minute = measurement.minute
  if minute.round_down(1m) != minute { return :rejected(:not_a_whole_minute) }
  if now < minute + 1m { return :rejected(:not_over_yet) }

  // If the clock has been set back, a minute that was erased still mustn't be added again.
  latest = max(now.round_down(1m), @newest_minute(machine) else now.round_down(1m))
  if minute < latest - 1m * kept_minutes { return :rejected(:too_old) }

  if @get(machine, minute) is some(earlier) {
    return if earlier == measurement { :repeated } else { :rejected(:differs_from_earlier) }
  }

  @rows.insert((machine, minute), measurement)
  _ = @rows.remove_range(:between(machine, (machine, minute - 1m * kept_minutes)))
  :added
}

pub fn History.forget(edit self, machine: Str) { _ = @rows.remove_range(:under(machine)) }
