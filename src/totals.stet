// Counts of requests and errors, for one minute or added up over several.
import ./history { Measurement }

pub data Totals { requests: Size = 0, errors: Size = 0 }

pub fn Totals.of(measurement: Measurement) -> Totals {
  Totals { requests: measurement.requests, errors: measurement.errors }
}

pub fn Totals.add(edit self, more: Totals) {
  @requests += more.requests
  @errors += more.errors
}

pub fn Totals.is_at_least(self, other: Totals) -> Bool {
  @requests >= other.requests and @errors >= other.errors
}

// Both machines' totals over the minutes that both reported.
pub data Comparison { minutes: Size = 0, canary: Totals = Totals {}, control: Totals = Totals {} }

// Adds one minute, of which these are the two machines' counts.
pub fn Comparison.add(edit self, canary: Totals, control: Totals) {
  @minutes += 1
  @canary.add(canary)
  @control.add(control)
}
