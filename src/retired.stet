// What a pair keeps of a machine that was retired while their trial ran. The machine's history goes
// with its name, but a check, or a late report from its partner, may still need those minutes.
import ./history { Measurement, PerMinute }
import ./machine { Label }

// The build is left out, since a pair is saved with each report, and kept in memory for good.
pub data Counts { minute: Moment, requests: PerMinute, errors: PerMinute } where errors <= requests

pub data Retired { minutes: List<Counts> }

// Keeps the measurements from `build`. No others are ever compared.
pub fn Retired.of(measurements: [Measurement], build: Label) -> Retired {
  claim every it in measurements {
    if it.build == build { result.get(it.minute, build) is not none }
  }

  claim every minute: Moment {
    if result.get(minute, build) is some(it) { it.minute == minute and measurements.has(it) }
  }

  Retired {
    minutes: measurements
      .filter(it => it.build == build)
      .map(it => Counts { minute: it.minute, requests: it.requests, errors: it.errors }),
  }
}

// `build` is the one that it was made with.
pub fn Retired.get(self, minute: Moment, build: Label) -> Measurement? {
  found = try @minutes.first_where(it => it.minute == minute)
  Measurement { minute, build, requests: found.requests, errors: found.errors }
}
