// The project's limits, and the resistance that suits a cable of this length.
import json { Json }

pub type Hundredths = Decimal(2)
pub type Ohms = Hundredths where 0 <= it <= 1_000_000_000
pub type Megohms = Hundredths where 0 <= it <= 1_000_000_000

pub type Meters = Int where 1 <= it <= 100_000, "must be from 1 to 100,000"
pub type OhmsPerKm = Hundredths where 0.01 <= it <= 1000, "must be from 0.01 to 1,000"
pub type Percent = Int where 0 <= it <= 100, "must be from 0 to 100"
pub type Allowance = Hundredths where 0.01 <= it <= 100, "must be from 0.01 to 100"
pub type LeastMegohms = Hundredths where 0.01 <= it <= 1_000_000, "must be from 0.01 to 1,000,000"
pub type Volts = Int where 1 <= it <= 10_000, "must be from 1 to 10,000"

// A wire's resistance may be out by `tolerance`, and by `allowance` more for the leads and the
// meter. Without that, a short cable could have no reading that passes.
pub data Limits {
  length: Meters,
  ohms_per_km: OhmsPerKm,
  tolerance: Percent,
  allowance: Allowance,
  least_insulation: LeastMegohms,
  test_volts: Volts,
}

pub Limits is Json

// The lowest and the highest readings that pass.
pub data Band { low: Ohms, high: Ohms }

// Sums are done in these parts of a hundredth of an ohm, so that nothing is rounded on the way.
const parts = 100_000

// The resistance of one wire from end to end, to the nearest hundredth of an ohm.
pub fn Limits.expected(self) -> Ohms {
  Hundredths.units((@length * @ohms_per_km.units + 500) / 1000)
}

pub fn Limits.band(self) -> Band {
  claim result.low <= @expected() <= result.high

  exact = @length * @ohms_per_km.units * 100
  margin = @length * @ohms_per_km.units * @tolerance + @allowance.units * parts
  Band {
    low: Hundredths.units(max(0, exact - margin).ceil_div(parts)),
    high: Hundredths.units((exact + margin) / parts),
  }
}

// The band that's shown has just the readings that are within the limits. Both sides of the
// comparison are multiplied by 1,000 meters and by 100 percent.
pub proof fn band_is_exact(limits: Limits, ohms: Ohms) {
  spec nominal = limits.length * limits.ohms_per_km.units
  spec error = (ohms.units * 1000 - nominal) * 100
  spec allowed = nominal * limits.tolerance + limits.allowance.units * 1000 * 100

  claim (limits.band().low <= ohms <= limits.band().high) == (-allowed <= error <= allowed)
}

// Returns how many meters of this conductor would give a reading.
pub fn Limits.length_for(self, ohms: Ohms) -> Int {
  (ohms.units * 1000 + @ohms_per_km.units / 2) / @ohms_per_km.units
}
