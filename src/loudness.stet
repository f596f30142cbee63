// Loudness readings, and the limits that a delivery spec sets on them.
import json { Json }
import sql { Row }

// Both are exact counts of hundredths. Their bounds are those of the database's columns.
pub type Hundredths = Decimal(2)
pub type Level = Hundredths where -999.99 <= it <= 999.99  // LUFS or dBTP
pub type Margin = Hundredths where 0 <= it <= 999.99       // LU or dB, to either side

pub data Limits is Json, Row { target: Level, tolerance: Margin, peak_ceiling: Level }

// The true loudness and peak may be as far from the measured ones as their uncertainties say.
pub data Reading is Json, Row {
  loudness: Level,
  loudness_uncertainty: Margin,
  true_peak: Level,
  peak_uncertainty: Margin,
}

// Whether a program that has this loudness and peak, in hundredths, is compliant.
pub spec fn passes(limits: Limits, loudness: Int, peak: Int) -> Bool {
  (loudness - limits.target.units).abs() <= limits.tolerance.units
    and peak <= limits.peak_ceiling.units
}

// Whether the program that gave this reading could have this loudness and peak.
pub spec fn could_be(reading: Reading, loudness: Int, peak: Int) -> Bool {
  (loudness - reading.loudness.units).abs() <= reading.loudness_uncertainty.units
    and (peak - reading.true_peak.units).abs() <= reading.peak_uncertainty.units
}

pub spec fn could_differ(reading: Reading, before: Limits, after: Limits) -> Bool {
  any loudness: Int, peak: Int {
    could_be(reading, loudness, peak)
      and passes(before, loudness, peak) != passes(after, loudness, peak)
  }
}

fn Limits.quietest(self) -> Hundredths { @target - @tolerance }
fn Limits.loudest(self) -> Hundredths { @target + @tolerance }

// A verdict goes by the measured values, whatever their uncertainty.
pub fn Limits.accepts(self, reading: Reading) -> Bool {
  claim result == passes(self, reading.loudness.units, reading.true_peak.units)

  @quietest() <= reading.loudness <= @loudest() and reading.true_peak <= @peak_ceiling
}

// Whether the program has to be measured again when the limits change.
pub fn Reading.needs_recheck(self, before: Limits, after: Limits) -> Bool {
  claim result == could_differ(self, before, after)

  // No verdict changes without a new measurement, and no machine time goes on a spec that's the
  // same as the last.
  claim result or before.accepts(self) == after.accepts(self)
  claim if before == after { not result }

  @could_pass_only(before, after) or @could_pass_only(after, before)
}

// Whether the program could be compliant under `passed`, and not under `failed`.
fn Reading.could_pass_only(self, passed: Limits, failed: Limits) -> Bool {
  claim result == any loudness: Int, peak: Int {
    could_be(self, loudness, peak)
      and passes(passed, loudness, peak)
      and not passes(failed, loudness, peak)
  }

  // The part of the widened reading that's within `passed`.
  quietest = max(@loudness - @loudness_uncertainty, passed.quietest())
  loudest = min(@loudness + @loudness_uncertainty, passed.loudest())
  lowest_peak = @true_peak - @peak_uncertainty
  highest_peak = min(@true_peak + @peak_uncertainty, passed.peak_ceiling)
  if quietest > loudest or lowest_peak > highest_peak { return false }

  // If any of that part is outside `failed`, then one of its two upper corners is.
  prove could_be(self, quietest.units, highest_peak.units)
  prove could_be(self, loudest.units, highest_peak.units)
  quietest < failed.quietest() or loudest > failed.loudest() or highest_peak > failed.peak_ceiling
}
