// Compares two pathlengths at one wavelength. Each reading has its scan's baseline taken off, and
// is scaled to 10 mm. The two agree if they then differ by no more than the allowance.

import ./choice { is_scaled, scale }
import ./scans {
  Absorbance, Micrometres, NetReading, Noise, Reading, Share, Tolerance, standard_pathlength,
}

// Each scan's baseline. It's empty if there's no baseline range.
pub type Baselines = Map<Micrometres, Reading>

// How a run compares pathlengths. A plain run has only a tolerance.
pub data Comparison {
  tolerance: Tolerance,
  share: Share = 0,
  noise: Noise = 0,
  baselines: Baselines = Map(),
}

// Returns a reading's corrected value, to the nearest millionth.
pub fn Comparison.correct(self, reading: Reading, pathlength: Micrometres) -> Absorbance {
  claim is_corrected(result, self, reading, pathlength)

  scale(@net(reading, pathlength), pathlength)
}

// Returns how far the difference between two corrected values is over their allowance, so they
// agree unless it's positive. It's in millionths, times both pathlengths. Nothing is divided, so
// rounding can't carry a difference across the allowance.
pub fn Comparison.excess(
  self,
  a_reading: Reading,
  a: Micrometres,
  b_reading: Reading,
  b: Micrometres,
) -> i128 {
  claim result == exact_excess(self, a_reading, a, b_reading, b)

  // These are the corrected values, but for the factor of 10 mm. A share is in ten-thousandths,
  // which cancels that factor.
  first = i128(@net(a_reading, a).units) * i128(b)
  second = i128(@net(b_reading, b).units) * i128(a)
  (first - second).abs() * standard_pathlength
    - i128(@tolerance.units) * i128(a) * i128(b)
    - i128(@share.units) * max(first.abs(), second.abs())
    - i128(@noise.units) * standard_pathlength * (i128(a) + i128(b))
}

// Whether the first corrected value is under the second by more than their allowance.
pub fn Comparison.is_too_far_under(
  self,
  a_reading: Reading,
  a: Micrometres,
  b_reading: Reading,
  b: Micrometres,
) -> Bool {
  i128(@net(a_reading, a).units) * i128(b) < i128(@net(b_reading, b).units) * i128(a)
    and @excess(a_reading, a, b_reading, b) > 0
}

// Whether a reading, less its baseline, is no more than the noise.
pub fn Comparison.is_within_noise(self, reading: Reading, pathlength: Micrometres) -> Bool {
  @net(reading, pathlength) <= @noise
}

fn Comparison.net(self, reading: Reading, pathlength: Micrometres) -> NetReading {
  baseline = @baselines.get(pathlength) else return reading
  reading - baseline
}

// Whether `value` is (reading − baseline) × 10 mm / pathlength, to the nearest millionth.
pub spec fn is_corrected(
  value: Absorbance,
  comparison: Comparison,
  reading: Reading,
  pathlength: Micrometres,
) -> Bool {
  is_scaled(value, reading - baseline_of(comparison, pathlength), pathlength)
}

// The difference between two corrected values, less their allowance, in millionths, times a × b.
pub spec fn exact_excess(
  comparison: Comparison,
  a_reading: Reading,
  a: Micrometres,
  b_reading: Reading,
  b: Micrometres,
) -> Int {
  a_value = (a_reading.units - baseline_of(comparison, a).units) * 10_000 * b
  b_value = (b_reading.units - baseline_of(comparison, b).units) * 10_000 * a
  allowance = comparison.tolerance.units * a * b
    + comparison.share.units * (max(a_value.abs(), b_value.abs()) / 100 / 100)
    + comparison.noise.units * 10_000 * b
    + comparison.noise.units * 10_000 * a

  (a_value - b_value).abs() - allowance
}

// In a plain run nothing is corrected, and the allowance is just the tolerance.
pub proof fn a_plain_run_allows_just_the_tolerance(
  tolerance: Tolerance,
  a_reading: Reading,
  a: Micrometres,
  b_reading: Reading,
  b: Micrometres,
) {
  claim is_scaled(Comparison { tolerance }.correct(a_reading, a), a_reading, a)
  claim exact_excess(Comparison { tolerance }, a_reading, a, b_reading, b)
    == (a_reading.units * 10_000 * b - b_reading.units * 10_000 * a).abs() - tolerance.units * a * b
}

pub spec fn baseline_of(comparison: Comparison, pathlength: Micrometres) -> Reading {
  comparison.baselines.get(pathlength) else 0
}
