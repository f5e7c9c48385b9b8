// Proves the rules of a checked run that compare two runs, or tie a verdict to what a user sees.

import ./src/baseline { BaselineRange, baseline_wavelengths, find_baselines, is_mean }
import ./src/checked { CheckedPoint, check }
import ./src/choice { Choice, choose, is_linear }
import ./src/comparison { Baselines, Comparison, baseline_of, exact_excess }
import ./src/overlap { agree, find_mismatch }
import ./src/scans {
  Absorbance, LinearLimit, Micrometres, Reading, Scan, Scans, Tolerance, Wavelength, is_common,
}
import ./src/spectrum { Point, normalize }
import ./src/verdict { judge }

// A checked run has a plain run's wavelengths, pathlengths and uncorrected values, wherever each of
// them is cut.
pub proof fn checking_changes_no_value(
  scans: Scans,
  limit: LinearLimit,
  comparison: Comparison,
  tolerance: Tolerance,
) {
  require not scans.is_empty()

  spec checked = check(scans, limit, comparison).segments

  claim checked.flat_map(segment => segment).map(point => plain(point))
    == normalize(scans, limit, Comparison { tolerance }).segments.flat_map(segment => segment)

  segments_match(checked, normalize(scans, limit, comparison).segments)
}

spec fn plain(point: CheckedPoint) -> Point {
  Point { wavelength: point.wavelength, choice: point.value?.choice }
}

proof fn segments_match(checked: [List<CheckedPoint>], segments: [List<Point>]) {
  require checked.size == segments.size
  require every i, segment in checked {
    segment.size == segments[i].size
      and every j, point in segment { plain(point) == segments[i][j] }
  }

  claim checked.flat_map(segment => segment).map(point => plain(point))
    == segments.flat_map(segment => segment)

  if not checked.is_empty() {
    last = checked.size - 1
    segments_match(checked[..last], segments[..last])
    prove checked[last].map(point => plain(point)) == segments[last]
  }
}

// In the numbers that a user sees, a confirmed value is never further from its witness's than the
// allowance, apart from two millionths for rounding. Everything is times both pathlengths.
pub proof fn a_confirmed_value_is_near_its_witness(
  scans: Scans,
  at: Wavelength,
  choice: Choice,
  limit: LinearLimit,
  comparison: Comparison,
) {
  require is_common(scans, at)

  claim if judge(scans, at, choice, limit, comparison) is :confirmed(witness, other) {
    value = comparison.correct(choice.reading, choice.pathlength)
    share = comparison.share.units * max(value.units.abs(), other.units.abs())
    beyond_noise =
      ((value.units - other.units).abs() - comparison.tolerance.units - 2) * 10_000 - share
    beyond_noise * choice.pathlength * witness
      <= comparison.noise.units * 10_000 * 10_000 * (choice.pathlength + witness)
  }

  :confirmed(witness, other) = judge(scans, at, choice, limit, comparison) else return
  (a, b) = (choice.pathlength, witness)
  rounding_adds_at_most_two(
    comparison.correct(choice.reading, a).units,
    (choice.reading.units - baseline_of(comparison, a).units) * 10_000,
    a,
    other.units,
    (scans[b][at].units - baseline_of(comparison, b).units) * 10_000,
    b,
    comparison.share.units,
    comparison.tolerance.units * a * b + comparison.noise.units * 10_000 * (a + b),
  )
}

// If x is p / a rounded and y is q / b rounded, they're at most 2 further over their allowance than
// those quotients are. `rest` is the allowance without the share, times a × b.
proof fn rounding_adds_at_most_two(
  x: Int,
  p: Int,
  a: Int,
  y: Int,
  q: Int,
  b: Int,
  share: Int,
  rest: Int,
) {
  require a > 0, b > 0, 0 <= share <= 10_000
  require 2 * (x * a - p).abs() <= a, 2 * (y * b - q).abs() <= b
  require ((p * b - q * a).abs() - rest) * 10_000 <= share * max((p * b).abs(), (q * a).abs())

  claim (((x - y).abs() - 2) * 10_000 - share * max(x.abs(), y.abs())) * a * b <= rest * 10_000

  larger = max(x.abs(), y.abs())
  prove 2 * (x * a * b - p * b).abs() <= a * b
  prove 2 * (y * a * b - q * a).abs() <= a * b
  prove (x - y).abs() * a * b <= (p * b - q * a).abs() + a * b
  prove (x * a * b).abs() <= larger * a * b and (y * a * b).abs() <= larger * a * b
  prove max((p * b).abs(), (q * a).abs()) <= (larger + 1) * a * b
  prove share * max((p * b).abs(), (q * a).abs()) <= share * (larger + 1) * a * b
  prove share * a * b <= 10_000 * a * b
}
