// Joins and verdicts are judged on exact values. This proves what they mean for the rounded values
// that a user sees.

import ../src/choice { Choice, choose, is_linear, scale }
import ../src/comparison { Comparison, baseline_of }
import ../src/overlap { agree }
import ../src/scans { LinearLimit, Micrometres, Scans, Tolerance, Wavelength, is_common }
import ../src/verdict { is_next_longer, is_ruled_out_by, judge }

// In the numbers that a user sees, pathlengths that agree in a plain run are never further apart
// than the tolerance, apart from one millionth for rounding. This ties `agree` to the values in the
// spectrum.
pub proof fn a_join_adds_no_large_step(
  scans: Scans,
  a: Micrometres,
  b: Micrometres,
  limit: LinearLimit,
  tolerance: Tolerance,
  at: Wavelength,
) {
  require agree(scans, a, b, limit, Comparison { tolerance })
  require is_linear(scans[a], at, limit), is_linear(scans[b], at, limit)

  claim (scale(scans[a][at], a).units - scale(scans[b][at], b).units).abs() <= tolerance.units + 1

  x = scale(scans[a][at], a).units
  y = scale(scans[b][at], b).units
  rounding_adds_at_most_one(
    x,
    scans[a][at].units * 10_000,
    a,
    y,
    scans[b][at].units * 10_000,
    b,
    tolerance.units,
  )
}

// In the numbers that a user sees, a confirmed value is never further from its witness's than the
// allowance, apart from two millionths for rounding. Everything is times both pathlengths.
pub proof fn a_confirmed_value_is_near_its_witness(
  scans: Scans,
  at: Wavelength,
  choice: Choice,
  limit: LinearLimit,
  comparison: Comparison,
) {
  require is_common(scans, at), choose(scans, at, limit) == choice

  claim if judge(scans, at, choice, limit, comparison) is :confirmed(witness, other) {
    value = comparison.correct(choice.reading, choice.pathlength)
    share = comparison.share.units * max(value.units.abs(), other.units.abs())
    beyond_noise =
      ((value.units - other.units).abs() - comparison.tolerance.units - 2) * 10_000 - share
    beyond_noise * choice.pathlength * witness
      <= comparison.noise.units * 10_000 * 10_000 * (choice.pathlength + witness)
  }

  :confirmed(witness, other) = judge(scans, at, choice, limit, comparison) else return
  (a, b) = (choice.pathlength, witness)
  rounding_adds_at_most_two(
    comparison.correct(choice.reading, a).units,
    (choice.reading.units - baseline_of(comparison, a).units) * 10_000,
    a,
    other.units,
    (scans[b][at].units - baseline_of(comparison, b).units) * 10_000,
    b,
    comparison.share.units,
    comparison.tolerance.units * a * b + comparison.noise.units * 10_000 * (a + b),
  )
}

// In the numbers that a user sees, a value that isn't contradicted is never further under its floor
// than the allowance, apart from two millionths for rounding. `floor` is in millionths, and is what
// the next longer pathlength would give, to the nearest one, if it read exactly the limit.
pub proof fn a_value_far_under_its_floor_is_contradicted(
  scans: Scans,
  at: Wavelength,
  choice: Choice,
  limit: LinearLimit,
  comparison: Comparison,
  longer: Micrometres,
  floor: Int,
) {
  spec at_limit = (limit.units - baseline_of(comparison, longer).units) * 10_000

  require is_common(scans, at), choose(scans, at, limit) == choice
  require is_next_longer(longer, scans, choice.pathlength)
  require 2 * (floor * longer - at_limit).abs() <= longer

  claim if judge(scans, at, choice, limit, comparison) is not :contradicted(..) {
    value = comparison.correct(choice.reading, choice.pathlength).units
    share = comparison.share.units * max(value.abs(), floor.abs())
    beyond_noise = (floor - value - comparison.tolerance.units - 2) * 10_000 - share
    beyond_noise * choice.pathlength * longer
      <= comparison.noise.units * 10_000 * 10_000 * (choice.pathlength + longer)
  }

  if judge(scans, at, choice, limit, comparison) is :contradicted(..) { return }
  prove scans[longer][at] >= limit
  prove not is_ruled_out_by(longer, scans, at, choice, limit, comparison)

  (a, b) = (choice.pathlength, longer)
  value = comparison.correct(choice.reading, a).units
  measured = (choice.reading.units - baseline_of(comparison, a).units) * 10_000
  if at_limit * a <= measured * b {
    rounding_nearly_keeps_order(floor, at_limit, b, value, measured, a)
  } else {
    rounding_adds_at_most_two(
      value,
      measured,
      a,
      floor,
      at_limit,
      b,
      comparison.share.units,
      comparison.tolerance.units * a * b + comparison.noise.units * 10_000 * (a + b),
    )
  }
}

// --- Lemmas on rounding any two quotients

// If x is p / a rounded and y is q / b rounded, they're at most 1 further apart than those
// quotients.
proof fn rounding_adds_at_most_one(x: Int, p: Int, a: Int, y: Int, q: Int, b: Int, gap: Int) {
  require a > 0, b > 0
  require 2 * (x * a - p).abs() <= a, 2 * (y * b - q).abs() <= b
  require (p * b - q * a).abs() <= gap * a * b

  claim (x - y).abs() <= gap + 1
}

// If x is p / a rounded and y is q / b rounded, they're at most 2 further over their allowance than
// those quotients are. `rest` is the allowance without the share, times a × b.
proof fn rounding_adds_at_most_two(
  x: Int,
  p: Int,
  a: Int,
  y: Int,
  q: Int,
  b: Int,
  share: Int,
  rest: Int,
) {
  require a > 0, b > 0, 0 <= share <= 10_000
  require 2 * (x * a - p).abs() <= a, 2 * (y * b - q).abs() <= b
  require ((p * b - q * a).abs() - rest) * 10_000 <= share * max((p * b).abs(), (q * a).abs())

  claim (((x - y).abs() - 2) * 10_000 - share * max(x.abs(), y.abs())) * a * b <= rest * 10_000

  larger = max(x.abs(), y.abs())
  prove (x - y).abs() * a * b <= (p * b - q * a).abs() + a * b
  prove max((p * b).abs(), (q * a).abs()) <= (larger + 1) * a * b
}

// If x is p / a rounded and y is q / b rounded, and p / a isn't the greater, x is at most y + 1.
proof fn rounding_nearly_keeps_order(x: Int, p: Int, a: Int, y: Int, q: Int, b: Int) {
  require a > 0, b > 0, p * b <= q * a
  require 2 * (x * a - p).abs() <= a, 2 * (y * b - q).abs() <= b

  claim x <= y + 1
}
