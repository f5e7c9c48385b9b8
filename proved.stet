// Proves the rules that compare two runs, or tie a verdict to what a user sees.

import ./src/baseline { BaselineRange, baseline_wavelengths, find_baselines, is_mean }
import ./src/checked { CheckedPoint, check }
import ./src/choice { Choice, choose, is_linear }
import ./src/comparison { Baselines, Comparison, baseline_of, exact_excess }
import ./src/overlap { agree, find_mismatch }
import ./src/ratio { Pair }
import ./src/ratio_run { checked_ratios, plain_ratios }
import ./src/scans {
  Absorbance, LinearLimit, Micrometres, Reading, Scan, Scans, Tolerance, Wavelength, is_common,
}
import ./src/spectrum { Point, normalize }
import ./src/verdict { Verdict, is_next_longer, is_ruled_out_by, is_witness, judge }

// A checked run has a plain run's wavelengths, pathlengths and uncorrected values, wherever each of
// them is cut.
pub proof fn checking_changes_no_value(
  scans: Scans,
  limit: LinearLimit,
  comparison: Comparison,
  tolerance: Tolerance,
) {
  require not scans.is_empty()

  spec checked = check(scans, limit, comparison).segments

  claim checked.flat_map(segment => segment).map(point => plain(point))
    == normalize(scans, limit, Comparison { tolerance }).segments.flat_map(segment => segment)

  segments_match(checked, normalize(scans, limit, comparison).segments)
}

spec fn plain(point: CheckedPoint) -> Point {
  Point { wavelength: point.wavelength, choice: point.value?.choice }
}

proof fn segments_match(checked: [List<CheckedPoint>], segments: [List<Point>]) {
  require checked.size == segments.size
  require every i, segment in checked {
    segment.size == segments[i].size
      and every j, point in segment { plain(point) == segments[i][j] }
  }

  claim checked.flat_map(segment => segment).map(point => plain(point))
    == segments.flat_map(segment => segment)

  if not checked.is_empty() {
    last = checked.size - 1
    segments_match(checked[..last], segments[..last])
  }
}

// In the numbers that a user sees, a confirmed value is never further from its witness's than the
// allowance, apart from two millionths for rounding. Everything is times both pathlengths.
pub proof fn a_confirmed_value_is_near_its_witness(
  scans: Scans,
  at: Wavelength,
  choice: Choice,
  limit: LinearLimit,
  comparison: Comparison,
) {
  require is_common(scans, at), choose(scans, at, limit) == choice

  claim if judge(scans, at, choice, limit, comparison) is :confirmed(witness, other) {
    value = comparison.correct(choice.reading, choice.pathlength)
    share = comparison.share.units * max(value.units.abs(), other.units.abs())
    beyond_noise =
      ((value.units - other.units).abs() - comparison.tolerance.units - 2) * 10_000 - share
    beyond_noise * choice.pathlength * witness
      <= comparison.noise.units * 10_000 * 10_000 * (choice.pathlength + witness)
  }

  :confirmed(witness, other) = judge(scans, at, choice, limit, comparison) else return
  (a, b) = (choice.pathlength, witness)
  rounding_adds_at_most_two(
    comparison.correct(choice.reading, a).units,
    (choice.reading.units - baseline_of(comparison, a).units) * 10_000,
    a,
    other.units,
    (scans[b][at].units - baseline_of(comparison, b).units) * 10_000,
    b,
    comparison.share.units,
    comparison.tolerance.units * a * b + comparison.noise.units * 10_000 * (a + b),
  )
}

// In the numbers that a user sees, a value that isn't contradicted is never further under its floor
// than the allowance, apart from two millionths for rounding. `floor` is in millionths, and is what
// the next longer pathlength would give, to the nearest one, if it read exactly the limit.
pub proof fn a_value_far_under_its_floor_is_contradicted(
  scans: Scans,
  at: Wavelength,
  choice: Choice,
  limit: LinearLimit,
  comparison: Comparison,
  longer: Micrometres,
  floor: Int,
) {
  spec at_limit = (limit.units - baseline_of(comparison, longer).units) * 10_000

  require is_common(scans, at), choose(scans, at, limit) == choice
  require is_next_longer(longer, scans, choice.pathlength)
  require 2 * (floor * longer - at_limit).abs() <= longer

  claim if judge(scans, at, choice, limit, comparison) is not :contradicted(..) {
    value = comparison.correct(choice.reading, choice.pathlength).units
    share = comparison.share.units * max(value.abs(), floor.abs())
    beyond_noise = (floor - value - comparison.tolerance.units - 2) * 10_000 - share
    beyond_noise * choice.pathlength * longer
      <= comparison.noise.units * 10_000 * 10_000 * (choice.pathlength + longer)
  }

  if judge(scans, at, choice, limit, comparison) is :contradicted(..) { return }
  prove scans[longer][at] >= limit
  prove not is_ruled_out_by(longer, scans, at, choice, limit, comparison)

  (a, b) = (choice.pathlength, longer)
  value = comparison.correct(choice.reading, a).units
  measured = (choice.reading.units - baseline_of(comparison, a).units) * 10_000
  if at_limit * a <= measured * b {
    rounding_nearly_keeps_order(floor, at_limit, b, value, measured, a)
  } else {
    rounding_adds_at_most_two(
      value,
      measured,
      a,
      floor,
      at_limit,
      b,
      comparison.share.units,
      comparison.tolerance.units * a * b + comparison.noise.units * 10_000 * (a + b),
    )
  }
}

// If x is p / a rounded and y is q / b rounded, and p / a isn't the greater, x is at most y + 1.
proof fn rounding_nearly_keeps_order(x: Int, p: Int, a: Int, y: Int, q: Int, b: Int) {
  require a > 0, b > 0, p * b <= q * a
  require 2 * (x * a - p).abs() <= a, 2 * (y * b - q).abs() <= b

  claim x <= y + 1
}

// If x is p / a rounded and y is q / b rounded, they're at most 2 further over their allowance than
// those quotients are. `rest` is the allowance without the share, times a × b.
proof fn rounding_adds_at_most_two(
  x: Int,
  p: Int,
  a: Int,
  y: Int,
  q: Int,
  b: Int,
  share: Int,
  rest: Int,
) {
  require a > 0, b > 0, 0 <= share <= 10_000
  require 2 * (x * a - p).abs() <= a, 2 * (y * b - q).abs() <= b
  require ((p * b - q * a).abs() - rest) * 10_000 <= share * max((p * b).abs(), (q * a).abs())

  claim (((x - y).abs() - 2) * 10_000 - share * max(x.abs(), y.abs())) * a * b <= rest * 10_000

  larger = max(x.abs(), y.abs())
  prove (x - y).abs() * a * b <= (p * b - q * a).abs() + a * b
  prove max((p * b).abs(), (q * a).abs()) <= (larger + 1) * a * b
}

// With a baseline range, adding an amount to every reading of a scan changes no corrected value,
// verdict or judgment of a join, so long as no reading crosses the limit. The one exception is that
// it moves the floor that the scan sets.
pub proof fn drift_changes_nothing(
  scans: Scans,
  moved: Scans,
  amounts: Map<Micrometres, Absorbance>,
  limit: LinearLimit,
  range: BaselineRange,
  first: Comparison,
  second: Comparison,
) {
  require not scans.is_empty(), not moved.is_empty(), is_moved(scans, moved, amounts, limit)
  require find_baselines(scans, limit, range) returns found and identical(found, first.baselines)
  require find_baselines(moved, limit, range) returns found and identical(found, second.baselines)
  require identical(second, Comparison { ..first, baselines: second.baselines })

  claim every at: Wavelength {
    if is_common(scans, at) { has_same_value(scans, first, moved, second, limit, at) }
  }

  claim every a, _ in scans {
    every b, _ in scans {
      find_mismatch(scans, a, b, limit, first) == find_mismatch(moved, a, b, limit, second)
    }
  }

  wavelengths = baseline_wavelengths(scans, range)
  prove every at: Wavelength { is_common(scans, at) == is_common(moved, at) } by {
    same_common(scans, moved, limit, at)
  }

  same_members_sorted(wavelengths, baseline_wavelengths(moved, range), (x, y) => x < y)
  prove every pathlength, scan in scans {
    baseline_of(second, pathlength).units
      == baseline_of(first, pathlength).units + amounts[pathlength].units
  } by {
    a_mean_moves(
      scan,
      baseline_of(first, pathlength),
      moved[pathlength],
      baseline_of(second, pathlength),
      amounts[pathlength].units,
      wavelengths,
    )
  }

  prove are_alike(scans, first, moved, second, limit)
  prove every at: Wavelength {
    if is_common(scans, at) { has_same_value(scans, first, moved, second, limit, at) }
  } by {
    if is_common(scans, at) { alike_values(scans, first, moved, second, limit, at) }
  }

  prove every a, _ in scans {
    every b, _ in scans {
      find_mismatch(scans, a, b, limit, first) == find_mismatch(moved, a, b, limit, second)
    }
  } by {
    alike_joins(scans, first, moved, second, limit, a, b)
  }
}

// Whether `moved` is `scans` with each scan's own amount, which may be 0, added to its readings,
// and no reading has crossed the limit.
spec fn is_moved(
  scans: Scans,
  moved: Scans,
  amounts: Map<Micrometres, Absorbance>,
  limit: LinearLimit,
) -> Bool {
  have_same_rows(scans, moved, limit) and every pathlength, scan in scans {
    amounts.get(pathlength) is some(amount)
      and every at, reading in scan { moved[pathlength][at].units == reading.units + amount.units }
  }
}

// Whether they have the same pathlengths and wavelengths, and the same readings are under the
// limit.
spec fn have_same_rows(scans: Scans, moved: Scans, limit: LinearLimit) -> Bool {
  every pathlength: Micrometres { scans.has(pathlength) == moved.has(pathlength) }
    and every pathlength, scan in scans {
      every at: Wavelength {
        scan.has(at) == moved[pathlength].has(at)
          and is_linear(scan, at, limit) == is_linear(moved[pathlength], at, limit)
      }
    }
}

// Whether two runs see the same readings once baselines are taken off, and allow the same.
spec fn are_alike(
  scans: Scans,
  first: Comparison,
  moved: Scans,
  second: Comparison,
  limit: LinearLimit,
) -> Bool {
  (first.tolerance, first.share, first.noise) == (second.tolerance, second.share, second.noise)
    and have_same_rows(scans, moved, limit)
    and every pathlength, scan in scans {
      every at, reading in scan {
        reading.units - baseline_of(first, pathlength).units
          == moved[pathlength][at].units - baseline_of(second, pathlength).units
      }
    }
}

proof fn same_common(scans: Scans, moved: Scans, limit: LinearLimit, at: Wavelength) {
  require have_same_rows(scans, moved, limit)

  claim is_common(scans, at) == is_common(moved, at)
}

proof fn alike_readings(
  scans: Scans,
  first: Comparison,
  moved: Scans,
  second: Comparison,
  limit: LinearLimit,
  a: Micrometres,
  b: Micrometres,
  at: Wavelength,
) {
  require are_alike(scans, first, moved, second, limit)
  require scans.has(a), scans.has(b), scans[a].has(at), scans[b].has(at)

  claim moved.has(a), moved.has(b), moved[a].has(at), moved[b].has(at)
  claim (scans[a][at] < limit) == (moved[a][at] < limit),
    (scans[b][at] < limit) == (moved[b][at] < limit)
  claim first.correct(scans[a][at], a) == second.correct(moved[a][at], a)
  claim first.correct(scans[b][at], b) == second.correct(moved[b][at], b)
  claim exact_excess(first, scans[a][at], a, scans[b][at], b)
    == exact_excess(second, moved[a][at], a, moved[b][at], b)
}

proof fn a_mean_moves(
  scan: Scan,
  baseline: Reading,
  moved: Scan,
  moved_baseline: Reading,
  amount: Int,
  wavelengths: [Wavelength],
) {
  require is_mean(baseline, scan, wavelengths), is_mean(moved_baseline, moved, wavelengths)
  require every at in wavelengths {
    scan.has(at) and moved.has(at) and moved[at].units == scan[at].units + amount
  }

  claim moved_baseline.units == baseline.units + amount

  prove wavelengths.sum(at => (moved.get(at) else 0).units)
    == wavelengths.sum(at => (scan.get(at) else 0).units) + amount * wavelengths.size
}

proof fn alike_values(
  scans: Scans,
  first: Comparison,
  moved: Scans,
  second: Comparison,
  limit: LinearLimit,
  at: Wavelength,
) {
  require are_alike(scans, first, moved, second, limit), is_common(scans, at)

  claim has_same_value(scans, first, moved, second, limit, at)

  same_common(scans, moved, limit, at)
  x = choose(scans, at, limit) else return
  y = choose(moved, at, limit) else return
  prove x.pathlength == y.pathlength
  if judge(scans, at, x, limit, first) is :confirmed(other, _) | :contradicted(other, _) {
    alike_readings(scans, first, moved, second, limit, x.pathlength, other, at)
    alike_neighbours(scans, first, moved, second, limit, x, y, other, at)
  }

  if judge(moved, at, y, limit, second) is :confirmed(other, _) | :contradicted(other, _) {
    alike_readings(scans, first, moved, second, limit, x.pathlength, other, at)
    alike_neighbours(scans, first, moved, second, limit, x, y, other, at)
  }
}

// Another pathlength has the same place in both runs, and unless it moved, sets the same floor.
proof fn alike_neighbours(
  scans: Scans,
  first: Comparison,
  moved: Scans,
  second: Comparison,
  limit: LinearLimit,
  x: Choice,
  y: Choice,
  other: Micrometres,
  at: Wavelength,
) {
  require are_alike(scans, first, moved, second, limit), is_common(scans, at), scans.has(other)
  require choose(scans, at, limit) == x, choose(moved, at, limit) == y, x.pathlength == y.pathlength

  claim is_witness(other, scans, x.pathlength) == is_witness(other, moved, x.pathlength)
  claim is_next_longer(other, scans, x.pathlength) == is_next_longer(other, moved, x.pathlength)
  claim if moved[other].get(at) == scans[other][at] {
    is_ruled_out_by(other, scans, at, x, limit, first)
      == is_ruled_out_by(other, moved, at, y, limit, second)
  }

  alike_readings(scans, first, moved, second, limit, x.pathlength, other, at)
}

spec fn has_same_value(
  scans: Scans,
  first: Comparison,
  moved: Scans,
  second: Comparison,
  limit: LinearLimit,
  at: Wavelength,
) -> Bool {
  if not (is_common(scans, at) and is_common(moved, at)) { return false }
  x = choose(scans, at, limit) else return choose(moved, at, limit) is none
  y = choose(moved, at, limit) else return false
  (before, after) = (judge(scans, at, x, limit, first), judge(moved, at, y, limit, second))
  x.pathlength == y.pathlength
    and first.correct(x.reading, x.pathlength) == second.correct(y.reading, y.pathlength)
    and (before == after or any longer, scan in scans {
      is_next_longer(longer, scans, x.pathlength)
        and moved.get(longer)?.get(at) != scan.get(at)
        and (is_overruled(before, after, longer) or is_overruled(after, before, longer))
    })
}

// Whether a value that's confirmed or unchecked in one run is contradicted by `longer` in the
// other.
spec fn is_overruled(one: Verdict, other: Verdict, longer: Micrometres) -> Bool {
  one is not :contradicted(..) and other == :contradicted(longer, none)
}

proof fn alike_joins(
  scans: Scans,
  first: Comparison,
  moved: Scans,
  second: Comparison,
  limit: LinearLimit,
  a: Micrometres,
  b: Micrometres,
) {
  require are_alike(scans, first, moved, second, limit), scans.has(a), scans.has(b)

  claim find_mismatch(scans, a, b, limit, first) == find_mismatch(moved, a, b, limit, second)

  prove every at, reading in scans[a] {
    if scans[b].has(at) {
      exact_excess(first, reading, a, scans[b][at], b)
        == exact_excess(second, moved[a][at], a, moved[b][at], b)
    }
  }

  prove agree(scans, a, b, limit, first) == agree(moved, a, b, limit, second)

  if find_mismatch(scans, a, b, limit, first) is some(:disagreement(at, _, _)) {
    alike_readings(scans, first, moved, second, limit, a, b, at)
  }

  if find_mismatch(moved, a, b, limit, second) is some(:disagreement(at, _, _)) {
    alike_readings(scans, first, moved, second, limit, a, b, at)
  }
}

// A pair gets the answer that it would if it were asked alone, in both kinds of run.
pub proof fn other_pairs_change_no_answer(
  scans: Scans,
  limit: LinearLimit,
  comparison: Comparison,
  pairs: [Pair],
  i: Size,
) {
  require not scans.is_empty(), i < pairs.size

  claim plain_ratios(scans, limit, comparison.tolerance, pairs).answers[i]
    == plain_ratios(scans, limit, comparison.tolerance, [pairs[i]]).answers[0]
  claim if checked_ratios(scans, limit, comparison, pairs) returns together {
    if checked_ratios(scans, limit, comparison, [pairs[i]]) returns alone {
      together.answers[i] == alone.answers[0]
    }
  }
}
