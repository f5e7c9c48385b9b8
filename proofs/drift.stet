// Proves that a baseline range takes drift out. Each baseline moves with its scan, so the runs
// before and after the drift are alike, which is to say that they have the same readings less
// baselines. Runs that are alike give the same answers.

import ../src/baseline { BaselineRange, baseline_wavelengths, find_baselines, is_mean }
import ../src/choice { Choice, choose, is_linear }
import ../src/comparison { Comparison, baseline_of, exact_excess }
import ../src/overlap { agree, find_mismatch }
import ../src/scans {
  Absorbance, LinearLimit, Micrometres, Reading, Scan, Scans, Wavelength, is_common,
}
import ../src/verdict { Verdict, is_next_longer, is_ruled_out_by, is_witness, judge }

// With a baseline range, adding an amount to every reading of a scan changes no corrected value,
// verdict or judgment of a join, so long as no reading crosses the limit. The one exception is that
// it moves the floor that the scan sets.
pub proof fn drift_changes_nothing(
  scans: Scans,
  moved: Scans,
  amounts: Map<Micrometres, Absorbance>,
  limit: LinearLimit,
  range: BaselineRange,
  first: Comparison,
  second: Comparison,
) {
  require not scans.is_empty(), not moved.is_empty(), is_moved(scans, moved, amounts, limit)
  require find_baselines(scans, limit, range) returns found and identical(found, first.baselines)
  require find_baselines(moved, limit, range) returns found and identical(found, second.baselines)
  require identical(second, Comparison { ..first, baselines: second.baselines })

  claim every at: Wavelength {
    if is_common(scans, at) { has_same_value(scans, first, moved, second, limit, at) }
  }

  claim every a, _ in scans {
    every b, _ in scans {
      find_mismatch(scans, a, b, limit, first) == find_mismatch(moved, a, b, limit, second)
    }
  }

  wavelengths = baseline_wavelengths(scans, range)
  prove every at: Wavelength { is_common(scans, at) == is_common(moved, at) } by {
    same_common(scans, moved, limit, at)
  }

  same_members_sorted(wavelengths, baseline_wavelengths(moved, range), (x, y) => x < y)
  prove every pathlength, scan in scans {
    baseline_of(second, pathlength).units
      == baseline_of(first, pathlength).units + amounts[pathlength].units
  } by {
    a_mean_moves(
      scan,
      baseline_of(first, pathlength),
      moved[pathlength],
      baseline_of(second, pathlength),
      amounts[pathlength].units,
      wavelengths,
    )
  }

  prove are_alike(scans, first, moved, second, limit)
  prove every at: Wavelength {
    if is_common(scans, at) { has_same_value(scans, first, moved, second, limit, at) }
  } by {
    if is_common(scans, at) { alike_values(scans, first, moved, second, limit, at) }
  }

  prove every a, _ in scans {
    every b, _ in scans {
      find_mismatch(scans, a, b, limit, first) == find_mismatch(moved, a, b, limit, second)
    }
  } by {
    alike_joins(scans, first, moved, second, limit, a, b)
  }
}

// --- The words that the rule is stated in

// Whether `moved` is `scans` with each scan's own amount, which may be 0, added to its readings,
// and no reading has crossed the limit.
spec fn is_moved(
  scans: Scans,
  moved: Scans,
  amounts: Map<Micrometres, Absorbance>,
  limit: LinearLimit,
) -> Bool {
  have_same_rows(scans, moved, limit) and every pathlength, scan in scans {
    amounts.get(pathlength) is some(amount)
      and every at, reading in scan { moved[pathlength][at].units == reading.units + amount.units }
  }
}

// Whether they have the same pathlengths and wavelengths, and the same readings are under the
// limit.
spec fn have_same_rows(scans: Scans, moved: Scans, limit: LinearLimit) -> Bool {
  every pathlength: Micrometres { scans.has(pathlength) == moved.has(pathlength) }
    and every pathlength, scan in scans {
      every at: Wavelength {
        scan.has(at) == moved[pathlength].has(at)
          and is_linear(scan, at, limit) == is_linear(moved[pathlength], at, limit)
      }
    }
}

// Whether both runs choose the same pathlength here, and give the same corrected value and verdict,
// apart from a verdict by the floor of a scan that moved.
spec fn has_same_value(
  scans: Scans,
  first: Comparison,
  moved: Scans,
  second: Comparison,
  limit: LinearLimit,
  at: Wavelength,
) -> Bool {
  if not (is_common(scans, at) and is_common(moved, at)) { return false }
  x = choose(scans, at, limit) else return choose(moved, at, limit) is none
  y = choose(moved, at, limit) else return false
  (before, after) = (judge(scans, at, x, limit, first), judge(moved, at, y, limit, second))
  x.pathlength == y.pathlength
    and first.correct(x.reading, x.pathlength) == second.correct(y.reading, y.pathlength)
    and (before == after or any longer, scan in scans {
      is_next_longer(longer, scans, x.pathlength)
        and moved.get(longer)?.get(at) != scan.get(at)
        and (is_overruled(before, after, longer) or is_overruled(after, before, longer))
    })
}

// Whether a value that's confirmed or unchecked in one run is contradicted by `longer` in the
// other.
spec fn is_overruled(one: Verdict, other: Verdict, longer: Micrometres) -> Bool {
  one is not :contradicted(..) and other == :contradicted(longer, none)
}

// --- The rest is only the proof, and can be skipped by someone who wants to know what's proved

// Whether two runs see the same readings once baselines are taken off, and allow the same.
spec fn are_alike(
  scans: Scans,
  first: Comparison,
  moved: Scans,
  second: Comparison,
  limit: LinearLimit,
) -> Bool {
  (first.tolerance, first.share, first.noise) == (second.tolerance, second.share, second.noise)
    and have_same_rows(scans, moved, limit)
    and every pathlength, scan in scans {
      every at, reading in scan {
        reading.units - baseline_of(first, pathlength).units
          == moved[pathlength][at].units - baseline_of(second, pathlength).units
      }
    }
}

// Both runs have the same wavelengths.
proof fn same_common(scans: Scans, moved: Scans, limit: LinearLimit, at: Wavelength) {
  require have_same_rows(scans, moved, limit)

  claim is_common(scans, at) == is_common(moved, at)
}

// A baseline moves by just as much as its scan does.
proof fn a_mean_moves(
  scan: Scan,
  baseline: Reading,
  moved: Scan,
  moved_baseline: Reading,
  amount: Int,
  wavelengths: [Wavelength],
) {
  require is_mean(baseline, scan, wavelengths), is_mean(moved_baseline, moved, wavelengths)
  require every at in wavelengths {
    scan.has(at) and moved.has(at) and moved[at].units == scan[at].units + amount
  }

  claim moved_baseline.units == baseline.units + amount

  prove wavelengths.sum(at => (moved.get(at) else 0).units)
    == wavelengths.sum(at => (scan.get(at) else 0).units) + amount * wavelengths.size
}

// Runs that are alike give the same value and verdict at a wavelength.
proof fn alike_values(
  scans: Scans,
  first: Comparison,
  moved: Scans,
  second: Comparison,
  limit: LinearLimit,
  at: Wavelength,
) {
  require are_alike(scans, first, moved, second, limit), is_common(scans, at)

  claim has_same_value(scans, first, moved, second, limit, at)

  same_common(scans, moved, limit, at)
  x = choose(scans, at, limit) else return
  y = choose(moved, at, limit) else return
  prove x.pathlength == y.pathlength
  if judge(scans, at, x, limit, first) is :confirmed(other, _) | :contradicted(other, _) {
    alike_readings(scans, first, moved, second, limit, x.pathlength, other, at)
    alike_neighbours(scans, first, moved, second, limit, x, y, other, at)
  }

  if judge(moved, at, y, limit, second) is :confirmed(other, _) | :contradicted(other, _) {
    alike_readings(scans, first, moved, second, limit, x.pathlength, other, at)
    alike_neighbours(scans, first, moved, second, limit, x, y, other, at)
  }
}

// Another pathlength has the same place in both runs, and unless it moved, sets the same floor.
proof fn alike_neighbours(
  scans: Scans,
  first: Comparison,
  moved: Scans,
  second: Comparison,
  limit: LinearLimit,
  x: Choice,
  y: Choice,
  other: Micrometres,
  at: Wavelength,
) {
  require are_alike(scans, first, moved, second, limit), is_common(scans, at), scans.has(other)
  require choose(scans, at, limit) == x, choose(moved, at, limit) == y, x.pathlength == y.pathlength

  claim is_witness(other, scans, x.pathlength) == is_witness(other, moved, x.pathlength)
  claim is_next_longer(other, scans, x.pathlength) == is_next_longer(other, moved, x.pathlength)
  claim if moved[other].get(at) == scans[other][at] {
    is_ruled_out_by(other, scans, at, x, limit, first)
      == is_ruled_out_by(other, moved, at, y, limit, second)
  }

  alike_readings(scans, first, moved, second, limit, x.pathlength, other, at)
}

// Runs that are alike judge a join in the same way.
proof fn alike_joins(
  scans: Scans,
  first: Comparison,
  moved: Scans,
  second: Comparison,
  limit: LinearLimit,
  a: Micrometres,
  b: Micrometres,
) {
  require are_alike(scans, first, moved, second, limit), scans.has(a), scans.has(b)

  claim find_mismatch(scans, a, b, limit, first) == find_mismatch(moved, a, b, limit, second)

  prove every at, reading in scans[a] {
    if scans[b].has(at) {
      exact_excess(first, reading, a, scans[b][at], b)
        == exact_excess(second, moved[a][at], a, moved[b][at], b)
    }
  }

  prove agree(scans, a, b, limit, first) == agree(moved, a, b, limit, second)

  if find_mismatch(scans, a, b, limit, first) is some(:disagreement(at, _, _)) {
    alike_readings(scans, first, moved, second, limit, a, b, at)
  }

  if find_mismatch(moved, a, b, limit, second) is some(:disagreement(at, _, _)) {
    alike_readings(scans, first, moved, second, limit, a, b, at)
  }
}

// Runs that are alike correct and compare two pathlengths' readings in the same way.
proof fn alike_readings(
  scans: Scans,
  first: Comparison,
  moved: Scans,
  second: Comparison,
  limit: LinearLimit,
  a: Micrometres,
  b: Micrometres,
  at: Wavelength,
) {
  require are_alike(scans, first, moved, second, limit)
  require scans.has(a), scans.has(b), scans[a].has(at), scans[b].has(at)

  claim moved.has(a), moved.has(b), moved[a].has(at), moved[b].has(at)
  claim (scans[a][at] < limit) == (moved[a][at] < limit),
    (scans[b][at] < limit) == (moved[b][at] < limit)
  claim first.correct(scans[a][at], a) == second.correct(moved[a][at], a)
  claim first.correct(scans[b][at], b) == second.correct(moved[b][at], b)
  claim exact_excess(first, scans[a][at], a, scans[b][at], b)
    == exact_excess(second, moved[a][at], a, moved[b][at], b)
}
