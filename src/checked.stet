// Builds a checked run's spectrum, which has a corrected value and a verdict beside each value.

import ./choice { Choice }
import ./comparison { Comparison, is_corrected }
import ./scans { Absorbance, LinearLimit, Micrometres, Scans, Wavelength }
import ./spectrum { Point, RejectedJoin, Spectrum, is_rightly_chosen, normalize }
import ./verdict { Verdict, is_right_verdict, judge }

// A spectrum on the 10 mm scale, with a verdict on every value.
pub data CheckedSpectrum {
  // Every wavelength that all the scans have, in ascending order. There's one segment unless a join
  // was refused.
  segments: List<List<CheckedPoint>>,
  // The join that was refused between each segment and the next.
  rejected_joins: List<RejectedJoin>,
  // The summaries of each pathlength that has contradicted values, longest first. It may have two:
  // its witness's, and then the next longer pathlength's.
  contradictions: List<Summary>,
}

// One wavelength of a checked spectrum.
pub data CheckedPoint {
  wavelength: Wavelength,
  // This is absent if no pathlength is under the limit here.
  value: CheckedValue?,
}

pub data CheckedValue {
  // What a plain run gives here.
  choice: Choice,
  // The reading less its scan's baseline, on the 10 mm scale, to the nearest millionth.
  corrected: Absorbance,
  verdict: Verdict,
}

// How many of one pathlength's values another contradicted, and the wavelengths that they span.
pub data Summary {
  pathlength: Micrometres,
  // The pathlength that their verdicts name. It's the longer one if they're under their floor.
  witness: Micrometres,
  count: Size,
  lowest: Wavelength,
  highest: Wavelength,
}

// Returns no segments if the scans have no wavelength in common.
pub fn check(scans: Scans, limit: LinearLimit, comparison: Comparison) -> CheckedSpectrum {
  require not scans.is_empty()

  spec plain = normalize(scans, limit, comparison)
  spec points = result.segments.flat_map(segment => segment)

  // Verdicts remove no value, and cut nothing.
  claim result.rejected_joins == plain.rejected_joins
  claim are_rightly_checked(result.segments, plain.segments, scans, limit, comparison)

  claim are_right_summaries(result.contradictions, points)

  Spectrum { segments, rejected_joins } = normalize(scans, limit, comparison)
  checked = check_segments(segments, scans, limit, comparison)
  contradictions = summarize(checked.flat_map(segment => segment))
  CheckedSpectrum { segments: checked, rejected_joins, contradictions }
}

fn check_segments(
  segments: [List<Point>],
  scans: Scans,
  limit: LinearLimit,
  comparison: Comparison,
) -> List<List<CheckedPoint>> {
  proved require every segment in segments {
    every point in segment { is_rightly_chosen(point, scans, limit) }
  }

  claim are_rightly_checked(result, segments, scans, limit, comparison)

  segments.map(segment => segment.map(point => check_point(point, scans, limit, comparison)))
}

fn check_point(
  point: Point,
  scans: Scans,
  limit: LinearLimit,
  comparison: Comparison,
) -> CheckedPoint {
  proved require is_rightly_chosen(point, scans, limit)

  claim is_rightly_checked(result, point, scans, limit, comparison)

  value = point.choice.map(choice => CheckedValue {
    choice,
    corrected: comparison.correct(choice.reading, choice.pathlength),
    verdict: judge(scans, point.wavelength, choice, limit, comparison),
  })

  CheckedPoint { wavelength: point.wavelength, value }
}

fn summarize(points: [CheckedPoint]) -> List<Summary> {
  claim are_right_summaries(result, points)

  var summaries = Map<(Micrometres, Micrometres), Summary>()
  for at, point in points {
    invariant every key, summary in summaries {
      key == (summary.pathlength, summary.witness) and is_true_summary(summary, points[..at])
    }

    invariant every done in points[..at] {
      if contradiction_of(done) is some(key) { summaries.has(key) }
    }

    value = point.value else continue
    :contradicted(witness, _) = value.verdict else continue

    (pathlength, wavelength) = (value.choice.pathlength, point.wavelength)
    edit summary = summaries.get_or_insert((pathlength, witness), Summary {
      pathlength,
      witness,
      count: 0,
      lowest: wavelength,
      highest: wavelength,
    })

    summary.count += 1
    summary.lowest = min(summary.lowest, wavelength)
    summary.highest = max(summary.highest, wavelength)
  }

  keys = summaries.keys().sorted_by(((pathlength, witness)) => (-Int(pathlength), witness))
  keys.map(key => summaries[key])
}

spec fn are_rightly_checked(
  segments: [List<CheckedPoint>],
  plain: [List<Point>],
  scans: Scans,
  limit: LinearLimit,
  comparison: Comparison,
) -> Bool {
  segments.size == plain.size and every i, segment in segments {
    segment.size == plain[i].size and every j, point in segment {
      is_rightly_checked(point, plain[i][j], scans, limit, comparison)
    }
  }
}

// Whether `point` is `plain`, with the right corrected value and verdict if it has a value.
spec fn is_rightly_checked(
  point: CheckedPoint,
  plain: Point,
  scans: Scans,
  limit: LinearLimit,
  comparison: Comparison,
) -> Bool {
  point.wavelength == plain.wavelength
    and point.value?.choice == plain.choice
    and if point.value is some(value) {
      is_corrected(value.corrected, comparison, value.choice.reading, value.choice.pathlength)
        and is_right_verdict(
          value.verdict, scans, point.wavelength, value.choice, limit, comparison,
        )
    }
}

// Whether every contradicted value is in a summary, and the summaries are true and in order.
spec fn are_right_summaries(summaries: [Summary], points: [CheckedPoint]) -> Bool {
  every point in points {
    if contradiction_of(point) is not none {
      any summary in summaries { is_counted_in(point, summary) }
    }
  }
    and every summary in summaries { is_true_summary(summary, points) }
    and every i in 1..summaries.size { comes_before(summaries[i - 1], summaries[i]) }
}

spec fn comes_before(a: Summary, b: Summary) -> Bool {
  a.pathlength > b.pathlength or (a.pathlength == b.pathlength and a.witness < b.witness)
}

spec fn is_true_summary(summary: Summary, points: [CheckedPoint]) -> Bool {
  summary.count == points.count(point => is_counted_in(point, summary))
    and any point in points {
      is_counted_in(point, summary) and point.wavelength == summary.lowest
    }
    and any point in points {
      is_counted_in(point, summary) and point.wavelength == summary.highest
    }
    and every point in points {
      if is_counted_in(point, summary) { summary.lowest <= point.wavelength <= summary.highest }
    }
}

spec fn is_counted_in(point: CheckedPoint, summary: Summary) -> Bool {
  contradiction_of(point) == (summary.pathlength, summary.witness)
}

// A contradicted value's pathlength, and the one that its verdict names.
spec fn contradiction_of(point: CheckedPoint) -> (Micrometres, Micrometres)? {
  value = point.value else return none
  :contradicted(witness, _) = value.verdict else return none
  (value.choice.pathlength, witness)
}
