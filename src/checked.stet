// Builds a checked run's spectrum, which has a corrected value and a verdict beside each value.

import ./choice { Choice }
import ./comparison { Comparison, is_corrected }
import ./scans { Absorbance, LinearLimit, Micrometres, Scans, Wavelength, is_common, longest_first }
import ./spectrum { Point, RejectedJoin, Spectrum, normalize }
import ./verdict { Verdict, is_right_verdict, is_witness, judge }

// A spectrum on the 10 mm scale, with a verdict on every value.
pub data CheckedSpectrum {
  // Every wavelength that all the scans have, in ascending order. There's one segment unless a join
  // was refused.
  segments: List<List<CheckedPoint>>,
  // The join that was refused between each segment and the next.
  rejected_joins: List<RejectedJoin>,
  // A summary for each pathlength that has contradicted values, longest first.
  contradictions: List<Summary>,
}

// One wavelength of a checked spectrum.
pub data CheckedPoint {
  wavelength: Wavelength,
  // This is absent if no pathlength is under the limit here.
  value: CheckedValue?,
}

pub data CheckedValue {
  // What a plain run gives here.
  choice: Choice,
  // The reading less its scan's baseline, on the 10 mm scale, to the nearest millionth.
  corrected: Absorbance,
  verdict: Verdict,
}

// How many of one pathlength's values were contradicted, and the wavelengths that they span.
pub data Summary {
  pathlength: Micrometres,
  witness: Micrometres,
  count: Size,
  lowest: Wavelength,
  highest: Wavelength,
}

// Returns no segments if the scans have no wavelength in common.
pub fn check(scans: Scans, limit: LinearLimit, comparison: Comparison) -> CheckedSpectrum {
  require not scans.is_empty()

  spec plain = normalize(scans, limit, comparison)
  spec points = result.segments.flat_map(segment => segment)

  // Verdicts remove no value, and cut nothing.
  claim result.rejected_joins == plain.rejected_joins
  claim are_rightly_checked(result.segments, plain.segments, scans, limit, comparison)

  claim are_right_summaries(result.contradictions, points, scans)

  Spectrum { segments, rejected_joins } = normalize(scans, limit, comparison)
  prove every segment in segments {
    every point in segment { segments.flat_map(part => part).has(point) }
  }

  checked = check_segments(segments, scans, limit, comparison)
  contradictions = summarize(checked.flat_map(segment => segment), scans)
  CheckedSpectrum { segments: checked, rejected_joins, contradictions }
}

fn check_segments(
  segments: [List<Point>],
  scans: Scans,
  limit: LinearLimit,
  comparison: Comparison,
) -> List<List<CheckedPoint>> {
  proved require every segment in segments {
    every point in segment { is_from(point, scans) }
  }

  claim are_rightly_checked(result, segments, scans, limit, comparison)
  claim every segment in result {
    every point in segment { names_its_witness(point, scans) }
  }

  segments.map(segment => segment.map(point => check_point(point, scans, limit, comparison)))
}

fn check_point(
  point: Point,
  scans: Scans,
  limit: LinearLimit,
  comparison: Comparison,
) -> CheckedPoint {
  proved require is_from(point, scans)

  claim is_rightly_checked(result, point, scans, limit, comparison)
  claim names_its_witness(result, scans)

  value = point.choice.map(choice => CheckedValue {
    choice,
    corrected: comparison.correct(choice.reading, choice.pathlength),
    verdict: judge(scans, point.wavelength, choice, limit, comparison),
  })

  CheckedPoint { wavelength: point.wavelength, value }
}

fn summarize(points: [CheckedPoint], scans: Scans) -> List<Summary> {
  proved require every point in points { names_its_witness(point, scans) }

  claim are_right_summaries(result, points, scans)

  var summaries = Map<Micrometres, Summary>()
  for at, point in points {
    invariant every pathlength: Micrometres {
      if summaries.get(pathlength) is some(summary) {
        summary.pathlength == pathlength and is_true_summary(summary, points[..at], scans)
      } else {
        every done in points[..at] { not is_contradicted(done, pathlength) }
      }
    }

    value = point.value else continue
    :contradicted(witness, _) = value.verdict else continue

    (pathlength, wavelength) = (value.choice.pathlength, point.wavelength)
    edit summary = summaries.get_or_insert(pathlength, Summary {
      pathlength,
      witness,
      count: 0,
      lowest: wavelength,
      highest: wavelength,
    })

    summary.count += 1
    summary.lowest = min(summary.lowest, wavelength)
    summary.highest = max(summary.highest, wavelength)
  }

  pathlengths = longest_first(scans).filter(pathlength => summaries.has(pathlength))
  prove every i in 1..pathlengths.size { pathlengths[i - 1] > pathlengths[i] }
  ordered = pathlengths.map(pathlength => summaries[pathlength])
  prove every i, pathlength in pathlengths { ordered[i].pathlength == pathlength }
  prove every pathlength in pathlengths {
    any summary in ordered { summary.pathlength == pathlength }
  }

  ordered
}

spec fn is_from(point: Point, scans: Scans) -> Bool {
  is_common(scans, point.wavelength)
    and if point.choice is some(choice) { scans.has(choice.pathlength) }
}

spec fn names_its_witness(point: CheckedPoint, scans: Scans) -> Bool {
  if point.value is some(value) and value.verdict is :contradicted(witness, _) {
    scans.has(value.choice.pathlength) and is_witness(witness, scans, value.choice.pathlength)
  }
}

spec fn are_rightly_checked(
  segments: [List<CheckedPoint>],
  plain: [List<Point>],
  scans: Scans,
  limit: LinearLimit,
  comparison: Comparison,
) -> Bool {
  segments.size == plain.size and every i, segment in segments {
    segment.size == plain[i].size and every j, point in segment {
      is_rightly_checked(point, plain[i][j], scans, limit, comparison)
    }
  }
}

// Whether `point` is `plain`, with the right corrected value and verdict if it has a value.
spec fn is_rightly_checked(
  point: CheckedPoint,
  plain: Point,
  scans: Scans,
  limit: LinearLimit,
  comparison: Comparison,
) -> Bool {
  point.wavelength == plain.wavelength
    and point.value?.choice == plain.choice
    and if point.value is some(value) {
      is_corrected(value.corrected, comparison, value.choice.reading, value.choice.pathlength)
        and is_right_verdict(
          value.verdict, scans, point.wavelength, value.choice, limit, comparison,
        )
    }
}

// Whether every contradicted value is in a summary, and the summaries are true and longest first.
spec fn are_right_summaries(summaries: [Summary], points: [CheckedPoint], scans: Scans) -> Bool {
  every point in points {
    if point.value is some(value) and value.verdict is :contradicted(..) {
      any summary in summaries { summary.pathlength == value.choice.pathlength }
    }
  }
    and every summary in summaries { is_true_summary(summary, points, scans) }
    and every i in 1..summaries.size { summaries[i - 1].pathlength > summaries[i].pathlength }
}

spec fn is_true_summary(summary: Summary, points: [CheckedPoint], scans: Scans) -> Bool {
  is_witness(summary.witness, scans, summary.pathlength)
    and summary.count == points.count(point => is_contradicted(point, summary.pathlength))
    and any point in points {
      is_contradicted(point, summary.pathlength) and point.wavelength == summary.lowest
    }
    and any point in points {
      is_contradicted(point, summary.pathlength) and point.wavelength == summary.highest
    }
    and every point in points {
      if is_contradicted(point, summary.pathlength) {
        summary.lowest <= point.wavelength <= summary.highest
      }
    }
}

spec fn is_contradicted(point: CheckedPoint, pathlength: Micrometres) -> Bool {
  point.value is some(value)
    and value.choice.pathlength == pathlength
    and value.verdict is :contradicted(..)
}
