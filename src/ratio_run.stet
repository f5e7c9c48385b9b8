// Makes a run's spectrum, and answers pairs of wavelengths from it.

import ./checked { CheckedPoint, Summary, check }
import ./comparison { Comparison, baseline_of }
import ./ratio { Answer, Pair, Ratio, Value, Values, answer_pairs, are_right_answers, is_quotient }
import ./scans { Absorbance, LinearLimit, Scans, Tolerance, Wavelength }
import ./spectrum { Point, RejectedJoin, normalize }

// A run's ratios, and the disagreements in the whole of its spectrum.
pub data Ratios {
  // One for each pair, in the order that they were asked.
  answers: List<Answer>,
  rejected_joins: List<RejectedJoin>,
  // A plain run has no verdicts, so it leaves this empty.
  contradictions: List<Summary>,
}

pub fn plain_ratios(
  scans: Scans,
  limit: LinearLimit,
  tolerance: Tolerance,
  pairs: [Pair],
) -> Ratios {
  require not scans.is_empty()

  spec run = normalize(scans, limit, Comparison { tolerance })

  claim result.rejected_joins == run.rejected_joins and result.contradictions.is_empty()
  claim are_right_answers(
    result.answers,
    pairs,
    plain_values(run.segments),
    scans,
    limit,
    Comparison { tolerance },
  )

  // No ratio differs from what would be worked out by hand from the printed spectrum.
  claim every i, pair in pairs {
    if result.answers[i] is :ratio(ratio) { is_plain_quotient(ratio, pair, run.segments) }
  }

  claim is_withheld_only_for_a_join(result)

  comparison = Comparison { tolerance }
  spectrum = normalize(scans, limit, comparison)
  answers = answer_pairs(pairs, plain_values(spectrum.segments), scans, limit, comparison)
  Ratios { answers, rejected_joins: take spectrum.rejected_joins, contradictions: [] }
}

pub fn checked_ratios(
  scans: Scans,
  limit: LinearLimit,
  comparison: Comparison,
  pairs: [Pair],
) -> Ratios {
  require not scans.is_empty()

  spec run = check(scans, limit, comparison)

  claim result.rejected_joins == run.rejected_joins and result.contradictions == run.contradictions
  claim are_right_answers(
    result.answers,
    pairs,
    corrected_values(run.segments, comparison),
    scans,
    limit,
    comparison,
  )

  claim every i, pair in pairs {
    if result.answers[i] is :ratio(ratio) { is_corrected_quotient(ratio, pair, run.segments) }
  }

  // No ratio hides a contradiction.
  claim every i, pair in pairs {
    if result.answers[i] is :ratio(_) {
      is_uncontradicted(run.segments, pair.first) and is_uncontradicted(run.segments, pair.second)
    }
  }

  // No ratio is a division by what may be just noise.
  claim every i, pair in pairs {
    if result.answers[i] is :ratio(_) { is_over_noise(run.segments, pair.second, comparison) }
  }

  claim is_withheld_only_for_a_join(result)

  spectrum = check(scans, limit, comparison)
  values = corrected_values(spectrum.segments, comparison)
  Ratios {
    answers: answer_pairs(pairs, values, scans, limit, comparison),
    rejected_joins: take spectrum.rejected_joins,
    contradictions: take spectrum.contradictions,
  }
}

fn plain_values(segments: [List<Point>]) -> Values {
  claim every wavelength, entry in result {
    if entry is some(value) { has_plain_value(segments, wavelength, value.absorbance) }
  }

  claim every points in segments {
    every point in points { result.has(point.wavelength) }
  }

  claim every wavelength, entry in result {
    any segment, points in segments {
      any point in points {
        point.wavelength == wavelength and is_plain_value(entry, point, segment)
      }
    }
  }

  var values: Values = Map()
  for segment, points in segments {
    for point in points {
      values[point.wavelength] = point.choice.map(choice => Value {
        segment,
        pathlength: choice.pathlength,
        absorbance: choice.normalized,
      })
    }
  }

  values
}

fn corrected_values(segments: [List<CheckedPoint>], comparison: Comparison) -> Values {
  claim every wavelength, entry in result {
    if entry is some(value) { has_corrected_value(segments, wavelength, value.absorbance) }
  }

  claim every wavelength, entry in result {
    if entry is some(value) and not value.is_contradicted {
      is_uncontradicted(segments, wavelength)
    }
  }

  claim every wavelength, entry in result {
    if entry is some(value) and not value.is_within_noise {
      is_over_noise(segments, wavelength, comparison)
    }
  }

  claim every points in segments {
    every point in points { result.has(point.wavelength) }
  }

  claim every wavelength, entry in result {
    any segment, points in segments {
      any point in points {
        point.wavelength == wavelength and is_corrected_value(entry, point, segment, comparison)
      }
    }
  }

  var values: Values = Map()
  for segment, points in segments {
    for point in points {
      values[point.wavelength] = point.value.map(value => Value {
        segment,
        pathlength: value.choice.pathlength,
        absorbance: value.corrected,
        is_contradicted: value.verdict is :contradicted(..),
        is_within_noise: comparison.is_within_noise(value.choice.reading, value.choice.pathlength),
      })
    }
  }

  values
}

spec fn is_plain_value(entry: Value?, point: Point, segment: Int) -> Bool {
  value = entry else return point.choice is none
  point.choice is some(choice)
    and value.segment == segment
    and value.pathlength == choice.pathlength
    and value.absorbance == choice.normalized
    and not value.is_contradicted
    and not value.is_within_noise
}

spec fn is_corrected_value(
  entry: Value?,
  point: CheckedPoint,
  segment: Int,
  comparison: Comparison,
) -> Bool {
  value = entry else return point.value is none
  point.value is some(checked)
    and value.segment == segment
    and value.pathlength == checked.choice.pathlength
    and value.absorbance == checked.corrected
    and value.is_contradicted == (checked.verdict is :contradicted(..))
    and value.is_within_noise
      == (checked.choice.reading - baseline_of(comparison, value.pathlength) <= comparison.noise)
}

// Whether a run with no refused join gives only the reasons that are about the values themselves.
spec fn is_withheld_only_for_a_join(ratios: Ratios) -> Bool {
  every answer in ratios.answers {
    if answer is :no_ratio(:not_joined(..)) { not ratios.rejected_joins.is_empty() }
  }
}

spec fn is_plain_quotient(ratio: Ratio, pair: Pair, segments: [List<Point>]) -> Bool {
  any first: Absorbance {
    any second: Absorbance {
      has_plain_value(segments, pair.first, first)
        and has_plain_value(segments, pair.second, second)
        and is_quotient(ratio, first, second)
    }
  }
}

spec fn has_plain_value(segments: [List<Point>], at: Wavelength, value: Absorbance) -> Bool {
  opaque
  any points in segments {
    any point in points { point.wavelength == at and point.choice?.normalized == value }
  }
}

spec fn is_corrected_quotient(ratio: Ratio, pair: Pair, segments: [List<CheckedPoint>]) -> Bool {
  any first: Absorbance {
    any second: Absorbance {
      has_corrected_value(segments, pair.first, first)
        and has_corrected_value(segments, pair.second, second)
        and is_quotient(ratio, first, second)
    }
  }
}

spec fn has_corrected_value(
  segments: [List<CheckedPoint>],
  at: Wavelength,
  value: Absorbance,
) -> Bool {
  opaque
  any points in segments {
    any point in points { point.wavelength == at and point.value?.corrected == value }
  }
}

spec fn is_uncontradicted(segments: [List<CheckedPoint>], at: Wavelength) -> Bool {
  opaque
  any points in segments {
    any point in points {
      point.wavelength == at and point.value?.verdict is some(:confirmed(..) | :unchecked)
    }
  }
}

spec fn is_over_noise(
  segments: [List<CheckedPoint>],
  at: Wavelength,
  comparison: Comparison,
) -> Bool {
  opaque
  any points in segments {
    any point in points {
      point.wavelength == at
        and point.value?.choice is some(choice)
        and choice.reading > baseline_of(comparison, choice.pathlength) + comparison.noise
    }
  }
}
