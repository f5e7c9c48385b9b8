// Makes a run's spectrum, and answers pairs of wavelengths from it.

import ./checked { CheckedPoint, CheckedValue, Summary, check }
import ./comparison { Comparison, baseline_of }
import ./ratio { Answer, Pair, Ratio, Value, Values, answer_pairs, are_right_answers, is_quotient }
import ./scans { Absorbance, LinearLimit, Scans, Tolerance, Wavelength }
import ./spectrum { Point, RejectedJoin, normalize }

// A run's ratios, and the disagreements in the whole of its spectrum.
pub data Ratios {
  // One for each pair, in the order that they were asked.
  answers: List<Answer>,
  rejected_joins: List<RejectedJoin>,
  // A plain run has no verdicts, so it leaves this empty.
  contradictions: List<Summary>,
}

pub fn plain_ratios(
  scans: Scans,
  limit: LinearLimit,
  tolerance: Tolerance,
  pairs: [Pair],
) -> Ratios {
  require not scans.is_empty()

  spec plain = Comparison { tolerance }
  spec run = normalize(scans, limit, plain)
  spec run_values = values_of(run.segments, plain)

  claim result.rejected_joins == run.rejected_joins and result.contradictions.is_empty()
  claim are_right_answers(result.answers, pairs, run_values, scans, limit, plain)
  claim are_printed_quotients(result.answers, pairs, run.segments)
  claim blames_a_join_only_if_one_was_refused(result)

  // Only a checked run gives these reasons.
  claim every answer in result.answers {
    answer is not :no_ratio(:contradicted(_) | :within_noise(_))
  }

  comparison = Comparison { tolerance }
  spectrum = normalize(scans, limit, comparison)
  values = values_of(spectrum.segments, comparison)

  // The noise is 0, so a value that's within it gets an earlier reason, for not being over 0.
  prove every _, entry in values {
    if entry is some(value) and value.is_within_noise { value.absorbance <= 0 }
  }

  Ratios {
    answers: answer_pairs(pairs, values, scans, limit, comparison),
    rejected_joins: take spectrum.rejected_joins,
    contradictions: [],
  }
}

pub fn checked_ratios(
  scans: Scans,
  limit: LinearLimit,
  comparison: Comparison,
  pairs: [Pair],
) -> Ratios {
  require not scans.is_empty()

  spec run = check(scans, limit, comparison)
  spec run_values = values_of(run.segments, comparison)

  claim result.rejected_joins == run.rejected_joins and result.contradictions == run.contradictions
  claim are_right_answers(result.answers, pairs, run_values, scans, limit, comparison)
  claim are_printed_quotients(result.answers, pairs, run.segments)
  claim blames_a_join_only_if_one_was_refused(result)

  // No ratio hides a contradiction.
  claim every i, pair in pairs {
    if result.answers[i] is :ratio(_) {
      is_uncontradicted(run.segments, pair.first) and is_uncontradicted(run.segments, pair.second)
    }
  }

  // No ratio is a division by what may be just noise.
  claim every i, pair in pairs {
    if result.answers[i] is :ratio(_) { is_over_noise(run.segments, pair.second, comparison) }
  }

  spectrum = check(scans, limit, comparison)
  values = values_of(spectrum.segments, comparison)
  Ratios {
    answers: answer_pairs(pairs, values, scans, limit, comparison),
    rejected_joins: take spectrum.rejected_joins,
    contradictions: take spectrum.contradictions,
  }
}

// A point of either kind of spectrum.
trait RunPoint {
  as_checked(self) -> CheckedPoint

  // The value that a user would divide by hand, if this point is at that wavelength and has one.
  spec printed_at(self, wavelength: Wavelength) -> Absorbance?
}

Point is RunPoint {
  // A plain run corrects nothing and checks nothing.
  fn as_checked(self) -> CheckedPoint {
    claim result.wavelength == @wavelength and result.value?.choice == @choice
    claim if result.value is some(value) {
      value.corrected == value.choice.normalized and value.verdict == :unchecked
    }

    value = @choice.map(choice => CheckedValue {
      choice,
      corrected: choice.normalized,
      verdict: :unchecked,
    })

    CheckedPoint { wavelength: @wavelength, value }
  }

  spec fn printed_at(self, wavelength: Wavelength) -> Absorbance? {
    if @wavelength == wavelength { @choice?.normalized } else { none }
  }
}

CheckedPoint is RunPoint {
  fn as_checked(self) -> CheckedPoint {
    claim result == self

    self
  }

  spec fn printed_at(self, wavelength: Wavelength) -> Absorbance? {
    if @wavelength == wavelength { @value?.corrected } else { none }
  }
}

// Returns a spectrum's values by their wavelengths.
fn values_of<P: RunPoint>(segments: [List<P>], comparison: Comparison) -> Values {
  claim every points in segments {
    every point in points { result.has(point.as_checked().wavelength) }
  }

  claim every wavelength, entry in result {
    any segment, points in segments {
      any point in points {
        is_entry_of(wavelength, entry, point.as_checked(), segment, comparison)
      }
    }
  }

  // This follows from the claim above, but the prover needs it to find the two values of a ratio.
  claim every wavelength, entry in result {
    if entry is some(value) { is_printed(segments, wavelength, value.absorbance) }
  }

  var values: Values = Map()
  for segment, points in segments {
    for point in points {
      checked = point.as_checked()
      values[checked.wavelength] = checked.value.map(value => Value {
        segment,
        pathlength: value.choice.pathlength,
        absorbance: value.corrected,
        is_contradicted: value.verdict is :contradicted(..),
        is_within_noise: comparison.is_within_noise(value.choice.reading, value.choice.pathlength),
      })
    }
  }

  values
}

// Whether a wavelength and its entry say just what this point does.
spec fn is_entry_of(
  wavelength: Wavelength,
  entry: Value?,
  point: CheckedPoint,
  segment: Int,
  comparison: Comparison,
) -> Bool {
  if point.wavelength != wavelength { return false }
  value = entry else return point.value is none
  point.value is some(checked)
    and value.segment == segment
    and value.pathlength == checked.choice.pathlength
    and value.absorbance == checked.corrected
    and value.is_contradicted == (checked.verdict is :contradicted(..))
    and value.is_within_noise
      == (checked.choice.reading - baseline_of(comparison, value.pathlength) <= comparison.noise)
}

spec fn blames_a_join_only_if_one_was_refused(ratios: Ratios) -> Bool {
  every answer in ratios.answers {
    if answer is :no_ratio(:not_joined(..)) { not ratios.rejected_joins.is_empty() }
  }
}

// Whether each ratio is what would be worked out by hand from the printed spectrum.
spec fn are_printed_quotients<P: RunPoint>(
  answers: [Answer],
  pairs: [Pair],
  segments: [List<P>],
) -> Bool {
  every i, pair in pairs {
    if answers[i] is :ratio(ratio) {
      any first: Absorbance {
        any second: Absorbance {
          is_printed(segments, pair.first, first)
            and is_printed(segments, pair.second, second)
            and is_quotient(ratio, first, second)
        }
      }
    }
  }
}

spec fn is_printed<P: RunPoint>(segments: [List<P>], at: Wavelength, value: Absorbance) -> Bool {
  any points in segments {
    any point in points { point.printed_at(at) == value }
  }
}

spec fn is_uncontradicted(segments: [List<CheckedPoint>], at: Wavelength) -> Bool {
  any points in segments {
    any point in points {
      point.wavelength == at and point.value?.verdict is some(:confirmed(..) | :unchecked)
    }
  }
}

spec fn is_over_noise(
  segments: [List<CheckedPoint>],
  at: Wavelength,
  comparison: Comparison,
) -> Bool {
  any points in segments {
    any point in points {
      point.wavelength == at
        and point.value?.choice is some(choice)
        and choice.reading > baseline_of(comparison, choice.pathlength) + comparison.noise
    }
  }
}
