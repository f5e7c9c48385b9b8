// Makes a run's spectrum, and answers pairs of wavelengths from it.

import ./checked { CheckedPoint, Summary, check }
import ./comparison { Comparison }
import ./ratio { Answer, Pair, Value, Values, answer_pairs }
import ./scans { LinearLimit, Scans, Tolerance }
import ./spectrum { Point, RejectedJoin, normalize }

// A run's ratios, and the disagreements in the whole of its spectrum.
pub data Ratios {
  // One for each pair, in the order that they were asked.
  answers: List<Answer>,
  rejected_joins: List<RejectedJoin>,
  // A plain run has no verdicts, so it leaves this empty.
  contradictions: List<Summary>,
}

pub fn plain_ratios(
  scans: Scans,
  limit: LinearLimit,
  tolerance: Tolerance,
  pairs: [Pair],
) -> Ratios {
  require not scans.is_empty()

  comparison = Comparison { tolerance }
  spectrum = normalize(scans, limit, comparison)
  answers = answer_pairs(pairs, plain_values(spectrum.segments), scans, limit, comparison)
  Ratios { answers, rejected_joins: take spectrum.rejected_joins, contradictions: [] }
}

pub fn checked_ratios(
  scans: Scans,
  limit: LinearLimit,
  comparison: Comparison,
  pairs: [Pair],
) -> Ratios {
  require not scans.is_empty()

  spectrum = check(scans, limit, comparison)
  Ratios {
    answers: answer_pairs(pairs, corrected_values(spectrum.segments), scans, limit, comparison),
    rejected_joins: take spectrum.rejected_joins,
    contradictions: take spectrum.contradictions,
  }
}

fn plain_values(segments: [List<Point>]) -> Values {
  var values: Values = Map()
  for segment, points in segments {
    for point in points {
      values[point.wavelength] = point.choice.map(choice => Value {
        segment,
        pathlength: choice.pathlength,
        absorbance: choice.normalized,
      })
    }
  }

  values
}

fn corrected_values(segments: [List<CheckedPoint>]) -> Values {
  var values: Values = Map()
  for segment, points in segments {
    for point in points {
      values[point.wavelength] = point.value.map(value => Value {
        segment,
        pathlength: value.choice.pathlength,
        absorbance: value.corrected,
      })
    }
  }

  values
}
