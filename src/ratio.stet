// Divides one value of a spectrum by another, as for A260/A280.

import ./comparison { Comparison }
import ./overlap { agree, find_mismatch }
import ./scans { Absorbance, LinearLimit, Micrometres, Scans, Wavelength }

// The wavelengths of a ratio, which is the value at `first` divided by the value at `second`.
pub data Pair { first: Wavelength, second: Wavelength }

pub type Quotient = Decimal(3)

pub type Ratio = Quotient where -1_000_000 <= it <= 1_000_000

// What a pair is given.
pub type Answer =
  // The quotient of the two values, to the nearest thousandth. A half goes to the even digit.
  | ratio(Ratio)
  | no_ratio(Reason)

// Why a pair has no ratio. It's the first of these that applies. The first two are both tried on
// the first wavelength, and then on the second.
pub type Reason =
  | not_in_spectrum(wavelength: Wavelength)
  // No pathlength is under the limit here.
  | no_value(wavelength: Wavelength)
  // The second wavelength's value is 0 or negative.
  | not_over_zero(wavelength: Wavelength)
  // Once it's rounded, the quotient is further from zero than 1,000,000.
  | too_large
  // The spectrum is cut between the two values, and their pathlengths don't agree. A ratio would
  // join them in one number.
  | not_joined(first: Micrometres, second: Micrometres)
  // A checked run contradicts the value here. The first wavelength is looked at before the second.
  | contradicted(wavelength: Wavelength)
  // In a checked run, the second wavelength's reading, less its baseline, is no more than the
  // noise.
  | within_noise(wavelength: Wavelength)

Reason is Shown {
  fn text(self) -> Text {
    match self {
      :not_in_spectrum(wavelength) => "{wavelength} nm isn't in the spectrum"
      :no_value(wavelength) => "{wavelength} nm has no value"
      :not_over_zero(wavelength) => "the value at {wavelength} nm isn't over 0"
      :too_large => "the ratio is too large"
      :not_joined(first, second) => "{first} µm can't be joined to {second} µm"
      :contradicted(wavelength) => "the value at {wavelength} nm is contradicted"
      :within_noise(wavelength) => "the value at {wavelength} nm is within the noise"
    }
  }
}

// What a ratio needs to know of one value in a spectrum.
pub data Value {
  segment: Size,
  pathlength: Micrometres,
  absorbance: Absorbance,
  // Only a checked run can find these.
  is_contradicted: Bool = false,
  is_within_noise: Bool = false,
}

// Each wavelength of a spectrum, and its value if it has one.
pub type Values = Map<Wavelength, Value?>

// Whether each two pathlengths agree, for those that have been compared.
type Compared = Map<(Micrometres, Micrometres), Bool>

// `values` has to be the spectrum that the other arguments give.
pub fn answer_pairs(
  pairs: [Pair],
  values: Values,
  scans: Scans,
  limit: LinearLimit,
  comparison: Comparison,
) -> List<Answer> {
  proved require has_scan_for_each_value(values, scans)

  claim are_right_answers(result, pairs, values, scans, limit, comparison)

  // A comparison reads a whole scan, so each one is remembered.
  var answers = List<Answer>(), compared: Compared = Map()
  for pair in pairs {
    answers.push(answer_pair(pair, values, scans, limit, comparison, edit compared))
  }

  answers
}

fn answer_pair(
  pair: Pair,
  values: Values,
  scans: Scans,
  limit: LinearLimit,
  comparison: Comparison,
  edit compared: Compared,
) -> Answer {
  proved require has_scan_for_each_value(values, scans),
    is_rightly_remembered(compared, scans, limit, comparison)

  claim is_right_answer(result, pair, values, scans, limit, comparison)
  claim is_rightly_remembered(compared, scans, limit, comparison)

  at_first = values.get(pair.first) else return :no_ratio(:not_in_spectrum(pair.first))
  first = at_first else return :no_ratio(:no_value(pair.first))
  at_second = values.get(pair.second) else return :no_ratio(:not_in_spectrum(pair.second))
  second = at_second else return :no_ratio(:no_value(pair.second))
  if second.absorbance <= 0 { return :no_ratio(:not_over_zero(pair.second)) }
  ratio = divide(first.absorbance, second.absorbance) else return :no_ratio(:too_large)

  (a, b) = (first.pathlength, second.pathlength)
  is_joined = first.segment == second.segment
    or a == b
    or compared.get_or_insert_by(
      (a, b),
      () => find_mismatch(scans, a, b, limit, comparison) is none,
    )
  if not is_joined { return :no_ratio(:not_joined(a, b)) }

  if first.is_contradicted { return :no_ratio(:contradicted(pair.first)) }
  if second.is_contradicted { return :no_ratio(:contradicted(pair.second)) }
  if second.is_within_noise { return :no_ratio(:within_noise(pair.second)) }
  :ratio(ratio)
}

// Returns none if the quotient is too large.
fn divide(first: Absorbance, second: Absorbance) -> Ratio? {
  require second > 0

  claim match result {
    some(ratio) => is_quotient(ratio, first, second)
    none => is_too_large(first, second)
  }

  Ratio.of(try Quotient.from_ratio(first.units, second.units, :half_even))
}

spec fn has_scan_for_each_value(values: Values, scans: Scans) -> Bool {
  every _, entry in values {
    if entry is some(value) { scans.has(value.pathlength) }
  }
}

spec fn is_rightly_remembered(
  compared: Compared,
  scans: Scans,
  limit: LinearLimit,
  comparison: Comparison,
) -> Bool {
  every key, agrees in compared { agrees == agree(scans, key.0, key.1, limit, comparison) }
}

// Whether each pair has one answer, in its place, and that's right for the pair by itself.
pub spec fn are_right_answers(
  answers: [Answer],
  pairs: [Pair],
  values: Values,
  scans: Scans,
  limit: LinearLimit,
  comparison: Comparison,
) -> Bool {
  answers.size == pairs.size and every i, pair in pairs {
    is_right_answer(answers[i], pair, values, scans, limit, comparison)
  }
}

// Whether `answer` is the first reason that applies, or else the ratio.
spec fn is_right_answer(
  answer: Answer,
  pair: Pair,
  values: Values,
  scans: Scans,
  limit: LinearLimit,
  comparison: Comparison,
) -> Bool {
  if not values.has(pair.first) { return answer == :no_ratio(:not_in_spectrum(pair.first)) }
  first = values[pair.first] else return answer == :no_ratio(:no_value(pair.first))
  if not values.has(pair.second) { return answer == :no_ratio(:not_in_spectrum(pair.second)) }
  second = values[pair.second] else return answer == :no_ratio(:no_value(pair.second))

  if not (second.absorbance > 0) {
    answer == :no_ratio(:not_over_zero(pair.second))
  } else if is_too_large(first.absorbance, second.absorbance) {
    answer == :no_ratio(:too_large)
  } else if first.segment != second.segment
      and first.pathlength != second.pathlength
      and not agree(scans, first.pathlength, second.pathlength, limit, comparison) {
    answer == :no_ratio(:not_joined(first.pathlength, second.pathlength))
  } else if first.is_contradicted {
    answer == :no_ratio(:contradicted(pair.first))
  } else if second.is_contradicted {
    answer == :no_ratio(:contradicted(pair.second))
  } else if second.is_within_noise {
    answer == :no_ratio(:within_noise(pair.second))
  } else {
    answer is :ratio(ratio) and is_quotient(ratio, first.absorbance, second.absorbance)
  }
}

// Whether `ratio` is first / second to the nearest thousandth, and is even if that's a tie.
pub spec fn is_quotient(ratio: Ratio, first: Absorbance, second: Absorbance) -> Bool {
  twice_error = 2 * (ratio.units * second.units - first.units * 1000).abs()
  second > 0
    and (twice_error < second.units or (twice_error == second.units and ratio.units % 2 == 0))
}

// Whether first / second is further from zero than 1,000,000.0005, which itself rounds to a
// million.
spec fn is_too_large(first: Absorbance, second: Absorbance) -> Bool {
  first.units.abs() * 10_000 > second.units * 10_000_000_005
}
