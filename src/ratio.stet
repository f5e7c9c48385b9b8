// Divides one value of a spectrum by another, as for A260/A280.

import ./comparison { Comparison }
import ./overlap { find_mismatch }
import ./scans { Absorbance, LinearLimit, Micrometres, Scans, Wavelength }

// The wavelengths of a ratio, which is the value at `first` divided by the value at `second`.
pub data Pair { first: Wavelength, second: Wavelength }

pub type Quotient = Decimal(3)

pub type Ratio = Quotient where -1_000_000 <= it <= 1_000_000

// What a pair is given.
pub type Answer =
  // The quotient of the two values, to the nearest thousandth. A half goes to the even digit.
  | ratio(Ratio)
  | no_ratio(Reason)

// Why a pair has no ratio. It's the first of these that applies, though the first wavelength is
// looked at for both of the first two before the second wavelength is.
pub type Reason =
  | not_in_spectrum(wavelength: Wavelength)
  // No pathlength is under the limit here.
  | no_value(wavelength: Wavelength)
  // The second wavelength's value is 0 or negative.
  | not_over_zero(wavelength: Wavelength)
  // Once it's rounded, the quotient is further from zero than 1,000,000.
  | too_large
  // The spectrum is cut between the two values, and their pathlengths don't agree. A ratio would
  // join them in one number.
  | not_joined(first: Micrometres, second: Micrometres)

Reason is Shown {
  fn text(self) -> Text {
    match self {
      :not_in_spectrum(wavelength) => "{wavelength} nm isn't in the spectrum"
      :no_value(wavelength) => "{wavelength} nm has no value"
      :not_over_zero(wavelength) => "the value at {wavelength} nm isn't over 0"
      :too_large => "the ratio is too large"
      :not_joined(first, second) => "{first} µm can't be joined to {second} µm"
    }
  }
}

// What a ratio needs to know of one value in a spectrum.
pub data Value { segment: Size, pathlength: Micrometres, absorbance: Absorbance }

// Each wavelength of a spectrum, and its value if it has one.
pub type Values = Map<Wavelength, Value?>

// Whether each two pathlengths agree, for those that have been compared.
type Compared = Map<(Micrometres, Micrometres), Bool>

// `values` has to be the spectrum that the other arguments give.
pub fn answer_pairs(
  pairs: [Pair],
  values: Values,
  scans: Scans,
  limit: LinearLimit,
  comparison: Comparison,
) -> List<Answer> {
  // A comparison reads a whole scan, so each one is remembered.
  var answers = List<Answer>(), compared: Compared = Map()
  for pair in pairs {
    answers.push(answer_pair(pair, values, scans, limit, comparison, edit compared))
  }

  answers
}

fn answer_pair(
  pair: Pair,
  values: Values,
  scans: Scans,
  limit: LinearLimit,
  comparison: Comparison,
  edit compared: Compared,
) -> Answer {
  at_first = values.get(pair.first) else return :no_ratio(:not_in_spectrum(pair.first))
  first = at_first else return :no_ratio(:no_value(pair.first))
  at_second = values.get(pair.second) else return :no_ratio(:not_in_spectrum(pair.second))
  second = at_second else return :no_ratio(:no_value(pair.second))
  if second.absorbance <= 0 { return :no_ratio(:not_over_zero(pair.second)) }
  ratio = divide(first.absorbance, second.absorbance) else return :no_ratio(:too_large)

  (a, b) = (first.pathlength, second.pathlength)
  if first.segment == second.segment or a == b { return :ratio(ratio) }
  agrees =
    compared.get_or_insert_by((a, b), () => find_mismatch(scans, a, b, limit, comparison) is none)
  if agrees { :ratio(ratio) } else { :no_ratio(:not_joined(a, b)) }
}

// Returns none if the quotient is too large.
fn divide(first: Absorbance, second: Absorbance) -> Ratio? {
  require second > 0

  Ratio.of(try Quotient.from_ratio(first.units, second.units, :half_even))
}
