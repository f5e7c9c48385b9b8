test "a quotient goes to the nearest thousandth, and a half to the even digit" {
  expect divide(25.5, 14) == 1.821
  expect divide(25, 13.5) == 1.852
  expect divide(0.2001, 0.2) == 1
  expect divide(0.2003, 0.2) == 1.002
  expect divide(-0.2001, 0.2) == -1
  expect divide(-0.2003, 0.2) == -1.002
}

test "a quotient is judged too large once it's rounded, on either side of zero" {
  sign = each(1, -1)
  expect divide(Absorbance(1_000_000.0005) * sign, 1) == Ratio(Quotient(1_000_000) * sign)
  expect divide(Absorbance(1_000_000.000501) * sign, 1) is none
}

test "the largest values that a spectrum can have don't overflow" {
  expect divide(9_000_000_000_000, 9_000_000_000_000) == 1
  expect divide(-9_000_000_000_000, 9_000_000) == -1_000_000
  expect divide(each(9_000_000_000_000, -9_000_000_000_000), 0.000001) is none
}

// Answers one pair, for a spectrum that has no value at 250 nm.
fn answer(first: Wavelength, second: Wavelength) -> Answer {
  var values: Values = Map.of_pairs([(250, none)])
  rows: List<(Wavelength, Absorbance)> = [(260, 2), (280, 0.000001), (300, -1), (340, 0)]
  for (wavelength, absorbance) in rows {
    values[wavelength] = Value { segment: 0, pathlength: 1000, absorbance }
  }

  answer_pairs([Pair { first, second }], values, Map(), 1.5, Comparison { tolerance: 0.1 })[0]
}

test "a ratio may be zero or negative" {
  expect answer(340, 260) == :ratio(0)
  expect answer(300, 260) == :ratio(-0.5)
}

test "a pair gets the first reason that applies" {
  expect answer(255, each(250, 256, 260, 340)) == :no_ratio(:not_in_spectrum(255))
  expect answer(250, each(255, 260, 340)) == :no_ratio(:no_value(250))
  expect answer(260, 255) == :no_ratio(:not_in_spectrum(255))
  expect answer(260, 250) == :no_ratio(:no_value(250))
  expect answer(each(260, 300), 300) == :no_ratio(:not_over_zero(300))
  expect answer(each(260, 340), 340) == :no_ratio(:not_over_zero(340))
  expect answer(260, 280) == :no_ratio(:too_large)
}

// Divides 30 by 10, each with this segment and pathlength. 1000 µm and 200 µm agree, 50 µm
// disagrees with both, and 2000 µm has no overlap with any.
fn thirty_over_ten(first: (Size, Micrometres), second: (Size, Micrometres)) -> Answer {
  scans: Scans = Map.of_pairs([
    (2000, Map.of_pairs([(300, 2)])),
    (1000, Map.of_pairs([(300, 1)])),
    (200, Map.of_pairs([(300, 0.2)])),
    (50, Map.of_pairs([(300, 0.04)])),
  ])

  var values: Values = Map()
  values[260] = Value { segment: first.0, pathlength: first.1, absorbance: 30 }
  values[280] = Value { segment: second.0, pathlength: second.1, absorbance: 10 }
  pair = Pair { first: 260, second: 280 }
  answer_pairs([pair], values, scans, 1.5, Comparison { tolerance: 0.1 })[0]
}

test "pathlengths that can't be joined give no ratio across a cut" {
  expect thirty_over_ten((0, 50), (1, 1000)) == :no_ratio(:not_joined(50, 1000))
  expect thirty_over_ten((2, 200), (0, 50)) == :no_ratio(:not_joined(200, 50))
  expect thirty_over_ten((0, 200), (1, 2000)) == :no_ratio(:not_joined(200, 2000))
}

test "a cut doesn't matter to one pathlength, two that agree, or values on one side of it" {
  expect thirty_over_ten((0, 50), (2, 50)) == :ratio(3)
  expect thirty_over_ten((0, 200), (2, 1000)) == :ratio(3)
  expect thirty_over_ten((1, 50), (1, 1000)) == :ratio(3)
}
