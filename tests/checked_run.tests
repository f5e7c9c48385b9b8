// The owner's cases for a checked run. The limit is always 1.5.

import system { FakeDisk }
import ../pathlength { check_folder }
import ../src/baseline { BaselineProblem, BaselineRange }
import ../src/checked { CheckedPoint, CheckedSpectrum, Summary }
import ../src/scans { Absorbance, Noise, Share, Tolerance, Wavelength }
import ./helpers { write_scan }

with Fs, Disk, FileInfo, FileControl = FakeDisk.new()

fn write_drift_folder() {
  write_scan(1000, "250 1.25, 260 2.9, 270 1.05, 330 0.04, 340 0.06")
  write_scan(200, "250 0.23, 260 0.59, 270 0.19, 330 -0.01, 340 -0.01")
}

fn run(tolerance: Tolerance, share: Share, noise: Noise) -> CheckedSpectrum {
  check_folder("drop", 1.5, tolerance, share, noise, none)
}

fn run_with_baseline(from: Wavelength, to: Wavelength) -> CheckedSpectrum {
  check_folder("drop", 1.5, 0.1, 0, 0, BaselineRange { from, to })
}

fn short(value: Absorbance) -> Text { value.text().without_trailing_zeros() }

// The wavelength, the pathlength, the value, the corrected value and the verdict.
fn row(point: CheckedPoint) -> Text {
  at = point.wavelength.text().without_trailing_zeros()
  value = point.value else return at
  verdict = match value.verdict {
    :confirmed(witness, corrected) => "confirmed {witness} {short(corrected)}"
    :contradicted(witness, some(corrected)) => "contradicted {witness} {short(corrected)}"
    :contradicted(witness, none) => "contradicted {witness}"
    :unchecked => "unchecked"
  }

  choice = value.choice
  "{at} {choice.pathlength} {short(choice.normalized)} {short(value.corrected)} {verdict}"
}

fn rows(spectrum: CheckedSpectrum) -> List<List<Text>> {
  spectrum.segments.map(segment => segment.map(row))
}

// The wavelength and the two values that each refusal gives.
fn refusals(spectrum: CheckedSpectrum) -> List<(Wavelength, Absorbance, Absorbance)> {
  spectrum.rejected_joins.map(join => {
    :disagreement(at, before, after) = join.mismatch else panic("every case has an overlap")
    (at, before, after)
  })
}

fn against_1000(count: Size, lowest: Wavelength, highest: Wavelength) -> Summary {
  Summary { pathlength: 1000, witness: 200, count, lowest, highest }
}

test "baselines take the drift out, however much there is" {
  write_drift_folder()
  has_more_drift = each(false, true)
  if has_more_drift {
    write_scan(200, "250 0.33, 260 0.69, 270 0.29, 330 0.09, 340 0.09")
  }

  spectrum = run_with_baseline(330, 340)
  expect spectrum.rejected_joins.is_empty() and spectrum.contradictions.is_empty()
  expect rows(spectrum) == [
    [
      "250 1000 12.5 12 confirmed 200 12",
      "260 200 {if has_more_drift { "34.5" } else { "29.5" }} 30 unchecked",
      "270 1000 10.5 10 confirmed 200 10",
      "330 1000 0.4 -0.1 confirmed 200 0",
      "340 1000 0.6 0.1 confirmed 200 0",
    ],
  ]
}

test "with no range, the drift contradicts values and cuts the spectrum" {
  write_drift_folder()
  spectrum = run(0.1, 0, 0)
  expect rows(spectrum) == [
    ["250 1000 12.5 12.5 contradicted 200 11.5"],
    ["260 200 29.5 29.5 unchecked"],
    [
      "270 1000 10.5 10.5 contradicted 200 9.5",
      "330 1000 0.4 0.4 contradicted 200 -0.5",
      "340 1000 0.6 0.6 contradicted 200 -0.5",
    ],
  ]
  expect refusals(spectrum) == [(340, 0.6, -0.5), (340, -0.5, 0.6)]
  expect spectrum.contradictions == [against_1000(4, 250, 340)]
}

test "a difference that's right on the allowance is confirmed" {
  write_scan(1000, "260 0.9")
  write_scan(200, "260 0.2")
  expect rows(run(0.1, 3, 0.01)) == [["260 1000 9 9 confirmed 200 10"]]

  spectrum = each(run(0.1, 2.99, 0.01), run(0.1, 3, 0.009999))
  expect rows(spectrum) == [["260 1000 9 9 contradicted 200 10"]]
  expect spectrum.contradictions == [against_1000(1, 260, 260)]
}

test "a witness contradicts by disagreeing, or by being at the limit" {
  write_scan(1000, "250 1.2, 260 1.4, 270 1.4, 280 1.6")
  write_scan(200, "250 0.24, 260 0.6, 270 1.5, 280 1.6")
  write_scan(50, "250 0.06, 260 0.07, 270 0.07, 280 1.5")

  spectrum = run(0.1, 3, 0.008)
  expect rows(spectrum) == [
    [
      "250 1000 12 12 confirmed 200 12",
      "260 1000 14 14 contradicted 200 30",
      "270 1000 14 14 contradicted 200",
      "280",
    ],
  ]
  expect spectrum.contradictions == [against_1000(2, 260, 270)]
}

test "a refusal gives the wavelength that's furthest over its allowance" {
  write_scan(1000, "250 1.4, 260 2.9, 300 0.1")
  write_scan(200, "250 0.3, 260 0.6, 300 0.03")
  expect refusals(run(0, 6, 0)) == [(300, 1, 1.5), (300, 1.5, 1)]
  expect rows(run(0.41, 6, 0)) == [
    [
      "250 1000 14 14 confirmed 200 15",
      "260 200 30 30 unchecked",
      "300 1000 1 1 confirmed 200 1.5",
    ],
  ]
}

test "a baseline is rounded down, and the limit applies to readings as measured" {
  write_scan(1000, "260 1.5, 270 1.4, 330 -0.2, 335 1.7, 340 -0.200001")
  write_scan(200, "260 0.54, 270 0.52, 330 0.2, 340 0.2")
  expect rows(run_with_baseline(330, 340)) == [
    [
      "260 200 27 17 unchecked",
      "270 1000 14 16.00001 confirmed 200 16",
      "330 1000 -2 0.00001 confirmed 200 0",
      "340 1000 -2.00001 0 confirmed 200 0",
    ],
  ]
}

test "a range fails if it takes in the peak, or has no wavelength" {
  write_drift_folder()
  expect run_with_baseline(260, 340) fails BaselineProblem.over_limit(1000, 260)
  expect run_with_baseline(331, 339) fails BaselineProblem.no_wavelength
}

test "a range may be one wavelength" {
  write_drift_folder()
  spectrum = run_with_baseline(340, 340)
  expect rows(spectrum) == [
    ["250 1000 12.5 11.9 confirmed 200 12"],
    ["260 200 29.5 30 unchecked"],
    [
      "270 1000 10.5 9.9 confirmed 200 10",
      "330 1000 0.4 -0.2 contradicted 200 0",
      "340 1000 0.6 0 confirmed 200 0",
    ],
  ]
  expect refusals(spectrum) == [(330, -0.2, 0), (330, 0, -0.2)]
  expect spectrum.contradictions == [against_1000(1, 330, 330)]
}

test "a longer pathlength that's over the limit contradicts a value that's too low for that" {
  write_scan(1000, "260 2.55, 280 1.4")
  write_scan(200, "260 0.2, 280 0.28")
  write_scan(50, "260 0.05, 280 0.07")

  spectrum = run(0, 3, 0.008)
  expect rows(spectrum) == [["260 200 10 10 contradicted 1000", "280 1000 14 14 confirmed 200 14"]]
  expect spectrum.contradictions
    == [Summary { pathlength: 200, witness: 1000, count: 1, lowest: 260, highest: 260 }]
}
