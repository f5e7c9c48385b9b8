// The owner's cases for ratios. The limit is always 1.5.

import system { FakeDisk }
import ../pathlength { check_folder, checked_folder_ratios, folder_ratios, normalize_folder }
import ../src/baseline { BaselineProblem, BaselineRange }
import ../src/folder { Problem }
import ../src/ratio { Pair }
import ../src/ratio_run { Ratios }
import ../src/scans { Wavelength }
import ./helpers { write_scan }

with Fs, Disk, FileInfo, FileControl = FakeDisk.new()

fn write_purity_folder() {
  write_scan(1000, "230 1.25, 260 2.55, 280 1.4, 340 0.05")
  write_scan(200, "230 0.25, 260 0.51, 280 0.28, 340 0.01")
}

fn over(first: Wavelength, second: Wavelength) -> Pair { Pair { first, second } }

fn plain(pairs: [Pair]) -> Ratios { folder_ratios("drop", 1.5, 0.1, pairs) }

fn checked(pairs: [Pair]) -> Ratios {
  checked_folder_ratios("drop", 1.5, 0.1, 3, 0.008, BaselineRange { from: 330, to: 350 }, pairs)
}

fn texts(ratios: Ratios) -> List<Text> {
  ratios.answers.map(answer => match answer {
    :ratio(ratio) => "{ratio}"
    :no_ratio(reason) => "{reason}"
  })
}

test "a plain run gives both purity ratios" {
  write_purity_folder()
  expect plain([over(260, 280), over(260, 230)])
    == Ratios { answers: [:ratio(1.821), :ratio(2.04)], rejected_joins: [], contradictions: [] }
}

test "a checked run divides corrected values, whatever the drift" {
  write_purity_folder()
  if each(false, true) { write_scan(200, "230 0.3, 260 0.56, 280 0.33, 340 0.06") }
  expect checked([over(260, 280), over(260, 230)])
    == Ratios { answers: [:ratio(1.852), :ratio(2.083)], rejected_joins: [], contradictions: [] }
}

test "each pair is answered in its turn, even after a reason or as a repeat" {
  write_purity_folder()
  pairs = [over(260, 340), over(340, 260), over(260.5, 280), over(260, 260), over(260, 260)]
  expect texts(checked(pairs)) == [
    "the value at 340.000 nm isn't over 0",
    "0.000",
    "260.500 nm isn't in the spectrum",
    "1.000",
    "1.000",
  ]
  expect checked([]).answers.is_empty()
}

test "halves go to the even digit, and the first wavelength is looked at first" {
  write_scan(10_000, "250 1.5, 260 0.2001, 270 0.2003, 280 0.2, 300 -0.01, 310 -0.0001")
  expect texts(plain([over(260, 280), over(270, 280), over(300, 280), over(310, 280)]))
    == ["1.000", "1.002", "-0.050", "0.000"]
  expect texts(plain([over(280, 300), over(250, 255), over(255, 250)])) == [
    "the value at 300.000 nm isn't over 0",
    "250.000 nm has no value",
    "255.000 nm isn't in the spectrum",
  ]
}

test "values are divided as they're printed" {
  write_scan(30_000, "260 0.000005, 280 0.000004, 300 0.000001")
  pairs = [over(260, 280), over(260, 300)]
  expect texts(each(plain(pairs), checked_folder_ratios("drop", 1.5, 0.1, 0, 0, none, pairs)))
    == ["2.000", "the value at 300.000 nm isn't over 0"]
}

test "a ratio may be a million, and no more" {
  write_scan(10_000, "260 1, 270 1.000001, 280 0.000001")
  expect texts(plain([over(260, 280), over(270, 280)])) == ["1000000.000", "the ratio is too large"]
}

test "a folder or a range that gives no spectrum gives no ratios" {
  write_purity_folder()
  pairs = [over(260, 280)]
  peak = BaselineRange { from: 260, to: 340 }
  expect checked_folder_ratios(
    "drop",
    1.5,
    0.1,
    0,
    0,
    peak,
    pairs,
  ) fails BaselineProblem.over_limit(1000, 260)

  write_scan(50, "261 0.1")
  expect plain(pairs) fails Problem.no_common_wavelength
  expect checked(pairs) fails Problem.no_common_wavelength

  Fs.write_file("drop/50.scan", "pathlength_um 50\n260 0.1")
  expect plain(pairs) fails Problem.invalid_file("50.scan", 3, :no_end)
  expect checked(pairs) fails Problem.invalid_file("50.scan", 3, :no_end)
}

test "a refused join is reported, and no ratio puts its two pathlengths together" {
  write_purity_folder()
  write_scan(200, "230 0.2, 260 0.41, 280 0.22, 340 0.01")
  pairs = [over(260, 280), over(230, 260), over(230, 280), over(260, 340)]
  refused = ["200 µm can't be joined to 1000 µm", "1000 µm can't be joined to 200 µm"]

  expect texts(plain(pairs)) == [refused[0], refused[1], "0.893", refused[0]]
  expect plain(pairs).rejected_joins == normalize_folder("drop", 1.5, 0.1).rejected_joins

  // 230 and 280 nm are contradicted, but every other reason comes before that one.
  expect texts(checked(pairs)) == [
    refused[0],
    refused[1],
    "the value at 230.000 nm is contradicted",
    "the value at 340.000 nm isn't over 0",
  ]
  spectrum = check_folder("drop", 1.5, 0.1, 3, 0.008, BaselineRange { from: 330, to: 350 })
  expect spectrum.rejected_joins.size == 2 and spectrum.contradictions.size == 1
  expect checked(pairs).rejected_joins == spectrum.rejected_joins
  expect checked(pairs).contradictions == spectrum.contradictions
}

fn strict(range: BaselineRange?, pairs: [Pair]) -> Ratios {
  checked_folder_ratios("drop", 1.5, 0, 3, 0.008, range, pairs)
}

test "a contradicted value gives no ratio, and the first wavelength is looked at first" {
  write_scan(1000, "260 1.45, 270 1.45, 280 1.1")
  write_scan(200, "260 0.44, 270 0.4, 280 0.22")
  expect texts(strict(none, [over(260, 280), over(280, 260), over(270, 260), over(280, 280)])) == [
    "the value at 260.000 nm is contradicted",
    "the value at 260.000 nm is contradicted",
    "the value at 270.000 nm is contradicted",
    "1.000",
  ]
}

test "the second reading, less its baseline, has to be over the noise at any pathlength" {
  write_scan(each(50, 1000, 20_000), "260 0.066, 270 0.058001, 280 0.058, 340 0.05")
  pairs = [over(260, 280), over(260, 270), over(280, 260), over(260, 340)]
  expect texts(strict(BaselineRange { from: 330, to: 350 }, pairs)) == [
    "the value at 280.000 nm is within the noise",
    "2.000",
    "0.500",
    "the value at 340.000 nm isn't over 0",
  ]
}

test "being within the noise is the last reason of all" {
  write_scan(1000, "260 1.4, 270 0.001, 280 0.001, 290 0.000001")
  write_scan(200, "260 0.44, 270 0.1, 280 0, 290 0")
  expect texts(strict(none, [over(260, 290), over(260, 280), over(280, 270), over(280, 280)])) == [
    "the ratio is too large",
    "the value at 260.000 nm is contradicted",
    "the value at 270.000 nm is contradicted",
    "the value at 280.000 nm is within the noise",
  ]
}
