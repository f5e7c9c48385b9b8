// Compares the library with slow_model.tests on whole folders. The tests come first, and then the
// helpers that make up drops, run the library, and put its answers in the model's words.
//
// As in the model, absorbances are whole millionths, and wavelengths are whole nanometres.

import random
import system { FakeDisk }
import ../pathlength { check_folder, checked_folder_ratios, folder_ratios, normalize_folder }
import ../src/baseline { BaselineRange }
import ../src/checked { CheckedPoint, CheckedSpectrum }
import ../src/ratio { Pair }
import ../src/ratio_run { Ratios }
import ../src/scans { Absorbance, Micrometres, Percent, Wavelength }
import ../src/spectrum { Point, RejectedJoin }
import ./slow_model { ModelCheck, ModelRun, ModelScan, cell, limit }

with Fs, Disk, FileInfo, FileControl = FakeDisk.new()

// Scans have readings from 1 nm to this.
const last_wavelength = 8

// Readings are made up in steps of this, so that ties are common.
const thousandth = 1000

test "a folder of up to seven scans gives the model's answer" (seed: Int) {
  var rng = random.new(seed)
  compare_with_model(ModelRun { scans: random_drop(edit rng) }, edit rng)
}

test "a low reading on any row gives the model's answer" (seed: Int, depth: u32) {
  var rng = random.new(seed)
  var scans = random_drop(edit rng)
  edit scan = scans[rng.below(scans.size)]
  scan.readings[1 + rng.below(last_wavelength)] = each(-999, -1000, -1001 - Int(depth)) * thousandth
  compare_with_model(ModelRun { scans }, edit rng)
}

test "three scans with any of three wavelengths each give the model's answer" {
  var rng = random.new(0), scans = List<ModelScan>()
  for pathlength in [1000, 200, 50] {
    // The last of the three wavelengths has no value.
    var readings = Map<Int, Int>()
    for i, reading in [pathlength * thousandth, 2 * pathlength * thousandth, limit] {
      if each(true, false) { readings[i + 1] = reading }
    }

    scans.push(ModelScan { pathlength, readings })
  }

  compare_with_model(ModelRun { scans }, edit rng)
}

test "a checked run gives the model's answer, and a plain run's values" (seed: Int) {
  var rng = random.new(seed)
  scans = random_drifting_drop(edit rng)
  check = random_check(edit rng)
  run = ModelRun { scans, check }
  compare_with_model(run, edit rng)
  if not run.problems().is_empty() { return }

  plain = normalize_folder("drop", 1.5, 0.1).segments.flat_map(segment => segment)
  checked = checked_spectrum(check).segments.flat_map(segment => segment)
  expect checked.map(point => (point.wavelength, point.value?.choice))
    == plain.map(point => (point.wavelength, point.choice))
}

test "with a range, moving a whole scan changes no value, verdict or join but by its floor" (
  seed: Int,
) {
  var rng = random.new(seed)
  var scans = random_drifting_drop(edit rng)
  check = ModelCheck { ..random_check(edit rng), range: (last_wavelength - 2, last_wavelength + 1) }
  write_drop(edit scans, edit rng)
  moved = rng.below(scans.size)
  before = lines_without_floor(scans, check, scans[moved].pathlength)

  // The scan moves as far as it can each way, with no reading crossing the limit or reaching -1.
  edit scan = scans[moved]
  readings = scan.readings.values()
  down = readings.map(n => n - if n < limit { -999_999 } else { limit }).min() else return
  up = readings.filter(n => n < limit).map(n => limit - 1 - n).min() else 1_000_000
  amount = each(-down, up, rng.below(down + up + 1) - down)
  for at in scan.readings.keys() { scan.readings[at] += amount }

  write_drop(edit scans, edit rng)
  expect lines_without_floor(scans, check, scans[moved].pathlength) == before
}

test "every pair, in any order, gets the model's answer in both kinds of run" (seed: Int) {
  var rng = random.new(seed)
  var run = ModelRun { scans: random_drifting_drop(edit rng) }
  if each(false, true) { run.check = random_check(edit rng) }
  write_drop(edit run.scans, edit rng)

  var pairs = List.filled_by(last_wavelength.pow(2), n => {
    (1 + n / last_wavelength, 1 + n % last_wavelength)
  })

  rng.shuffle(edit pairs)

  // With these options, `check_folder` fails and refuses joins just as a plain run does.
  check = run.check else ModelCheck { share: 0, noise: 0, range: none }
  ratios = library_ratios(run.check, pairs) catch problem {
    without_ratios = library_lines(check) catch cause { ["{cause}"] }
    expect without_ratios == ["{problem}"]
    return
  }

  answers = ratios.answers.map(answer => match answer {
    :ratio(ratio) => "{ratio.units}"
    :no_ratio(reason) => "{reason}"
  })

  expect answers == pairs.map(((first, second)) => run.answer(first, second))

  spectrum = checked_spectrum(check)
  expect ratios.rejected_joins == spectrum.rejected_joins
  expect ratios.contradictions == if run.check is none { [] } else { spectrum.contradictions }
}

// Expects one of the model's problems if it has any, and otherwise its spectrum.
fn compare_with_model(take run: ModelRun, edit rng: random.Rng) {
  write_drop(edit run.scans, edit rng)
  lines = library_lines(run.check) catch problem {
    expect run.problems().any(start => "{problem}".starts_with(start))
    return
  }

  expect run.problems().is_empty()
  expect lines == run.lines()
}

// --- Making up drops

// Makes up one to seven scans of a drop. Some readings are noisy, on the limit or missing.
fn random_drop(edit rng: random.Rng) -> List<ModelScan> {
  var pathlengths: List<Int> = [20, 50, 100, 200, 500, 1000, 2000]
  rng.shuffle(edit pathlengths)
  at_10_mm = List.filled_by(last_wavelength, _ => 2_500_000 * 2.pow(rng.below(10)))

  pathlengths[..1 + rng.below(pathlengths.size)].map(pathlength => {
    var scan = ModelScan { pathlength, readings: Map() }
    if rng.below(40) == 0 { return scan }

    for i, absorbance in at_10_mm {
      reading = match rng.below(40) {
        0 => continue
        1 => limit
        2 => -thousandth
        3..=8 => absorbance * pathlength / 10_000 + rng.below(3) * thousandth
        else => absorbance * pathlength / 10_000
      }

      scan.readings[i + 1] = reading
    }

    scan
  })
}

// Makes up a drop whose scans have drifted, and which hardly absorbs at its last three wavelengths.
fn random_drifting_drop(edit rng: random.Rng) -> List<ModelScan> {
  var scans = random_drop(edit rng)
  for edit scan in scans {
    drift = rng.below(2) * (rng.below(21) - 10) * thousandth
    for at in scan.readings.keys() {
      if at > last_wavelength - 3 { scan.readings[at] = rng.below(3) * thousandth }
      scan.readings[at] += drift
    }
  }

  scans
}

fn random_check(edit rng: random.Rng) -> ModelCheck {
  from = last_wavelength - rng.below(5)
  ModelCheck {
    share: [0, 1, 300, 10_000][rng.below(4)],
    noise: [0, 0, 1, 8][rng.below(4)] * thousandth,
    range: if rng.below(3) == 0 { none } else { (from, from + rng.below(4)) },
  }
}

// Shuffles each scan's rows, and writes it beside two copies that mustn't be read.
fn write_drop(edit scans: [ModelScan], edit rng: random.Rng) {
  for number, edit scan in scans {
    var rows = scan.readings.map((at, reading) => (at, reading))
    rng.shuffle(edit rows)
    scan.readings = Map.of_pairs(rows)

    lines = rows.map(((at, reading)) => "{at} {Absorbance.units(reading)}\n")
    text = "pathlength_um {scan.pathlength}\n{lines.join("")}end\n"
    Fs.write_file("drop/{number}.scan", text)
    Fs.write_file("drop/{number}.scan.bak", text)
    Fs.write_file("drop/._{number}.scan", text)
  }
}

// --- Running the library on the drop that was written

fn baseline_range(check: ModelCheck) -> BaselineRange? {
  check.range.map(((from, to)) => BaselineRange { from: Wavelength(from), to: Wavelength(to) })
}

fn checked_spectrum(check: ModelCheck) -> CheckedSpectrum {
  (share, noise) = (Percent.units(check.share), Absorbance.units(check.noise))
  check_folder("drop", 1.5, 0.1, share, noise, baseline_range(check))
}

fn library_ratios(check: ModelCheck?, wavelengths: [(Int, Int)]) -> Ratios {
  pairs = wavelengths.map(((a, b)) => Pair { first: Wavelength(a), second: Wavelength(b) })
  options = check else return folder_ratios("drop", 1.5, 0.1, pairs)
  (share, noise) = (Percent.units(options.share), Absorbance.units(options.noise))
  checked_folder_ratios("drop", 1.5, 0.1, share, noise, baseline_range(options), pairs)
}

fn library_lines(check: ModelCheck?) -> List<Text> {
  if check is some(options) { return checked_lines(checked_spectrum(options)) }
  spectrum = normalize_folder("drop", 1.5, 0.1)
  with_cuts(spectrum.segments.map(segment => segment.map(plain_row)), spectrum.rejected_joins)
}

// Returns a checked run's lines, as they'd be if the `moved` pathlength set no floor.
fn lines_without_floor(scans: [ModelScan], check: ModelCheck, moved: Int) -> List<Text> {
  run = ModelRun { scans, check }
  var spectrum = checked_spectrum(check) catch problem { return ["{problem}"] }
  spectrum.contradictions.retain(it => not (it.witness == moved and it.pathlength < moved))
  for edit segment in spectrum.segments {
    for edit point in segment {
      edit value = point.value else continue
      chosen = value.choice.pathlength
      if chosen > moved or value.verdict != :contradicted(Micrometres(moved), none) { continue }

      value.verdict = if run.witness(chosen) is some(witness) {
        at = point.wavelength.units / 1000
        corrected = run.value(witness, at) else panic("it would have contradicted")
        :confirmed(Micrometres(witness.pathlength), Absorbance.units(corrected))
      } else {
        :unchecked
      }
    }
  }

  checked_lines(spectrum)
}

// --- Putting a spectrum in the model's words

// These lines have everything but the readings and the uncorrected values.
fn checked_lines(spectrum: CheckedSpectrum) -> List<Text> {
  rows = spectrum.segments.map(segment => segment.map(checked_row))
  with_cuts(rows, spectrum.rejected_joins) + spectrum.contradictions.map(it => {
    "{it.witness} contradicts {it.pathlength}: {it.count} from {it.lowest} to {it.highest}"
  })
}

fn plain_row(point: Point) -> Text {
  choice = point.choice else return "{point.wavelength} nm"
  "{point.wavelength} nm: {choice.normalized.units} from {choice.pathlength}"
}

fn checked_row(point: CheckedPoint) -> Text {
  value = point.value else return "{point.wavelength} nm"
  verdict = match value.verdict {
    :confirmed(witness, other) => "confirmed by {witness}, with {other.units}"
    :contradicted(witness, other) => "contradicted by {witness}, with {cell(other?.units)}"
    :unchecked => "unchecked"
  }

  "{point.wavelength} nm: {value.corrected.units} from {value.choice.pathlength}, {verdict}"
}

// Returns each segment's rows, and then a line for the join that was refused after it.
fn with_cuts(segments: [List<Text>], joins: [RejectedJoin]) -> List<Text> {
  var lines = List<Text>()
  for i, rows in segments {
    lines.extend(rows)
    join = joins.get(i) else continue
    why = match join.mismatch {
      :no_overlap => "no overlap"
      :disagreement(at, before, after) => "{before.units} and {after.units} at {at} nm"
    }

    lines.push("cut from {join.before.pathlength} to {join.after.pathlength}: {why}")
  }

  lines
}
