// Compares whole folders with a slow model that's written from the spec, and shares no code with
// the library. Its numbers are whole thousandths, and its pathlengths all divide 10 mm.

import random
import system { FakeDisk }
import ../pathlength { normalize_folder }
import ../src/scans { Absorbance }
import ../src/spectrum { Spectrum }

with Fs, Disk, FileInfo, FileControl = FakeDisk.new()

const limit = 1500
const tolerance = 100
const wavelength_count = 8

// A scan has a reading, or none, at each of 1 nm, 2 nm and so on.
data ModelScan { pathlength: Int, readings: List<Int?> }

// Makes up one to seven scans of a drop. Some readings are noisy, on the limit or missing.
fn random_drop(edit rng: random.Rng) -> List<ModelScan> {
  var pathlengths: List<Int> = [20, 50, 100, 200, 500, 1000, 2000]
  rng.shuffle(edit pathlengths)
  at_10_mm = List.filled_by(wavelength_count, _ => 2500 * 2.pow(rng.below(10)))

  pathlengths[..1 + rng.below(pathlengths.size)].map(pathlength => {
    if rng.below(40) == 0 {
      return ModelScan { pathlength, readings: at_10_mm.map(_ => none) }
    }

    readings: List<Int?> = at_10_mm.map(absorbance => match rng.below(40) {
      0 => none
      1 => limit
      2 => -1
      3..=8 => absorbance * pathlength / 10_000 + rng.below(3)
      else => absorbance * pathlength / 10_000
    })

    ModelScan { pathlength, readings }
  })
}

fn thousandths(count: Int) -> Absorbance { Absorbance.units(count * 1000) }

fn row_text(i: Int, reading: Int) -> Text { "{i + 1} {thousandths(reading)}" }

// Writes each scan with its rows in any order, beside two copies that mustn't be read.
fn write_drop(scans: [ModelScan], edit rng: random.Rng) {
  for number, scan in scans {
    var rows = List<Text>()
    for i, measured in scan.readings {
      if measured is some(reading) { rows.push("{row_text(i, reading)}\n") }
    }

    rng.shuffle(edit rows)
    text = "pathlength_um {scan.pathlength}\n{rows.join("")}end\n"
    Fs.write_file("drop/{number}.scan", text)
    Fs.write_file("drop/{number}.scan.bak", text)
    Fs.write_file("drop/._{number}.scan", text)
  }
}

// The reading on the 10 mm scale, if there is one and it's under the limit.
fn ModelScan.value_at(self, i: Int) -> Int? {
  reading = try @readings[i]
  if reading < limit { reading * 10_000 / @pathlength } else { none }
}

fn can_join(a: ModelScan, b: ModelScan) -> Bool {
  var gaps = List<Int>()
  for i in 0..wavelength_count {
    if a.value_at(i) is some(x) and b.value_at(i) is some(y) { gaps.push((x - y).abs()) }
  }

  not gaps.is_empty() and gaps.all(gap => gap <= tolerance)
}

// Returns a line for each wavelength, and one for each join that's refused.
fn expected_lines(scans: [ModelScan]) -> List<Text> {
  var lines = List<Text>(), previous: ModelScan? = none
  for i in 0..wavelength_count {
    if scans.any(scan => scan.readings[i] is none) { continue }

    usable = scans.filter(scan => scan.value_at(i) is not none)
    longest = usable.max_by(scan => scan.pathlength) else {
      lines.push("{i + 1}.000 nm")
      continue
    }

    if previous is some(before) and not can_join(before, longest) {
      lines.push("cut from {before.pathlength} to {longest.pathlength}")
    }

    value = longest.value_at(i) else panic("it's usable")
    lines.push("{i + 1}.000 nm: {thousandths(value)} from {longest.pathlength}")
    previous = longest
  }

  lines
}

// Returns how the message begins for each problem that the written scans have.
fn expected_problems(scans: [ModelScan]) -> List<Text> {
  var problems = List<Text>()
  for number, scan in scans {
    if scan.readings.all(reading => reading is none) {
      problems.push("{number}.scan has no readings")
    }

    for i, measured in scan.readings {
      if measured is some(reading) and reading <= -1000 {
        written = Fs.files["drop/{number}.scan"].utf8_lossy()
        at = written.lines().find(row_text(i, reading)) else panic("it was written")
        problems.push("{number}.scan, line {at + 1}: an absorbance has to be over -1 ")
      }
    }
  }

  if problems.is_empty() and expected_lines(scans).is_empty() {
    problems.push("no wavelength is in all the scans")
  }

  problems
}

fn lines_of(spectrum: Spectrum) -> List<Text> {
  var lines = List<Text>()
  for i, segment in spectrum.segments {
    for point in segment {
      lines.push(match point.choice {
        some(choice) => "{point.wavelength} nm: {choice.normalized} from {choice.pathlength}"
        none => "{point.wavelength} nm"
      })
    }

    if spectrum.rejected_joins.get(i) is some(join) {
      lines.push("cut from {join.before.pathlength} to {join.after.pathlength}")
    }
  }

  lines
}

// Expects one of the model's problems if it has any, and otherwise its spectrum.
fn compare_with_model(scans: [ModelScan], edit rng: random.Rng) {
  write_drop(scans, edit rng)
  problems = expected_problems(scans)
  spectrum = normalize_folder("drop", 1.5, 0.1) catch problem {
    expect problems.any(start => "{problem}".starts_with(start))
    return
  }

  expect problems.is_empty()
  expect lines_of(spectrum) == expected_lines(scans)
}

test "a folder of up to seven scans gives the model's answer" (seed: Int) {
  var rng = random.new(seed)
  compare_with_model(random_drop(edit rng), edit rng)
}

test "a low reading on any row gives the model's answer" (seed: Int, depth: u32) {
  var rng = random.new(seed)
  var scans = random_drop(edit rng)
  edit scan = scans[rng.below(scans.size)]
  scan.readings[rng.below(wavelength_count)] = each(-999, -1000, -1001 - Int(depth))
  compare_with_model(scans, edit rng)
}

test "three scans with any of three wavelengths each give the model's answer" {
  var rng = random.new(0), scans = List<ModelScan>()
  for pathlength in [1000, 200, 50] {
    // The last of the three wavelengths has no value.
    var readings = List<Int?>.filled(wavelength_count, none)
    for i, reading in [pathlength, 2 * pathlength, limit] {
      if each(true, false) { readings[i] = reading }
    }

    scans.push(ModelScan { pathlength, readings })
  }

  compare_with_model(scans, edit rng)
}
