// Compares whole folders with a slow model that's written from the spec, and shares no code with
// the library. Its numbers are whole thousandths, and its pathlengths all divide 10 mm.

import random
import system { FakeDisk }
import ../pathlength { check_folder, checked_folder_ratios, folder_ratios, normalize_folder }
import ../src/baseline { BaselineRange }
import ../src/checked { CheckedSpectrum }
import ../src/ratio { Pair }
import ../src/ratio_run { Ratios }
import ../src/scans { Absorbance, Micrometres, Percent, Wavelength }
import ../src/spectrum { Spectrum }

with Fs, Disk, FileInfo, FileControl = FakeDisk.new()

const limit = 1500
const tolerance = 100
const wavelength_count = 8

// A scan has a reading, or none, at each of 1 nm, 2 nm and so on.
data ModelScan { pathlength: Int, readings: List<Int?> }

// Makes up one to seven scans of a drop. Some readings are noisy, on the limit or missing.
fn random_drop(edit rng: random.Rng) -> List<ModelScan> {
  var pathlengths: List<Int> = [20, 50, 100, 200, 500, 1000, 2000]
  rng.shuffle(edit pathlengths)
  at_10_mm = List.filled_by(wavelength_count, _ => 2500 * 2.pow(rng.below(10)))

  pathlengths[..1 + rng.below(pathlengths.size)].map(pathlength => {
    if rng.below(40) == 0 {
      return ModelScan { pathlength, readings: at_10_mm.map(_ => none) }
    }

    readings: List<Int?> = at_10_mm.map(absorbance => match rng.below(40) {
      0 => none
      1 => limit
      2 => -1
      3..=8 => absorbance * pathlength / 10_000 + rng.below(3)
      else => absorbance * pathlength / 10_000
    })

    ModelScan { pathlength, readings }
  })
}

fn thousandths(count: Int) -> Absorbance { Absorbance.units(count * 1000) }

fn row_text(i: Int, reading: Int) -> Text { "{i + 1} {thousandths(reading)}" }

// Writes each scan with its rows in any order, beside two copies that mustn't be read.
fn write_drop(scans: [ModelScan], edit rng: random.Rng) {
  for number, scan in scans {
    var rows = List<Text>()
    for i, measured in scan.readings {
      if measured is some(reading) { rows.push("{row_text(i, reading)}\n") }
    }

    rng.shuffle(edit rows)
    text = "pathlength_um {scan.pathlength}\n{rows.join("")}end\n"
    Fs.write_file("drop/{number}.scan", text)
    Fs.write_file("drop/{number}.scan.bak", text)
    Fs.write_file("drop/._{number}.scan", text)
  }
}

// The reading on the 10 mm scale, if there is one and it's under the limit.
fn ModelScan.value_at(self, i: Int) -> Int? {
  reading = try @readings[i]
  if reading < limit { reading * 10_000 / @pathlength } else { none }
}

fn can_join(a: ModelScan, b: ModelScan) -> Bool {
  var gaps = List<Int>()
  for i in 0..wavelength_count {
    if a.value_at(i) is some(x) and b.value_at(i) is some(y) { gaps.push((x - y).abs()) }
  }

  not gaps.is_empty() and gaps.all(gap => gap <= tolerance)
}

// Returns a line for each wavelength, and one for each join that's refused.
fn expected_lines(scans: [ModelScan]) -> List<Text> {
  var lines = List<Text>(), previous: ModelScan? = none
  for i in 0..wavelength_count {
    if scans.any(scan => scan.readings[i] is none) { continue }

    usable = scans.filter(scan => scan.value_at(i) is not none)
    longest = usable.max_by(scan => scan.pathlength) else {
      lines.push("{i + 1}.000 nm")
      continue
    }

    if previous is some(before) and not can_join(before, longest) {
      lines.push("cut from {before.pathlength} to {longest.pathlength}")
    }

    value = longest.value_at(i) else panic("it's usable")
    lines.push("{i + 1}.000 nm: {thousandths(value)} from {longest.pathlength}")
    previous = longest
  }

  lines
}

// Returns how the message begins for each problem that the written scans have.
fn expected_problems(scans: [ModelScan]) -> List<Text> {
  var problems = List<Text>()
  for number, scan in scans {
    if scan.readings.all(reading => reading is none) {
      problems.push("{number}.scan has no readings")
    }

    for i, measured in scan.readings {
      if measured is some(reading) and reading <= -1000 {
        written = Fs.files["drop/{number}.scan"].utf8_lossy()
        at = written.lines().find(row_text(i, reading)) else panic("it was written")
        problems.push("{number}.scan, line {at + 1}: an absorbance has to be over -1 ")
      }
    }
  }

  if problems.is_empty() and expected_lines(scans).is_empty() {
    problems.push("no wavelength is in all the scans")
  }

  problems
}

fn lines_of(spectrum: Spectrum) -> List<Text> {
  var lines = List<Text>()
  for i, segment in spectrum.segments {
    for point in segment {
      lines.push(match point.choice {
        some(choice) => "{point.wavelength} nm: {choice.normalized} from {choice.pathlength}"
        none => "{point.wavelength} nm"
      })
    }

    if spectrum.rejected_joins.get(i) is some(join) {
      lines.push("cut from {join.before.pathlength} to {join.after.pathlength}")
    }
  }

  lines
}

// Expects one of the model's problems if it has any, and otherwise its spectrum.
fn compare_with_model(scans: [ModelScan], edit rng: random.Rng) {
  write_drop(scans, edit rng)
  problems = expected_problems(scans)
  spectrum = normalize_folder("drop", 1.5, 0.1) catch problem {
    expect problems.any(start => "{problem}".starts_with(start))
    return
  }

  expect problems.is_empty()
  expect lines_of(spectrum) == expected_lines(scans)
}

test "a folder of up to seven scans gives the model's answer" (seed: Int) {
  var rng = random.new(seed)
  compare_with_model(random_drop(edit rng), edit rng)
}

test "a low reading on any row gives the model's answer" (seed: Int, depth: u32) {
  var rng = random.new(seed)
  var scans = random_drop(edit rng)
  edit scan = scans[rng.below(scans.size)]
  scan.readings[rng.below(wavelength_count)] = each(-999, -1000, -1001 - Int(depth))
  compare_with_model(scans, edit rng)
}

test "three scans with any of three wavelengths each give the model's answer" {
  var rng = random.new(0), scans = List<ModelScan>()
  for pathlength in [1000, 200, 50] {
    // The last of the three wavelengths has no value.
    var readings = List<Int?>.filled(wavelength_count, none)
    for i, reading in [pathlength, 2 * pathlength, limit] {
      if each(true, false) { readings[i] = reading }
    }

    scans.push(ModelScan { pathlength, readings })
  }

  compare_with_model(scans, edit rng)
}

// A checked run's options, and its model. Corrected values are whole millionths, the share is in
// hundredths of a percent, and the range is of positions in a scan.
data ModelCheck { share: Int, noise: Int, range: (Int, Int)?, is_checked: Bool = true }

// Makes up a drop whose scans have drifted, and which hardly absorbs at its last three wavelengths.
fn random_drifting_drop(edit rng: random.Rng) -> List<ModelScan> {
  var scans = random_drop(edit rng)
  for edit scan in scans {
    drift = rng.below(2) * (rng.below(21) - 10)
    for i in 0..wavelength_count {
      reading = scan.readings[i] else continue
      scan.readings[i] = drift + if i >= wavelength_count - 3 { rng.below(3) } else { reading }
    }
  }

  scans
}

fn random_check(edit rng: random.Rng) -> ModelCheck {
  from = wavelength_count - 1 - rng.below(5)
  ModelCheck {
    share: [0, 1, 300, 10_000][rng.below(4)],
    noise: [0, 0, 1, 8][rng.below(4)],
    range: if rng.below(3) == 0 { none } else { (from, from + rng.below(4)) },
  }
}

fn ModelCheck.baseline_range(self) -> BaselineRange? {
  @range.map(((from, to)) => BaselineRange { from: Wavelength(from + 1), to: Wavelength(to + 1) })
}

fn ModelCheck.run(self) -> CheckedSpectrum {
  check_folder("drop", 1.5, 0.1, Percent.units(@share), thousandths(@noise), @baseline_range())
}

fn ModelCheck.baseline_positions(self, scans: [ModelScan]) -> List<Int> {
  (from, to) = @range else return []
  var positions = List<Int>()
  for i in 0..wavelength_count {
    if from <= i <= to and scans.all(scan => scan.readings[i] is not none) { positions.push(i) }
  }

  positions
}

fn ModelCheck.baseline_problem(self, scans: [ModelScan]) -> Text? {
  if @range is none { return none }
  positions = @baseline_positions(scans)
  if positions.is_empty() { return "the baseline range has no wavelength" }
  for scan in scans.sorted_by(scan => -scan.pathlength) {
    i = positions.first_where(i => scan.value_at(i) is none) else continue
    return "{scan.pathlength} µm is at or over the limit at {i + 1}.000 nm"
  }

  none
}

fn ModelCheck.baseline(self, scans: [ModelScan], scan: ModelScan) -> Int {
  millionths = @baseline_positions(scans).filter_map(at => scan.readings[at]).map(n => n * 1000)
  if @range is none { 0 } else { millionths.sum().floor_div(millionths.size) }
}

// The corrected value, if there's a reading and it's under the limit.
fn ModelCheck.corrected(self, scans: [ModelScan], scan: ModelScan, i: Int) -> Int? {
  value = try scan.value_at(i)
  value * 1000 - @baseline(scans, scan) * 10_000 / scan.pathlength
}

// How far x from `a` and y from `b` are over their allowance, in ten-thousandths of a millionth.
fn ModelCheck.over_allowance(self, x: Int, a: ModelScan, y: Int, b: ModelScan) -> Int {
  noise = @noise * 10_000 / a.pathlength + @noise * 10_000 / b.pathlength
  ((x - y).abs() - (tolerance + noise) * 1000) * 10_000 - @share * max(x.abs(), y.abs())
}

fn ModelCheck.excess(self, scans: [ModelScan], a: ModelScan, b: ModelScan, i: Int) -> Int? {
  @over_allowance(try @corrected(scans, a, i), a, try @corrected(scans, b, i), b)
}

// The scan that contradicts the value that was chosen from `chosen`, if any does.
fn ModelCheck.objector(self, scans: [ModelScan], chosen: ModelScan, i: Int) -> ModelScan? {
  shorter = scans.filter(scan => scan.pathlength < chosen.pathlength)
  if shorter.max_by(scan => scan.pathlength) is some(witness) {
    agrees = @excess(scans, chosen, witness, i) is some(excess) and excess <= 0
    if not agrees { return witness }
  }

  longer = scans.filter(scan => scan.pathlength > chosen.pathlength)
  next = try longer.min_by(scan => scan.pathlength)
  floor = (limit * 1000 - @baseline(scans, next)) * 10_000 / next.pathlength
  value = @corrected(scans, chosen, i) else panic("it was chosen")
  if floor > value and @over_allowance(floor, next, value, chosen) > 0 { next } else { none }
}

fn ModelCheck.refusal(self, scans: [ModelScan], a: ModelScan, b: ModelScan) -> Text? {
  excesses = List.filled_by(wavelength_count, i => @excess(scans, a, b, i))
  worst = excesses.filter_map(excess => excess).max() else return "no overlap"
  if worst <= 0 { return none }
  i = excesses.find(worst) else panic("it's the maximum")
  "{cell(@corrected(scans, a, i))} and {cell(@corrected(scans, b, i))} at {i + 1}.000 nm"
}

fn cell(millionths: Int?) -> Text { millionths.map(count => "{count}") else "nothing" }

// Returns a line for each wavelength, each join that's refused, and each summary.
fn ModelCheck.expected_lines(self, scans: [ModelScan]) -> List<Text> {
  descending = scans.sorted_by(scan => -scan.pathlength)
  var lines = List<Text>(), previous: Int? = none
  var contradicted = Map<(Int, Int), List<Int>>()
  for i in 0..wavelength_count {
    if scans.any(scan => scan.readings[i] is none) { continue }

    at = descending.find_where(scan => scan.value_at(i) is not none) else {
      lines.push("{i + 1}.000 nm")
      continue
    }

    chosen = descending[at]
    if previous is some(before) and @refusal(scans, descending[before], chosen) is some(why) {
      lines.push("cut from {descending[before].pathlength} to {chosen.pathlength}: {why}")
    }

    verdict = if @objector(scans, chosen, i) is some(other) {
      contradicted.get_or_insert((chosen.pathlength, other.pathlength), []).push(i + 1)
      "contradicted by {other.pathlength}, with {cell(@corrected(scans, other, i))}"
    } else if descending.get(at + 1) is some(witness) {
      "confirmed by {witness.pathlength}, with {cell(@corrected(scans, witness, i))}"
    } else {
      "unchecked"
    }

    value = cell(@corrected(scans, chosen, i))
    lines.push("{i + 1}.000 nm: {value} from {chosen.pathlength}, {verdict}")
    previous = at
  }

  for chosen in descending {
    for other in descending.reversed() {
      found = contradicted.get((chosen.pathlength, other.pathlength)) else continue
      pair = "{other.pathlength} contradicts {chosen.pathlength}"
      lines.push("{pair}: {found.size} from {found[0]}.000 to {found[found.size - 1]}.000")
    }
  }

  lines
}

// These lines have everything but the readings and the uncorrected values.
fn checked_lines_of(spectrum: CheckedSpectrum) -> List<Text> {
  var lines = List<Text>()
  for i, segment in spectrum.segments {
    for point in segment {
      value = point.value else {
        lines.push("{point.wavelength} nm")
        continue
      }

      verdict = match value.verdict {
        :confirmed(witness, other) => "confirmed by {witness}, with {other.units}"
        :contradicted(witness, other) => "contradicted by {witness}, with {cell(other?.units)}"
        :unchecked => "unchecked"
      }

      source = value.choice.pathlength
      lines.push("{point.wavelength} nm: {value.corrected.units} from {source}, {verdict}")
    }

    if spectrum.rejected_joins.get(i) is some(join) {
      why = match join.mismatch {
        :no_overlap => "no overlap"
        :disagreement(at, before, after) => "{before.units} and {after.units} at {at} nm"
      }

      lines.push("cut from {join.before.pathlength} to {join.after.pathlength}: {why}")
    }
  }

  lines + spectrum.contradictions.map(it => {
    "{it.witness} contradicts {it.pathlength}: {it.count} from {it.lowest} to {it.highest}"
  })
}

test "a checked run gives the model's answer, and a plain run's values" (seed: Int) {
  var rng = random.new(seed)
  scans = random_drifting_drop(edit rng)
  check = random_check(edit rng)
  write_drop(scans, edit rng)

  var problems = expected_problems(scans)
  if problems.is_empty() and check.baseline_problem(scans) is some(why) { problems.push(why) }
  spectrum = check.run() catch problem {
    expect problems.any(start => "{problem}".starts_with(start))
    return
  }

  expect problems.is_empty()
  expect checked_lines_of(spectrum) == check.expected_lines(scans)

  plain = normalize_folder("drop", 1.5, 0.1).segments.flat_map(segment => segment)
  checked = spectrum.segments.flat_map(segment => segment)
  expect checked.map(point => (point.wavelength, point.value?.choice))
    == plain.map(point => (point.wavelength, point.choice))
}

// Returns a checked run's lines, as they'd be if the `moved` pathlength set no floor.
fn ModelCheck.lines_without_floor(self, scans: [ModelScan], moved: Int) -> List<Text> {
  var spectrum = @run() catch problem { return ["{problem}"] }
  spectrum.contradictions.retain(it => not (it.witness == moved and it.pathlength < moved))
  for edit segment in spectrum.segments {
    for edit point in segment {
      edit value = point.value else continue
      chosen = value.choice.pathlength
      if chosen > moved or value.verdict != :contradicted(Micrometres(moved), none) { continue }

      shorter = scans.filter(scan => scan.pathlength < chosen)
      value.verdict = if shorter.max_by(scan => scan.pathlength) is some(witness) {
        i = point.wavelength.units / 1000 - 1
        corrected = @corrected(scans, witness, i) else panic("it would have contradicted")
        :confirmed(Micrometres(witness.pathlength), Absorbance.units(corrected))
      } else {
        :unchecked
      }
    }
  }

  checked_lines_of(spectrum)
}

test "with a range, moving a whole scan changes no value, verdict or join but by its floor" (
  seed: Int,
) {
  var rng = random.new(seed)
  var scans = random_drifting_drop(edit rng)
  check = ModelCheck { ..random_check(edit rng), range: (wavelength_count - 3, wavelength_count) }
  write_drop(scans, edit rng)
  moved = rng.below(scans.size)
  before = check.lines_without_floor(scans, scans[moved].pathlength)

  // The scan moves as far as it can each way, with no reading crossing the limit or reaching -1.
  edit scan = scans[moved]
  readings = scan.readings.filter_map(reading => reading)
  down = readings.map(n => n - if n < limit { -999 } else { limit }).min() else return
  up = readings.filter(n => n < limit).map(n => limit - 1 - n).min() else 1000
  amount = each(-down, up, rng.below(down + up + 1) - down)
  scan.readings = scan.readings.map(reading => reading.map(n => n + amount))

  write_drop(scans, edit rng)
  expect check.lines_without_floor(scans, scans[moved].pathlength) == before
}

// The model of ratios. A plain run corrects nothing, allows just the tolerance, and has no
// verdicts.
const plain_run = ModelCheck { share: 0, noise: 0, range: none, is_checked: false }

fn ModelCheck.ratios(self, pairs: [Pair]) -> Ratios {
  (share, noise) = (Percent.units(@share), thousandths(@noise))
  checked_folder_ratios("drop", 1.5, 0.1, share, noise, @baseline_range(), pairs)
}

fn is_in_spectrum(scans: [ModelScan], i: Int) -> Bool {
  scans.all(scan => scan.readings[i] is not none)
}

fn chosen_scan(scans: [ModelScan], i: Int) -> ModelScan? {
  if not is_in_spectrum(scans, i) { return none }
  scans.filter(scan => scan.value_at(i) is not none).sorted_by(scan => scan.pathlength).last()
}

fn ModelCheck.is_cut_between(self, scans: [ModelScan], i: Int, j: Int) -> Bool {
  chosen = List
    .filled_by((i - j).abs() + 1, k => chosen_scan(scans, min(i, j) + k))
    .filter_map(scan => scan)
  for k in 1..chosen.size {
    if @refusal(scans, chosen[k - 1], chosen[k]) is not none { return true }
  }

  false
}

// Returns the ratio in thousandths, or the reason.
fn ModelCheck.expected_answer(self, scans: [ModelScan], i: Int, j: Int) -> Text {
  for at in [i, j] {
    if not is_in_spectrum(scans, at) { return "{at + 1}.000 nm isn't in the spectrum" }
    if chosen_scan(scans, at) is none { return "{at + 1}.000 nm has no value" }
  }

  (some(a), some(b)) = (chosen_scan(scans, i), chosen_scan(scans, j)) else panic("both have values")
  (some(x), some(y)) =
    (@corrected(scans, a, i), @corrected(scans, b, j)) else panic("they're usable")
  if y <= 0 { return "the value at {j + 1}.000 nm isn't over 0" }

  below = (x * 1000).floor_div(y)
  nearest = [below, below + 1].sorted_by(n => ((n * y - x * 1000).abs(), n.floor_mod(2)))[0]
  if nearest.abs() > 1_000_000_000 { return "the ratio is too large" }
  if @is_cut_between(scans, i, j) and @refusal(scans, a, b) is not none {
    return "{a.pathlength} µm can't be joined to {b.pathlength} µm"
  }

  if @is_checked {
    for (scan, at) in [(a, i), (b, j)] {
      if @objector(scans, scan, at) is not none {
        return "the value at {at + 1}.000 nm is contradicted"
      }
    }

    if y <= @noise * 1000 * 10_000 / b.pathlength {
      return "the value at {j + 1}.000 nm is within the noise"
    }
  }

  "{nearest}"
}

test "every pair, in any order, gets the model's answer in both kinds of run" (seed: Int) {
  var rng = random.new(seed)
  scans = random_drifting_drop(edit rng)
  check = each(plain_run, random_check(edit rng))
  write_drop(scans, edit rng)

  var positions =
    List.filled_by(wavelength_count.pow(2), n => (n / wavelength_count, n % wavelength_count))
  rng.shuffle(edit positions)
  pairs = positions.map(((i, j)) => Pair { first: Wavelength(i + 1), second: Wavelength(j + 1) })

  ratios = (if check.is_checked {
    check.ratios(pairs)
  } else {
    folder_ratios("drop", 1.5, 0.1, pairs)
  }) catch problem {
    without_ratios = checked_lines_of(check.run()) catch cause { ["{cause}"] }
    expect without_ratios == ["{problem}"]
    return
  }

  answers = ratios.answers.map(answer => match answer {
    :ratio(ratio) => "{ratio.units}"
    :no_ratio(reason) => "{reason}"
  })

  expect answers == positions.map(((i, j)) => check.expected_answer(scans, i, j))

  spectrum = check.run()
  expect ratios.rejected_joins == spectrum.rejected_joins
  expect ratios.contradictions == if check.is_checked { spectrum.contradictions } else { [] }
}
