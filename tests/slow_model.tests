// A slow model of both kinds of run. It's written from the spec, and imports nothing from the
// library. model.tests compares the two.
//
// Absorbances are whole millionths, and wavelengths are whole nanometres. Every pathlength divides
// 10 mm, so scaling never has to round.

pub const limit = 1_500_000
pub const tolerance = 100_000

// The readings are by wavelength, in the order of the file's rows.
pub data ModelScan { pathlength: Int, readings: Map<Int, Int> }

// A checked run's options. The share is in hundredths of a percent.
pub data ModelCheck { share: Int, noise: Int, range: (Int, Int)? }

// The scans are in the files 0.scan, 1.scan and so on. A plain run has no check.
pub data ModelRun { scans: List<ModelScan>, check: ModelCheck? = none }

// --- Problems

// Returns how the message begins for each problem that the run may fail with.
pub fn ModelRun.problems(self) -> List<Text> {
  var problems = List<Text>()
  for number, scan in @scans {
    if scan.readings.is_empty() { problems.push("{number}.scan has no readings") }
    for row, reading in scan.readings.values() {
      if reading <= -1_000_000 {
        problems.push("{number}.scan, line {row + 2}: an absorbance has to be over -1 ")
      }
    }
  }

  if not problems.is_empty() { return problems }
  if @wavelengths().is_empty() { return ["no wavelength is in all the scans"] }

  in_range = @baseline_wavelengths() else return []
  if in_range.is_empty() { return ["the baseline range has no wavelength"] }
  for scan in @longest_first() {
    at = in_range.first_where(at => not scan.is_usable(at)) else continue
    return ["{scan.pathlength} µm is at or over the limit at {at}.000 nm"]
  }

  []
}

// --- Values

fn ModelScan.is_usable(self, at: Int) -> Bool {
  @readings.get(at) is some(reading) and reading < limit
}

fn ModelScan.to_10_mm(self, absorbance: Int) -> Int { absorbance * 10_000 / @pathlength }

fn ModelRun.longest_first(self) -> List<ModelScan> { @scans.sorted_by(scan => -scan.pathlength) }

// The wavelengths that all the scans have, in ascending order.
fn ModelRun.wavelengths(self) -> List<Int> {
  @scans[0].readings.keys().filter(at => @scans.all(scan => scan.readings.has(at))).sorted()
}

fn ModelRun.chosen(self, at: Int) -> ModelScan? {
  @scans.filter(scan => scan.is_usable(at)).max_by(scan => scan.pathlength)
}

// This is none if there's no baseline range.
fn ModelRun.baseline_wavelengths(self) -> List<Int>? {
  (from, to) = try @check?.range
  @wavelengths().filter(at => from <= at <= to)
}

fn ModelRun.baseline(self, scan: ModelScan) -> Int {
  in_range = @baseline_wavelengths() else return 0
  in_range.sum(at => scan.readings[at]).floor_div(in_range.size)
}

// The value on the 10 mm scale, if the reading is usable. A checked run's is corrected.
pub fn ModelRun.value(self, scan: ModelScan, at: Int) -> Int? {
  if scan.is_usable(at) { scan.to_10_mm(scan.readings[at] - @baseline(scan)) } else { none }
}

// --- Joins

// How far x from `a` and y from `b` are over their allowance, in ten-thousandths of a millionth.
fn ModelRun.over_allowance(self, x: Int, a: ModelScan, y: Int, b: ModelScan) -> Int {
  over_tolerance = (x - y).abs() - tolerance
  check = @check else return over_tolerance * 10_000
  noise = a.to_10_mm(check.noise) + b.to_10_mm(check.noise)
  (over_tolerance - noise) * 10_000 - check.share * max(x.abs(), y.abs())
}

fn ModelRun.excess(self, a: ModelScan, b: ModelScan, at: Int) -> Int? {
  @over_allowance(try @value(a, at), a, try @value(b, at), b)
}

// Why two scans can't be joined, if they can't.
fn ModelRun.refusal(self, a: ModelScan, b: ModelScan) -> Text? {
  wavelengths = a.readings.keys().sorted()
  excesses = wavelengths.map(at => @excess(a, b, at))
  worst = excesses.filter_map(excess => excess).max() else return "no overlap"
  if worst <= 0 { return none }
  at = wavelengths[excesses.find(worst) else panic("it's the maximum")]
  "{cell(@value(a, at))} and {cell(@value(b, at))} at {at}.000 nm"
}

// The line for the cut that comes just before this wavelength, if there is one.
fn ModelRun.cut_before(self, at: Int) -> Text? {
  earlier = @wavelengths().filter(other => other < at).filter_map(other => @chosen(other))
  before = try earlier.last()
  after = try @chosen(at)
  "cut from {before.pathlength} to {after.pathlength}: {try @refusal(before, after)}"
}

// --- Verdicts

pub fn ModelRun.witness(self, pathlength: Int) -> ModelScan? {
  @scans.filter(scan => scan.pathlength < pathlength).max_by(scan => scan.pathlength)
}

// The scan that contradicts the value at this wavelength, if any does.
fn ModelRun.objector(self, at: Int) -> ModelScan? {
  if @check is none { return none }
  chosen = try @chosen(at)
  if @witness(chosen.pathlength) is some(witness) {
    agrees = @excess(chosen, witness, at) is some(excess) and excess <= 0
    if not agrees { return witness }
  }

  longer = @scans.filter(scan => scan.pathlength > chosen.pathlength)
  next = try longer.min_by(scan => scan.pathlength)
  floor = next.to_10_mm(limit - @baseline(next))
  value = @value(chosen, at) else panic("it was chosen")
  if floor > value and @over_allowance(floor, next, value, chosen) > 0 { next } else { none }
}

fn ModelRun.verdict(self, chosen: ModelScan, at: Int) -> Text {
  if @objector(at) is some(other) {
    "contradicted by {other.pathlength}, with {cell(@value(other, at))}"
  } else if @witness(chosen.pathlength) is some(witness) {
    "confirmed by {witness.pathlength}, with {cell(@value(witness, at))}"
  } else {
    "unchecked"
  }
}

fn ModelRun.summaries(self) -> List<Text> {
  var contradicted = Map<(Int, Int), List<Int>>()
  for at in @wavelengths() {
    if @chosen(at) is some(chosen) and @objector(at) is some(other) {
      contradicted.get_or_insert((chosen.pathlength, other.pathlength), []).push(at)
    }
  }

  var lines = List<Text>()
  for chosen in @longest_first() {
    for other in @longest_first().reversed() {
      found = contradicted.get((chosen.pathlength, other.pathlength)) else continue
      pair = "{other.pathlength} contradicts {chosen.pathlength}"
      lines.push("{pair}: {found.size} from {found[0]}.000 to {found[found.size - 1]}.000")
    }
  }

  lines
}

// --- The spectrum and its ratios

// Returns a line for each wavelength, each join that's refused, and each summary.
pub fn ModelRun.lines(self) -> List<Text> {
  var lines = List<Text>()
  for at in @wavelengths() {
    if @cut_before(at) is some(cut) { lines.push(cut) }
    lines.push(@row(at))
  }

  lines + @summaries()
}

fn ModelRun.row(self, at: Int) -> Text {
  chosen = @chosen(at) else return "{at}.000 nm"
  row = "{at}.000 nm: {cell(@value(chosen, at))} from {chosen.pathlength}"
  if @check is none { row } else { "{row}, {@verdict(chosen, at)}" }
}

pub fn cell(millionths: Int?) -> Text { millionths.map(count => "{count}") else "nothing" }

// Returns a pair's ratio in thousandths, or the reason that it has none.
pub fn ModelRun.answer(self, first: Int, second: Int) -> Text {
  for at in [first, second] {
    if not @wavelengths().has(at) { return "{at}.000 nm isn't in the spectrum" }
    if @chosen(at) is none { return "{at}.000 nm has no value" }
  }

  (some(a), some(b)) = (@chosen(first), @chosen(second)) else panic("both have values")
  (some(x), some(y)) = (@value(a, first), @value(b, second)) else panic("they're usable")
  if y <= 0 { return "the value at {second}.000 nm isn't over 0" }

  below = (x * 1000).floor_div(y)
  nearest = [below, below + 1].sorted_by(n => ((n * y - x * 1000).abs(), n.floor_mod(2)))[0]
  if nearest.abs() > 1_000_000_000 { return "the ratio is too large" }

  between = @wavelengths().filter(at => min(first, second) < at <= max(first, second))
  if between.any(at => @cut_before(at) is not none) and @refusal(a, b) is not none {
    return "{a.pathlength} µm can't be joined to {b.pathlength} µm"
  }

  for at in [first, second] {
    if @objector(at) is not none { return "the value at {at}.000 nm is contradicted" }
  }

  if @check is some(check) and y <= b.to_10_mm(check.noise) {
    return "the value at {second}.000 nm is within the noise"
  }

  "{nearest}"
}
