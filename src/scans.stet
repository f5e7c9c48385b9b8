// What a set of scans holds. Numbers are exact decimals, so that a reading that's right on the
// limit or a difference that's right on the tolerance is judged as it was written.

pub type Nanometres = Decimal(3)

pub type Wavelength = Nanometres where it > 0

// A pathlength.
pub type Micrometres = u32 where it > 0

// An absorbance, at any pathlength.
pub type Absorbance = Decimal(6)

// An absorbance as it was measured. Noise can make one negative, but -1 or less is taken to be an
// instrument's marker, such as -9999 for "too dark". The largest still fits in an Absorbance after
// scaling from 1 µm to 10 mm.
pub type Reading = Absorbance where -1 < it <= 900_000_000

// A reading less its scan's baseline, which is a mean of readings. This too still fits once scaled.
pub type NetReading = Absorbance where -900_000_001 < it < 900_000_001

// The absorbance at which the instrument stops being linear. Only readings below it are used.
pub type LinearLimit = Absorbance where it > 0

// How far apart two readings may be on the 10 mm scale, and still agree.
pub type Tolerance = Absorbance where it >= 0

pub type Percent = Decimal(2)

// How much further apart two values may be, as a percentage of the one that's further from zero.
pub type Share = Percent where 0 <= it <= 100

// How far off any reading may be, as measured.
pub type Noise = Absorbance where 0 <= it <= 1

// The readings that were taken at one pathlength.
pub type Scan = Map<Wavelength, Reading>

// The scans of one drop.
pub type Scans = Map<Micrometres, Scan>

// The 10 mm that readings are scaled to, in micrometres.
pub const standard_pathlength = 10_000

// Returns the wavelengths that every scan has, in ascending order.
pub fn common_wavelengths(scans: Scans) -> List<Wavelength> {
  require not scans.is_empty()

  claim every wavelength: Wavelength { result.has(wavelength) == is_common(scans, wavelength) }
  claim every i in 1..result.size { result[i - 1] < result[i] }

  first = scans.keys()[0]
  scans[first].keys()
    .filter(wavelength => scans.all((other, scan) => other == first or scan.has(wavelength)))
    .sorted()
}

// This stops at the first that it finds, so it costs little beside `common_wavelengths`.
pub fn has_common_wavelength(scans: Scans) -> Bool {
  require not scans.is_empty()

  claim result == any wavelength: Wavelength { is_common(scans, wavelength) }

  // A scan lacks wavelengths in long runs, so the one that lacked the last is asked first.
  pathlengths = scans.keys()
  first = scans[pathlengths[0]]
  var lacking = pathlengths[0]
  for wavelength, _ in first {
    invariant every done, _ in first { _rest.has(done) or not is_common(scans, done) }

    if not scans[lacking].has(wavelength) { continue }
    lacking = pathlengths.first_where(other => not scans[other].has(wavelength)) else return true
  }

  false
}

// Returns the scans' pathlengths, in descending order.
pub fn longest_first(scans: Scans) -> List<Micrometres> {
  claim every pathlength: Micrometres { result.has(pathlength) == scans.has(pathlength) }
  claim every i in 1..result.size { result[i - 1] > result[i] }

  scans.keys().sorted().reversed()
}

pub spec fn is_common(scans: Scans, wavelength: Wavelength) -> Bool {
  every _, scan in scans { scan.has(wavelength) }
}
