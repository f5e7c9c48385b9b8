// Chooses a pathlength for each wavelength, and scales its reading to 10 mm.

import ./scans {
  Absorbance, LinearLimit, Micrometres, NetReading, Reading, Scan, Scans, Wavelength,
  standard_pathlength,
}

// The reading that was chosen at one wavelength.
pub data Choice {
  // The longest pathlength whose reading is under the limit.
  pathlength: Micrometres,
  // The absorbance that was measured at that pathlength.
  reading: Reading,
  // The reading on the 10 mm scale, to the nearest millionth.
  normalized: Absorbance,
}

// Returns none if no reading at this wavelength is under the limit.
pub fn choose(scans: Scans, wavelength: Wavelength, limit: LinearLimit) -> Choice? {
  claim is_right_choice(result, scans, wavelength, limit)

  var longest: Choice? = none
  for pathlength, scan in scans {
    reading = scan.get(wavelength) else continue
    if reading >= limit { continue }
    if longest is some(other) and other.pathlength > pathlength { continue }
    longest = Choice { pathlength, reading, normalized: scale(reading, pathlength) }
  }

  longest
}

// Returns a reading on the 10 mm scale, to the nearest millionth.
pub fn scale(reading: NetReading, pathlength: Micrometres) -> Absorbance {
  claim is_scaled(result, reading, pathlength)

  (reading * standard_pathlength).div(pathlength, :half_even)
}

// Whether `choice` is what the spec asks for at this wavelength.
pub spec fn is_right_choice(
  choice: Choice?,
  scans: Scans,
  wavelength: Wavelength,
  limit: LinearLimit,
) -> Bool {
  if choice is some(chosen) {
    scans.get(chosen.pathlength) is some(scan)
      and scan.get(wavelength) == chosen.reading
      and chosen.reading < limit
      and is_scaled(chosen.normalized, chosen.reading, chosen.pathlength)
      and every pathlength, other in scans {
        if pathlength > chosen.pathlength { not is_linear(other, wavelength, limit) }
      }
  } else {
    every _, scan in scans { not is_linear(scan, wavelength, limit) }
  }
}

pub spec fn is_linear(scan: Scan, wavelength: Wavelength, limit: LinearLimit) -> Bool {
  scan.get(wavelength) is some(reading) and reading < limit
}

// Whether `normalized` is within half a millionth of reading × 10 mm / pathlength. That makes it
// exact whenever the quotient has at most six decimal places.
pub spec fn is_scaled(
  normalized: Absorbance,
  reading: NetReading,
  pathlength: Micrometres,
) -> Bool {
  2 * (normalized.units * pathlength - reading.units * 10_000).abs() <= pathlength
}
