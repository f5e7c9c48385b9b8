// Judges a value by its witness, which is the next shorter pathlength in the folder, and by its
// floor, which is the corrected value that the next longer one would have if it read the limit.

import ./choice { Choice, is_right_choice }
import ./comparison { Comparison, baseline_of, exact_excess, is_corrected }
import ./scans { Absorbance, LinearLimit, Micrometres, Scans, Wavelength, is_common }

// What the pathlengths on either side say of a value. `corrected` is the witness's corrected value.
pub type Verdict =
  // The witness is under the limit, and agrees. The value isn't ruled out by its floor.
  | confirmed(witness: Micrometres, corrected: Absorbance)
  // The witness disagrees. Or it has no value because it's at or over the limit, though a shorter
  // path shouldn't absorb more. Failing those, the value is under its floor by more than the
  // allowance, and the next longer pathlength is named in the witness's place, with no value.
  | contradicted(witness: Micrometres, corrected: Absorbance?)
  // There's no shorter pathlength, and the value isn't ruled out by its floor.
  | unchecked

pub fn judge(
  scans: Scans,
  wavelength: Wavelength,
  choice: Choice,
  limit: LinearLimit,
  comparison: Comparison,
) -> Verdict {
  proved require is_common(scans, wavelength), is_right_choice(choice, scans, wavelength, limit)

  claim is_right_verdict(result, scans, wavelength, choice, limit, comparison)

  // A witness's value is rounded just as the spectrum's are, even on a tie.
  claim if result is :confirmed(by, value) | :contradicted(by, some(value)) {
    value == comparison.correct(scans[by][wavelength], by)
  }

  verdict = ask_witness(scans, wavelength, choice, limit, comparison)
  if verdict is :contradicted(..) { return verdict }

  // This pathlength wasn't chosen, so it's at or over the limit. How far over can't be trusted.
  longer = find_next_longer(scans, choice.pathlength) else return verdict
  if comparison.is_too_far_under(choice.reading, choice.pathlength, limit, longer) {
    :contradicted(longer, none)
  } else {
    verdict
  }
}

fn ask_witness(
  scans: Scans,
  wavelength: Wavelength,
  choice: Choice,
  limit: LinearLimit,
  comparison: Comparison,
) -> Verdict {
  proved require is_common(scans, wavelength)

  witness = find_witness(scans, choice.pathlength) else return :unchecked
  reading = scans[witness][wavelength]
  if reading >= limit { return :contradicted(witness, none) }

  corrected = comparison.correct(reading, witness)
  if comparison.excess(choice.reading, choice.pathlength, reading, witness) <= 0 {
    :confirmed(witness, corrected)
  } else {
    :contradicted(witness, corrected)
  }
}

fn find_witness(scans: Scans, pathlength: Micrometres) -> Micrometres? {
  claim match result {
    some(witness) => is_witness(witness, scans, pathlength)
    none => is_shortest(scans, pathlength)
  }

  var witness: Micrometres? = none
  for other, _ in scans {
    if other < pathlength and (witness is not some(found) or found < other) { witness = other }
  }

  witness
}

fn find_next_longer(scans: Scans, pathlength: Micrometres) -> Micrometres? {
  claim match result {
    some(longer) => is_next_longer(longer, scans, pathlength)
    none => every other, _ in scans { other <= pathlength }
  }

  var longer: Micrometres? = none
  for other, _ in scans {
    if other > pathlength and (longer is not some(found) or found > other) { longer = other }
  }

  longer
}

// Whether `verdict` is true of this value. The arms follow the table in README.md.
pub spec fn is_right_verdict(
  verdict: Verdict,
  scans: Scans,
  wavelength: Wavelength,
  choice: Choice,
  limit: LinearLimit,
  comparison: Comparison,
) -> Bool {
  witness_objects = any witness, _ in scans {
    is_witness(witness, scans, choice.pathlength)
      and not supports(witness, scans, wavelength, choice, limit, comparison)
  }

  is_ruled_out = any longer, _ in scans {
    is_ruled_out_by(longer, scans, wavelength, choice, limit, comparison)
  }

  match verdict {
    :confirmed(witness, value) => is_witness(witness, scans, choice.pathlength)
      and is_value_of(witness, value, scans, wavelength, limit, comparison)
      and not witness_objects
      and not is_ruled_out
    :contradicted(other, value) => if witness_objects {
      is_witness(other, scans, choice.pathlength)
        and is_value_of(other, value, scans, wavelength, limit, comparison)
    } else {
      is_ruled_out_by(other, scans, wavelength, choice, limit, comparison) and value is none
    }
    :unchecked => is_shortest(scans, choice.pathlength) and not is_ruled_out
  }
}

// Whether `witness` is under the limit here, and agrees with this value.
spec fn supports(
  witness: Micrometres,
  scans: Scans,
  wavelength: Wavelength,
  choice: Choice,
  limit: LinearLimit,
  comparison: Comparison,
) -> Bool {
  scans.get(witness)?.get(wavelength) is some(reading)
    and reading < limit
    and exact_excess(comparison, choice.reading, choice.pathlength, reading, witness) <= 0
}

// Whether `value` is the witness's corrected value, or is none if it's at or over the limit.
spec fn is_value_of(
  witness: Micrometres,
  value: Absorbance?,
  scans: Scans,
  wavelength: Wavelength,
  limit: LinearLimit,
  comparison: Comparison,
) -> Bool {
  reading = scans.get(witness)?.get(wavelength) else return false
  corrected = value else return reading >= limit
  reading < limit and is_corrected(corrected, comparison, reading, witness)
}

// Whether `longer` is the next longer pathlength, is at or over the limit, and so sets a floor
// that's above this value by more than their allowance.
pub spec fn is_ruled_out_by(
  longer: Micrometres,
  scans: Scans,
  wavelength: Wavelength,
  choice: Choice,
  limit: LinearLimit,
  comparison: Comparison,
) -> Bool {
  // These two are in millionths, times both pathlengths, but for the factor of 10 mm.
  floor = (limit.units - baseline_of(comparison, longer).units) * choice.pathlength
  value = (choice.reading.units - baseline_of(comparison, choice.pathlength).units) * longer

  is_next_longer(longer, scans, choice.pathlength)
    and scans[longer].get(wavelength) is some(reading)
    and reading >= limit
    and floor > value
    and exact_excess(comparison, choice.reading, choice.pathlength, limit, longer) > 0
}

pub spec fn is_next_longer(longer: Micrometres, scans: Scans, pathlength: Micrometres) -> Bool {
  scans.has(longer)
    and longer > pathlength
    and every other, _ in scans { not (pathlength < other < longer) }
}

pub spec fn is_witness(witness: Micrometres, scans: Scans, pathlength: Micrometres) -> Bool {
  scans.has(witness)
    and witness < pathlength
    and every other, _ in scans { not (witness < other < pathlength) }
}

spec fn is_shortest(scans: Scans, pathlength: Micrometres) -> Bool {
  every other, _ in scans { other >= pathlength }
}
