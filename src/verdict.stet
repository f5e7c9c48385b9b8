// Judges a value by its witness, which is the next shorter pathlength in the folder, and by its
// floor, which is the corrected value that the next longer one would have if it read the limit.

import ./choice { Choice, is_linear, is_right_choice }
import ./comparison { Comparison, baseline_of, exact_excess, is_corrected }
import ./scans { Absorbance, LinearLimit, Micrometres, Scans, Wavelength, is_common }

// What the pathlengths on either side say of a value. `corrected` is the witness's corrected value.
pub type Verdict =
  // The witness is under the limit, and agrees. The value isn't ruled out by its floor.
  | confirmed(witness: Micrometres, corrected: Absorbance)
  // The witness disagrees. Or it has no value because it's at or over the limit, though a shorter
  // path shouldn't absorb more. Failing those, the value is under its floor by more than the
  // allowance, and the next longer pathlength is named in the witness's place, with no value.
  | contradicted(witness: Micrometres, corrected: Absorbance?)
  // There's no shorter pathlength, and the value isn't ruled out by its floor.
  | unchecked

pub fn judge(
  scans: Scans,
  wavelength: Wavelength,
  choice: Choice,
  limit: LinearLimit,
  comparison: Comparison,
) -> Verdict {
  proved require is_common(scans, wavelength), is_right_choice(choice, scans, wavelength, limit)

  claim is_right_verdict(result, scans, wavelength, choice, limit, comparison)

  // A witness's value is rounded just as the spectrum's are, even on a tie.
  claim if result is :confirmed(by, value) | :contradicted(by, some(value)) {
    value == comparison.correct(scans[by][wavelength], by)
  }

  verdict = ask_witness(scans, wavelength, choice, limit, comparison)
  if verdict is :contradicted(..) { return verdict }

  // This pathlength wasn't chosen, so it's at or over the limit. How far over can't be trusted.
  longer = find_next_longer(scans, choice.pathlength) else return verdict
  if comparison.is_too_far_under(choice.reading, choice.pathlength, limit, longer) {
    :contradicted(longer, none)
  } else {
    verdict
  }
}

fn ask_witness(
  scans: Scans,
  wavelength: Wavelength,
  choice: Choice,
  limit: LinearLimit,
  comparison: Comparison,
) -> Verdict {
  proved require is_common(scans, wavelength)

  claim is_witness_verdict(result, scans, wavelength, choice, limit, comparison)

  witness = find_witness(scans, choice.pathlength) else return :unchecked
  reading = scans[witness][wavelength]
  if reading >= limit { return :contradicted(witness, none) }

  corrected = comparison.correct(reading, witness)
  if comparison.excess(choice.reading, choice.pathlength, reading, witness) <= 0 {
    :confirmed(witness, corrected)
  } else {
    :contradicted(witness, corrected)
  }
}

fn find_witness(scans: Scans, pathlength: Micrometres) -> Micrometres? {
  claim match result {
    some(witness) => is_witness(witness, scans, pathlength)
    none => is_shortest(scans, pathlength)
  }

  var witness: Micrometres? = none
  for other, _ in scans {
    if other < pathlength and (witness is not some(found) or found < other) { witness = other }
  }

  witness
}

fn find_next_longer(scans: Scans, pathlength: Micrometres) -> Micrometres? {
  claim match result {
    some(longer) => is_next_longer(longer, scans, pathlength)
    none => every other, _ in scans { other <= pathlength }
  }

  var longer: Micrometres? = none
  for other, _ in scans {
    if other > pathlength and (longer is not some(found) or found > other) { longer = other }
  }

  longer
}

// Whether `verdict` is true of this value, as its type describes it.
pub spec fn is_right_verdict(
  verdict: Verdict,
  scans: Scans,
  wavelength: Wavelength,
  choice: Choice,
  limit: LinearLimit,
  comparison: Comparison,
) -> Bool {
  if verdict is :contradicted(longer, none) and longer > choice.pathlength {
    return is_ruled_out_by(longer, scans, wavelength, choice, limit, comparison)
      and every witness, scan in scans {
        if is_witness(witness, scans, choice.pathlength) {
          is_linear(scan, wavelength, limit)
            and exact_excess(
              comparison,
              choice.reading,
              choice.pathlength,
              scan[wavelength],
              witness,
            ) <= 0
        }
      }
  }

  is_witness_verdict(verdict, scans, wavelength, choice, limit, comparison)
    and (verdict is :contradicted(..) or every longer, _ in scans {
      not is_ruled_out_by(longer, scans, wavelength, choice, limit, comparison)
    })
}

// Whether `verdict` is what the witness alone says of this value.
spec fn is_witness_verdict(
  verdict: Verdict,
  scans: Scans,
  wavelength: Wavelength,
  choice: Choice,
  limit: LinearLimit,
  comparison: Comparison,
) -> Bool {
  (witness, corrected): (Micrometres, Absorbance?) = match verdict {
    :confirmed(by, value) => (by, value)
    :contradicted(by, value) => (by, value)
    :unchecked => return is_shortest(scans, choice.pathlength)
  }

  if not is_witness(witness, scans, choice.pathlength) { return false }
  reading = scans[witness].get(wavelength) else return false
  value = corrected else return reading >= limit
  reading < limit
    and is_corrected(value, comparison, reading, witness)
    and (verdict is :confirmed(..))
      == (exact_excess(comparison, choice.reading, choice.pathlength, reading, witness) <= 0)
}

// Whether `longer` is the next longer pathlength, is at or over the limit, and so sets a floor
// that's above this value by more than their allowance.
pub spec fn is_ruled_out_by(
  longer: Micrometres,
  scans: Scans,
  wavelength: Wavelength,
  choice: Choice,
  limit: LinearLimit,
  comparison: Comparison,
) -> Bool {
  // These two are in millionths, times both pathlengths, but for the factor of 10 mm.
  floor = (limit.units - baseline_of(comparison, longer).units) * choice.pathlength
  value = (choice.reading.units - baseline_of(comparison, choice.pathlength).units) * longer

  is_next_longer(longer, scans, choice.pathlength)
    and scans[longer].get(wavelength) is some(reading)
    and reading >= limit
    and floor > value
    and exact_excess(comparison, choice.reading, choice.pathlength, limit, longer) > 0
}

pub spec fn is_next_longer(longer: Micrometres, scans: Scans, pathlength: Micrometres) -> Bool {
  scans.has(longer)
    and longer > pathlength
    and every other, _ in scans { not (pathlength < other < longer) }
}

pub spec fn is_witness(witness: Micrometres, scans: Scans, pathlength: Micrometres) -> Bool {
  scans.has(witness)
    and witness < pathlength
    and every other, _ in scans { not (witness < other < pathlength) }
}

spec fn is_shortest(scans: Scans, pathlength: Micrometres) -> Bool {
  every other, _ in scans { other >= pathlength }
}
