# Variable Pathlength Normalizer

A library for Rust programs. It reads a folder of microvolume scans of one drop, taken at several
pathlengths, and returns one spectrum on the 10 mm scale.

At each wavelength that all the scans have, it chooses the longest pathlength whose reading is under
your linear limit, and scales that reading to 10 mm. Where the choice switches, it compares the two
pathlengths at every wavelength where both are under the limit. If they differ anywhere by more than
your tolerance, or can't be compared at all, it cuts the spectrum there and tells you why.

That's a *plain run*. A [checked run](#a-checked-run) also corrects for baseline drift, allows for
noise and for the size of each value, and gives every value a verdict. Either kind can give
[ratios](#ratios), such as A260/A280.

**Set the limit below where your detector levels off.** A plain run compares pathlengths only where
the choice switches, so a reading that has levelled off under the limit can go into the spectrum with
no warning. So can one in a checked run, if it's from the shortest pathlength or within the
allowance.

## Try it
Build the crate, and run the small tool in hosts/rust on a sample. Its arguments are the folder, the
linear limit (as measured) and the tolerance (in absorbance at 10 mm).

```sh
stet build --lib rust pathlength.stet -o dist/rust
cargo run --quiet --manifest-path hosts/rust/Cargo.toml -- samples/dna 1.5 0.1
```
```
segment,wavelength_nm,pathlength_um,absorbance_10mm
1,230.000,1000,13.200000
1,240.000,200,17.485000
…
```
With samples/bubble, it prints three segments, reports two rejected joins, and exits with 2. An
error exits with 1.

If a drop is too strong for every pathlength at some wavelengths, their rows have no value. Plain or
checked, the tool then exits with 2, and ends its error output with how many there are, and the lowest
and highest. The library returns such a spectrum like any other.
```
no pathlength is under the limit: 2 from 260.000 to 280.000 nm
```

## A checked run
After the three arguments, add `--check SHARE NOISE`, and optionally `--baseline FROM TO`. Start with
a tolerance of 0, a share of 3, four standard deviations of your instrument's noise, and a baseline
range of 330 to 350 nm. Here one standard deviation is 0.002.

```sh
cargo run --quiet --manifest-path hosts/rust/Cargo.toml -- \
  samples/drift 1.5 0 --check 3 0.008 --baseline 330 350
```
```
segment,wavelength_nm,pathlength_um,absorbance_10mm,corrected_10mm,verdict,witness_um,witness_10mm
1,250.000,1000,12.500000,12.000000,confirmed,200,12.000000
1,260.000,200,29.500000,30.000000,unchecked,,
1,270.000,1000,10.500000,10.000000,confirmed,200,10.000000
1,330.000,1000,0.400000,-0.100000,confirmed,200,0.000000
1,340.000,1000,0.600000,0.100000,confirmed,200,0.000000
```
A scan's *baseline* is the mean of its readings at the wavelengths in the range that all the scans
have, with both ends included, rounded down to a millionth. With no range, it's 0. The run fails if
the range has no such wavelength, or any of those readings is at or over the limit. A *corrected
value* is (reading − baseline) × 10 mm ÷ pathlength. The limit still applies to readings as measured.

Two pathlengths agree at a wavelength if their corrected values, before rounding, differ by no more
than the *allowance*. Joins are judged by it too. It's the sum of:
- the tolerance;
- the share, a percentage from 0 to 100 with up to 2 decimal places, of whichever corrected value is
  further from zero;
- the noise, an absorbance as measured from 0 to 1, × 10 mm ÷ pathlength, once for each of the two.

A value's *witness* is the next shorter pathlength in the folder. The next longer one, if there is
one, is at or over the limit there. So the value has a *floor*, which is the corrected value that the
longer pathlength would have if it read exactly the limit. The value is *ruled out* if it's under its
floor by more than their allowance, before rounding.

| Verdict | When |
|-|-|
| `confirmed` | The witness is under the limit there and agrees, and the value isn't ruled out. |
| `contradicted` | The witness disagrees. Or it's at or over the limit, and then it has no value. Failing those, the value is ruled out, and the row names the longer pathlength in the witness's place, with no value. |
| `unchecked` | There's no shorter pathlength, and the value isn't ruled out. |

A verdict never removes a value or cuts the spectrum. After any refused joins, the error output has
a summary for each pathlength with contradicted values, longest first, and the tool exits with 2 if
there's either. A pathlength may have two summaries: its witness's, and then the longer pathlength's.
Without `--baseline`, the run above refuses two joins, and then reports:
```
200 µm contradicts 1000 µm: 4 from 250.000 to 340.000 nm
```

## Ratios
After all the other arguments, add `--ratio FIRST SECOND` for each pair of wavelengths. The tool then
prints a row for each pair in place of the spectrum. These are A260/A280 and A260/A230.

```sh
cargo run --quiet --manifest-path hosts/rust/Cargo.toml -- \
  samples/dna 1.5 0.1 --ratio 260 280 --ratio 260 230
```
```
first_nm,second_nm,ratio,reason
260.000,280.000,2.068,
260.000,230.000,2.272,
```
A *ratio* is the spectrum's value at the first wavelength divided by its value at the second, as
they're printed. A checked run uses corrected values. It's rounded to 3 decimal places, with halves
going to the even digit, and may be zero or negative. Nothing is interpolated.

A pair with no ratio gets the first of these reasons that applies, and the tool exits with 2.
1. `260.500 nm isn't in the spectrum` or `250.000 nm has no value`, looking at the first wavelength
   and then at the second.
2. `the value at 340.000 nm isn't over 0`, for the second wavelength.
3. `the ratio is too large`, if once rounded it's further from zero than 1,000,000.
4. `200 µm can't be joined to 1000 µm`, if the values are in different segments, and come from two
   pathlengths that disagree or can't be compared. That's what samples/bubble gives for both pairs.
5. `the value at 260.000 nm is contradicted`, in a checked run, looking at the first wavelength and
   then at the second.
6. `the value at 280.000 nm is within the noise`, in a checked run, if the second wavelength's chosen
   reading, less its baseline, is no more than the noise. The first value may be as small as it likes.

Those last two reasons have their limits. An unchecked value is still divided, and a ratio doesn't
say whether its values were unchecked, so print the spectrum to find out. A value that's little over
the noise gives only a rough ratio, though it's printed to 3 places. A plain run has no verdicts and
knows of no noise, so it gives neither reason, and can give a blank a ratio.

Refused joins and contradictions anywhere in the spectrum are still reported, and the tool exits with
2 for them even if every pair has a ratio. There's no line for wavelengths with no value, and one
matters only to a pair that needs it.

## Call it from Rust
Add `stet_pathlength = { path = "dist/rust" }` to your dependencies, with the path to that folder.

```rust
use stet_pathlength::{normalize_folder, stet};

fn main() -> Result<(), Box<dyn std::error::Error>> {
    // In async code, await the call instead.
    let spectrum = stet::block_on(normalize_folder("samples/dna", "1.5".parse()?, "0.1".parse()?))?;
    if let Some(join) = spectrum.rejected_joins.first() {
        return Err(format!("the pathlengths can't be joined: {join:?}").into());
    }

    for point in spectrum.segments.concat() {
        match point.choice {
            Some(choice) => println!("{} nm: {}", point.wavelength, choice.normalized),
            None => println!("{} nm: over the limit at every pathlength", point.wavelength),
        }
    }
    Ok(())
}
```
For a checked run, call `check_folder`.

```rust
use stet_pathlength::{check_folder, stet, BaselineRange};

fn main() -> Result<(), Box<dyn std::error::Error>> {
    let (limit, tolerance) = ("1.5".parse()?, "0".parse()?);
    let (share, noise) = ("3".parse()?, "0.008".parse()?);
    let range = BaselineRange { from: "330".parse()?, to: "350".parse()? };
    let call = check_folder("samples/drift", limit, tolerance, share, noise, Some(&range));
    let spectrum = stet::block_on(call)?;
    if !spectrum.rejected_joins.is_empty() || !spectrum.contradictions.is_empty() {
        return Err("the pathlengths disagree".into());
    }

    for point in spectrum.segments.concat() {
        match point.value {
            Some(it) => println!("{} nm: {}, {:?}", point.wavelength, it.corrected, it.verdict),
            None => println!("{} nm: over the limit at every pathlength", point.wavelength),
        }
    }
    Ok(())
}
```
For ratios, call `folder_ratios` or `checked_folder_ratios`. They take the arguments of those two
calls and then the pairs, and fail when those would.

```rust
use stet_pathlength::{folder_ratios, stet, Answer, Pair};

fn main() -> Result<(), Box<dyn std::error::Error>> {
    let pairs = [Pair { first: "260".parse()?, second: "280".parse()? }];
    let call = folder_ratios("samples/dna", "1.5".parse()?, "0.1".parse()?, &pairs);
    let ratios = stet::block_on(call)?;
    if !ratios.rejected_joins.is_empty() || !ratios.contradictions.is_empty() {
        return Err("the pathlengths disagree".into());
    }

    match &ratios.answers[0] {
        Answer::Ratio(ratio) => println!("A260/A280 is {ratio}"),
        Answer::NoRatio(reason) => println!("there's no A260/A280: {reason}"),
    }
    Ok(())
}
```
- The limit has to be over 0, and the tolerance can't be negative.
- Numbers are exact decimals. `units()` gives an absorbance in millionths, and a wavelength in
  thousandths of a nanometre.
- If the scans can't be read, the call fails with a `Problem` that says where and why. It also fails
  if a scan has no rows, or no wavelength is in all the scans. A wavelength that they all have is a
  success even if it has no value. A checked run fails with a `CheckFolderFailure`, which holds a
  `Problem` or a `BaselineProblem`.
- Keep the folder unchanged during a call. If it's replaced, or is a link that's pointed elsewhere,
  scans of two drops can be mixed with no error.
- The future runs on any executor, but it reads and computes on the thread that polls it. That takes
  about a second for each million readings.

## Scan files
A folder may have any name in UTF-8 that the system allows, and it's taken byte for byte. A path that
isn't UTF-8 is refused: the tool says so and exits with 1, and the library's `&str` can't hold one.

Each file in the folder whose name ends in `.scan` is one scan, even a hidden one, unless the name
begins with `._`, like the files that macOS leaves on a USB stick. Other names are ignored, and
subfolders aren't searched. It's an error if a scan's name isn't a file that can be read. A symbolic
link goes by its own name, whatever its target is called.

```
# A comment runs from # to the end of its line.
pathlength_um 200
250   0.5364
260.5 0.5997
end
```
The pathlength comes first, in whole micrometres. Each row has a wavelength in nanometres (up to 3
decimal places) and an absorbance (up to 6), with spaces or tabs between them. Rows may be in any
order. `end` is required, so that a file that was cut short is noticed. There's no row count, so
rows that were deleted from a file can't be noticed. A line ends with LF, CR LF or CR. A `#` straight
after a decimal point doesn't begin a comment, so the `1.#INF` that some instruments print for
infinity is an error, and not a reading of 1.

An absorbance has to be over -1, as it's written in the file. One of -1 or less, such as the -9999
that some instruments write for "too dark", makes the file malformed, even on a row that wouldn't be
used. Write "too dark" as a reading at or over the linear limit. Negative readings over -1 are used
like any other, so a value on the 10 mm scale may still be below -1.

## What's proved
The proofs are about the library. The Rust tool, with its CSV, warnings and exit codes, is
[only tested](#whats-only-tested).

For any folder:
- The spectrum is made from every file whose name ends in `.scan`, in upper or lower case, and
  doesn't begin with `._`. No scan is skipped, and no other name is read.
- The library never writes to a file, and no folder can make it panic.
- A call that succeeds gives at least one wavelength.
- With valid settings, a call fails in these cases and no others. The problem that it reports is a
  real one, and names the right files or reading.
  - The folder can't be listed, or has no scans.
  - A scan can't be read, isn't in the format, or has no rows.
  - Two scans have the same pathlength, or no wavelength is in all the scans.
  - A checked run's baseline range has no wavelength that's in all the scans, or a reading at such a
    wavelength is at or over the limit.

For any file in UTF-8 with LF line endings (other files are first converted to that, which is only
tested):
- It's accepted if it has a header, then rows with no wavelength repeated, then `end`, with every
  number in range and no zero byte anywhere. Otherwise it's refused. So one absorbance of -1 or less,
  on any row, means that no spectrum is made.
- Its pathlength and its readings are taken as written. No row is lost, changed or made up.

For a plain run:
- The spectrum has exactly the wavelengths that all the scans have, once each, in ascending order.
- Each wavelength uses the reading of the longest pathlength that's under the limit there. It has no
  value only if none is.
- Each value is the reading × 10 mm ÷ the pathlength, to the nearest millionth.
- Where the choice switches, the two pathlengths are compared at every wavelength where both are
  under the limit. They're joined if there is such a wavelength, and they're within the tolerance at
  every one. Otherwise the spectrum is cut there, and it's cut nowhere else.
- Each cut is listed, with the wavelength and pathlength on both sides, and a true reason. Either the
  two can't be compared, or it gives the wavelength where they differ most (the lowest, on a tie) and
  both values there.

For a checked run:
- It has the same wavelengths, pathlengths and uncorrected values as a plain run.
- Each baseline is the mean that's [described above](#a-checked-run), and each corrected value is
  right to the nearest millionth.
- It's cut as a plain run is, but by corrected values and their allowance. A cut's reason gives the
  wavelength where the difference most exceeds the allowance (the lowest, on a tie).
- Each value has the right verdict, which names the right pathlength. The witness's corrected value
  is given if it's the one named and is under the limit, and not otherwise.
- Even once they're rounded, a confirmed value and its witness's are within the allowance, and a
  value that isn't contradicted is no further under its floor than the allowance, give or take two
  millionths.
- Each pathlength has one summary for each pathlength that its contradicted values name, and there
  are no others. They're in the order above, and give the right count, and lowest and highest
  wavelength.
- With a baseline range, adding one amount to every reading of a scan changes no chosen pathlength,
  corrected value, verdict or join. That's so long as no reading crosses the limit, and the run
  succeeds both before and after. The one exception is that the scan's own floor may rule out a value
  in one run that's confirmed or unchecked in the other.

For the ratios of either kind of run:
- Each ratio is the quotient of the two values in that run's spectrum, to the nearest thousandth,
  with halves going to the even digit. In a checked run, those are the corrected values.
- Each pair gets one answer, in the order asked, and it's the one that it would get if asked alone.
- A pair gets the first of the [six reasons](#ratios) that applies, and a ratio if none does. It's
  only told that two pathlengths can't be joined if the run refused some join.
- A checked run makes no ratio from a contradicted value, and never divides by one that's within the
  noise.
- The answers come with all of that run's refused joins and contradictions.

The proofs rely on Stet's standard library, such as for reading a decimal number, and on the names
and bytes that the system gives. They don't cover running out of memory. They also don't say that
the files were all read at the same moment, so let the instrument finish writing first.

## What's only tested
- Calls from Rust, including those on several threads at once, and the Rust tool.
- That the folder that's read is the one that you named, whatever it's called.
- That converting a file loses and changes no row, if it isn't valid UTF-8, or has CR or CR LF line
  endings, as a file from Windows does.
- Which line and defect are reported for a malformed file, and the wording of messages.
- That `._` files don't change which problem is reported, if a folder has several.
- Which reading is named if several in a baseline range are at or over the limit.
- That adding an amount to a scan doesn't change whether or how a run with a baseline range fails,
  or any summary but that of its own floor.
- That a value that's halfway between two millionths rounds to the even one.

tests/model.tests also compares generated folders of up to seven scans with a slow model, for both
kinds of run and their ratios.

## What's checked at run time
- Every read stays inside the folder, and a link that leads out of it is an error.
- The limit is over 0, and the tolerance isn't negative.
- The share and the noise are in range, and a baseline range is two wavelengths that aren't reversed.
- Both of a pair's wavelengths are over 0.
