# Variable Pathlength Normalizer

A microvolume spectrophotometer scans one drop at several short pathlengths, so that a strong sample
stays readable. This library reads a folder of those scans, and gives a Rust program one spectrum on
the familiar 10 mm scale, or ratios from it such as A260/A280. It tells you when the pathlengths
disagree, as they do if the drop has a bubble in it.

The library is written in Stet. A small command-line tool in hosts/rust calls it.

## Check a drop's purity
Run these two commands from the top of the project. The first builds the library as a crate. The
second checks a drop of DNA, takes out its baseline drift, and prints A260/A280 and A260/A230.

```sh
stet build --lib rust pathlength.stet -o dist/rust
cargo run --quiet --manifest-path hosts/rust/Cargo.toml -- \
  samples/purity 1.5 0 --check 3 0.008 --baseline 330 350 --ratio 260 280 --ratio 260 230
```
```
first_nm,second_nm,ratio,reason
260.000,280.000,1.852,
260.000,230.000,2.083,
```
The tool gives no warning and [exits with 0](#exit-codes), so it found nothing wrong with this drop.
Read the [limits](#limits) before you rely on that.

The arguments have to come in this order. The first three are required.

| Argument | What it means |
|-|-|
| `samples/purity` | The folder has one [scan file](#scan-files) for each pathlength. |
| `1.5` | The *linear limit* is an absorbance as measured, and only readings under it are used. It has to be over 0. Set it below where your detector levels off. |
| `0` | The *tolerance* is how far two pathlengths may differ, in absorbance at 10 mm. It can't be negative. Start with 0 in a checked run. |
| `--check 3 0.008` | This makes it a *checked run*, in which they may also differ by a *share* of 3% and by a *noise* of 0.008. Start with a share of 3, and four standard deviations of your instrument's noise. |
| `--baseline 330 350` | A checked run takes each scan's baseline from this range, where the drop shouldn't absorb. Its ends are in nanometres, are over 0, and have up to 3 decimal places. |
| `--ratio 260 280` | This asks for the value at 260 nm divided by the value at 280 nm. Repeat it for each pair. |

Leave out the ratios to see the spectrum that they came from.

```sh
cargo run --quiet --manifest-path hosts/rust/Cargo.toml -- \
  samples/purity 1.5 0 --check 3 0.008 --baseline 330 350
```
```
segment,wavelength_nm,pathlength_um,absorbance_10mm,corrected_10mm,verdict,witness_um,witness_10mm
1,230.000,1000,12.500000,12.000000,confirmed,200,12.050000
1,260.000,200,24.500000,25.000000,confirmed,50,25.200000
1,280.000,1000,14.000000,13.500000,confirmed,200,13.450000
1,330.000,1000,0.510000,0.010000,confirmed,200,0.000000
1,340.000,1000,0.490000,-0.010000,confirmed,200,-0.050000
1,350.000,1000,0.500000,0.000000,confirmed,200,0.050000
```
The peak at 260 nm is too strong for 1000 µm, so its value comes from 200 µm, and 50 µm confirms it.

Without `--check`, it's a *plain run*. That corrects nothing, allows only the tolerance, and gives no
verdicts, so its spectrum has just the first four columns. Try `samples/dna 1.5 0.1` for a good drop,
and `samples/bubble 1.5 0.1` for one whose pathlengths disagree.

## Exit codes
| Code | What it means |
|-|-|
| 0 | The tool printed a CSV, and found nothing wrong. |
| 1 | The run failed, and the error output says why. An argument, the folder, a scan or the baseline range couldn't be used, and then there's no CSV. Or the tool couldn't write its output. |
| 2 | The tool printed a CSV, but a join was refused, a value was contradicted, a printed wavelength has no value, or a pair has no ratio. |

With code 2, a pair that has no ratio has the reason in its row. The other three cases are warnings
in the error output, which come in this order.

```
didn't join 1000 µm at 250.000 nm to 200 µm at 260.000 nm: they give 10.000000 and 15.000000 at 250.000 nm
200 µm contradicts 1000 µm: 1 from 250.000 to 250.000 nm
no pathlength is under the limit: 1 from 270.000 to 270.000 nm
```
The last two each give a count of wavelengths, and the lowest and highest of them.

With `--ratio`, a refused join or a contradiction anywhere in the spectrum still gives its warning and
code 2, even if every pair has a ratio. There's no warning of wavelengths with no value, and one
matters only to a pair that needs it.

## Call it from Rust
Add `stet_pathlength = { path = "dist/rust" }` to your dependencies, with the path to that folder.
This program makes the same run as the first example.

```rust
use stet_pathlength::{checked_folder_ratios, stet, Answer, BaselineRange, Pair};

fn main() -> Result<(), Box<dyn std::error::Error>> {
    let folder = "samples/purity";
    let (limit, tolerance) = ("1.5".parse()?, "0".parse()?);
    let (share, noise) = ("3".parse()?, "0.008".parse()?);
    let range = BaselineRange { from: "330".parse()?, to: "350".parse()? };
    let pairs = [
        Pair { first: "260".parse()?, second: "280".parse()? },
        Pair { first: "260".parse()?, second: "230".parse()? },
    ];

    // In async code, await the call instead.
    let call = checked_folder_ratios(folder, limit, tolerance, share, noise, Some(&range), &pairs);
    let ratios = stet::block_on(call)?;
    if !ratios.rejected_joins.is_empty() || !ratios.contradictions.is_empty() {
        return Err("the pathlengths disagree".into());
    }

    for (Pair { first, second }, answer) in pairs.iter().zip(&ratios.answers) {
        match answer {
            Answer::Ratio(ratio) => println!("{first} nm over {second} nm is {ratio}"),
            Answer::NoRatio(reason) => println!("there's no ratio: {reason}"),
        }
    }
    Ok(())
}
```
There are four calls. Each takes the folder, the limit and the tolerance first.

| Call | It also takes | It returns |
|-|-|-|
| `checked_folder_ratios` | the share, the noise, an optional baseline range and the pairs | a checked run's `Ratios` |
| `check_folder` | the share, the noise and an optional baseline range | a `CheckedSpectrum` |
| `folder_ratios` | the pairs | a plain run's `Ratios` |
| `normalize_folder` | nothing more | a plain run's `Spectrum` |

- A disagreement isn't a failure, so look at `rejected_joins` after any call, and at `contradictions`
  after a checked one.
- A spectrum's `segments` hold its points. A wavelength with no value isn't a failure either, and its
  point's `choice`, or `value` in a checked run, is `None`.
- A call fails with a `Problem` that says where and why if the scans can't be read, a scan has no
  rows, or no wavelength is in all the scans. A checked run's failure, such as `CheckFolderFailure`,
  holds a `Problem` or a `BaselineProblem`. A call for ratios fails when the call for its spectrum
  would.
- Numbers are exact decimals. `units()` gives an absorbance in millionths, and a wavelength in
  thousandths of a nanometre.
- The future runs on any executor, but it reads and computes on the thread that polls it. That takes
  about a second for each million readings.

## Scan files
Each file in the folder whose name ends in `.scan`, in upper or lower case, is one scan. That goes for
a hidden one too, unless its name begins with `._`, like the files that macOS leaves on a USB stick.
Other names are ignored, and subfolders aren't searched. It's an error if a scan's name isn't a file
that can be read. A symbolic link goes by its own name, whatever its target is called. The folder may
have any name in UTF-8 that the system allows, and it's taken byte for byte.

```
# A comment runs from # to the end of its line.
pathlength_um 200
250   0.5364
260.5 0.5997
end
```
The pathlength comes first, in whole micrometres. Each row has a wavelength in nanometres (up to 3
decimal places) and an absorbance (up to 6), with spaces or tabs between them. Rows may be in any
order. `end` is required, so that a file that was cut short is noticed. A line ends with LF, CR LF or
CR. A `#` straight after a decimal point doesn't begin a comment, so the `1.#INF` that some
instruments print for infinity is an error, and not a reading of 1.

An absorbance has to be over -1, as it's written in the file. One of -1 or less, such as the -9999
that some instruments write for "too dark", makes the file malformed, even on a row that wouldn't be
used. Write "too dark" as a reading at or over the linear limit. Negative readings over -1 are used
like any other, so a value on the 10 mm scale may still be below -1.

## How the answers are worked out
### The spectrum
At each wavelength that all the scans have, the library chooses the longest pathlength whose reading
is under the limit, and scales that reading to 10 mm. If the drop is too strong for every pathlength,
the wavelength stays in the spectrum with no value.

A *join* is a place where the choice switches. There the library compares the two pathlengths, at
every wavelength where both are under the limit. If they disagree at any of those, or there are none,
it refuses the join and tells you why. That cuts the spectrum into *segments*, but loses no
wavelength.

### Baselines
A scan's *baseline* is the mean of its readings at the wavelengths in the range that all the scans
have, with both ends included, rounded down to a millionth. With no range, it's 0. The run fails if
the range has no such wavelength, or any of those readings is at or over the limit. A *corrected
value* is (reading − baseline) × 10 mm ÷ pathlength. The limit still applies to readings as measured.

### When two pathlengths agree
In a plain run, two pathlengths agree at a wavelength if their values, before rounding, differ by no
more than the tolerance. A checked run compares corrected values, and they may differ by the
*allowance*. That's the sum of:
- the tolerance;
- the share, a percentage from 0 to 100 with up to 2 decimal places, of whichever corrected value is
  further from zero;
- the noise, an absorbance as measured from 0 to 1, × 10 mm ÷ pathlength, once for each of the two.

### Verdicts
A checked run gives each value a verdict.

A value's *witness* is the next shorter pathlength in the folder. The next longer one, if there is
one, is at or over the limit there. So the value has a *floor*, which is the corrected value that the
longer pathlength would have if it read exactly the limit. The value is *ruled out* if it's under its
floor by more than their allowance, before rounding.

| Verdict | When |
|-|-|
| `confirmed` | The witness is under the limit there and agrees, and the value isn't ruled out. |
| `contradicted` | The witness disagrees. Or it's at or over the limit, and then it has no value. Failing those, the value is ruled out, and the row names the longer pathlength in the witness's place, with no value. |
| `unchecked` | There's no shorter pathlength, and the value isn't ruled out. |

A verdict never removes a value or cuts the spectrum. Each pathlength with contradicted values gets a
*summary* of them, and the longest comes first. It may have two: its witness's, and then the longer
pathlength's.

### Ratios
A *ratio* is the spectrum's value at the first wavelength divided by its value at the second, as
they're printed. A checked run uses corrected values. It's rounded to 3 decimal places, with halves
going to the even digit, and may be zero or negative. Nothing is interpolated.

A pair with no ratio gets the first of these reasons that applies.
1. `260.500 nm isn't in the spectrum` or `250.000 nm has no value`, looking at the first wavelength
   and then at the second.
2. `the value at 340.000 nm isn't over 0`, for the second wavelength.
3. `the ratio is too large`, if once rounded it's further from zero than 1,000,000.
4. `200 µm can't be joined to 1000 µm`, if the values are in different segments, and come from two
   pathlengths that disagree or can't be compared. samples/bubble gives this for A260/A280.
5. `the value at 260.000 nm is contradicted`, in a checked run, looking at the first wavelength and
   then at the second.
6. `the value at 280.000 nm is within the noise`, in a checked run, if the second wavelength's chosen
   reading, less its baseline, is no more than the noise. The first value may be as small as it likes.

## Limits
A run can find nothing wrong and still mislead you in these ways.
- **Any reading under the limit is trusted.** A plain run compares pathlengths only where the choice
  switches, so a reading that has levelled off under the limit can go into the spectrum with no
  warning. So can one in a checked run, if it's from the shortest pathlength or within the allowance.
- **A much shorter witness has a wide allowance, and confirms almost anything.** If 1000 µm reads 1.45
  and 10 µm reads 0.022, then 14.5 is confirmed by 22, since a noise of 0.008 alone allows 8.08.
- **Each join may add one tolerance, so two pathlengths that disagree are divided if a third links
  them.** Values in one segment are already joined. With a tolerance of 0.1, 1000 µm may give 14 where
  50 µm gives 14.18, so long as 200 µm gives 14.09.
- **A ratio doesn't say whether its values were unchecked.** They're divided like any others, so
  print the spectrum to find out.
- **A value that's little over the noise gives only a rough ratio,** though it's printed to 3 places.
  A plain run has no verdicts and knows of no noise, so it can even give a blank a ratio.
- **A file that's saved again during a call can mix two drops.** Saving it under another name and
  then renaming it keeps that file whole. Whole scans of two drops can still be mixed, as they can if
  the folder is replaced or is a link that's pointed elsewhere. So keep the folder unchanged during a
  call.
- **Rows that were deleted from a file can't be noticed,** since a file has no row count.

Some sound input is refused.
- **A link whose path goes by way of the outside is refused with "access is denied",** even if it ends
  inside the folder. In a folder named d, link to `raw` and not to `../d/raw`.
- **A folder's path has to be UTF-8.** The tool refuses any other, and the library's `&str` can't hold
  one.

## What's proved
The proofs are about the library. `stet prove` checks them, and they cover every input, where a test
only tries some. The Rust tool, with its CSV, warnings and exit codes, is
[only tested](#whats-only-tested).

These hold for any folder:
- The spectrum is made from every file whose name ends in `.scan`, in upper or lower case, and
  doesn't begin with `._`. No scan is skipped, and no other name is read.
- The library never writes to a file, and no folder can make it panic.
- A call that succeeds gives at least one wavelength.
- With valid settings, a call fails in these cases and no others. The problem that it reports is a
  real one, and names the right files or reading.
  - The folder can't be listed, or has no scans.
  - A scan can't be read, isn't in the format, or has no rows.
  - Two scans have the same pathlength, or no wavelength is in all the scans.
  - A checked run's baseline range has no wavelength that's in all the scans, or a reading at such a
    wavelength is at or over the limit.

These hold for any file in UTF-8 with LF line endings. Other files are first converted to that, and
the conversion is only tested.
- It's accepted if it has a header, then rows with no wavelength repeated, then `end`, with every
  number in range and no zero byte anywhere. Otherwise it's refused. So one absorbance of -1 or less,
  on any row, means that no spectrum is made.
- Its pathlength and its readings are taken as written. No row is lost, changed or made up.

These hold for a plain run:
- The spectrum has exactly the wavelengths that all the scans have, once each, in ascending order.
- Each wavelength uses the reading of the longest pathlength that's under the limit there. It has no
  value only if none is.
- Each value is the reading × 10 mm ÷ the pathlength, to the nearest millionth.
- Where the choice switches, the two pathlengths are compared at every wavelength where both are
  under the limit. They're joined if there is such a wavelength, and they're within the tolerance at
  every one. Otherwise the spectrum is cut there, and it's cut nowhere else.
- Each cut is listed, with the wavelength and pathlength on both sides, and a true reason. Either the
  two can't be compared, or it gives the wavelength where they differ most (the lowest, on a tie) and
  both values there.

These hold for a checked run:
- It has the same wavelengths, pathlengths and uncorrected values as a plain run.
- Each baseline is the mean that's [described above](#baselines), and each corrected value is
  right to the nearest millionth.
- It's cut as a plain run is, but by corrected values and their allowance. A cut's reason gives the
  wavelength where the difference most exceeds the allowance (the lowest, on a tie).
- Each value has the right verdict, which names the right pathlength. The witness's corrected value
  is given if it's the one named and is under the limit, and not otherwise.
- Even once they're rounded, a confirmed value and its witness's are within the allowance, and a
  value that isn't contradicted is no further under its floor than the allowance, give or take two
  millionths.
- Each pathlength has one summary for each pathlength that its contradicted values name, and there
  are no others. They're in the order above, and give the right count, and lowest and highest
  wavelength.
- With a baseline range, adding one amount to every reading of a scan changes no chosen pathlength,
  corrected value, verdict or join. That's so long as no reading crosses the limit, and the run
  succeeds both before and after. The one exception is that the scan's own floor may rule out a value
  in one run that's confirmed or unchecked in the other.

These hold for the ratios of either kind of run:
- Each ratio is the quotient of the two values in that run's spectrum, to the nearest thousandth,
  with halves going to the even digit. In a checked run, those are the corrected values.
- Each pair gets one answer, in the order asked, and it's the one that it would get if asked alone.
- A pair gets the first of the [six reasons](#ratios) that applies, and a ratio if none does. It's
  only told that two pathlengths can't be joined if the run refused some join.
- A checked run makes no ratio from a contradicted value, and never divides by one that's within the
  noise. A plain run never gives either of those reasons.
- The answers come with all of that run's refused joins and contradictions.

The proofs rely on Stet's standard library, such as for reading a decimal number, and on the names
and bytes that the system gives. They don't cover running out of memory. They also don't say that
the files were all read at the same moment, so let the instrument finish writing first.

## What's only tested
`stet test --scripts` runs the tests. They're all that covers the following:
- Rust can call the library, even on several threads at once, and the tool prints what's described
  above.
- The folder that's read is the one that you named, whatever it's called.
- Converting a file loses and changes no row, if it isn't valid UTF-8, or has CR or CR LF line
  endings, as a file from Windows does.
- The right line and defect are reported for a malformed file, and messages have the right wording.
- `._` files don't change which problem is reported, if a folder has several.
- The right reading is named if several in a baseline range are at or over the limit.
- Adding an amount to a scan doesn't change whether or how a run with a baseline range fails, or any
  summary but that of its own floor.
- A value that's halfway between two millionths rounds to the even one.

tests/model.tests also compares generated folders of up to seven scans with a slow model, for both
kinds of run and their ratios.

## What's checked at run time
- Every read stays inside the folder, and a link that leads out of it is an error.
- The limit is over 0, and the tolerance isn't negative.
- The share and the noise are in range, and a baseline range is two wavelengths that aren't reversed.
- Both of a pair's wavelengths are over 0.
