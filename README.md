# Variable Pathlength Normalizer

A library for Rust programs. It reads a folder of microvolume scans of one drop, taken at several
pathlengths, and returns one spectrum on the 10 mm scale.

At each wavelength that all the scans have, it chooses the longest pathlength whose reading is under
your linear limit, and scales that reading to 10 mm. Where the choice switches, it compares the two
pathlengths at every wavelength where both are under the limit. If they differ anywhere by more than
your tolerance, or can't be compared at all, it cuts the spectrum there and tells you why.

## Try it
Build the crate, and run the small tool in hosts/rust on a sample. Its arguments are the folder, the
linear limit (as measured) and the tolerance (in absorbance at 10 mm).

```sh
stet build --lib rust pathlength.stet -o dist/rust
cargo run --quiet --manifest-path hosts/rust/Cargo.toml -- samples/dna 1.5 0.1
```
```
segment,wavelength_nm,pathlength_um,absorbance_10mm
1,230.000,1000,13.200000
1,240.000,200,17.485000
…
```
With samples/bubble, it prints three segments, reports two rejected joins, and exits with 2. An
error exits with 1.

## Call it from Rust
Add `stet_pathlength = { path = "dist/rust" }` to your dependencies, with the path to that folder.

```rust
use stet_pathlength::{normalize_folder, stet};

fn main() -> Result<(), Box<dyn std::error::Error>> {
    // In async code, await the call instead.
    let spectrum = stet::block_on(normalize_folder("samples/dna", "1.5".parse()?, "0.1".parse()?))?;
    if let Some(join) = spectrum.rejected_joins.first() {
        return Err(format!("the pathlengths can't be joined: {join:?}").into());
    }

    for point in spectrum.segments.concat() {
        match point.choice {
            Some(choice) => println!("{} nm: {}", point.wavelength, choice.normalized),
            None => println!("{} nm: over the limit at every pathlength", point.wavelength),
        }
    }
    Ok(())
}
```
- The limit has to be over 0, and the tolerance can't be negative.
- Numbers are exact decimals. `units()` gives an absorbance in millionths, and a wavelength in
  thousandths of a nanometre.
- If the scans can't be read, the call fails with a `Problem` that says where and why.
- The future runs on any executor, but it reads and computes on the thread that polls it. That takes
  about a second for each million readings.

## Scan files
Each file in the folder whose name ends in `.scan` is one scan. Other files and subfolders are
ignored.

```
# A comment runs from # to the end of its line.
pathlength_um 200
250   0.5364
260.5 0.5997
end
```
The pathlength comes first, in whole micrometres. Each row has a wavelength in nanometres (up to 3
decimal places) and an absorbance (up to 6), with spaces or tabs between them. Rows may be in any
order. `end` is required, so that a file that was cut short is noticed. A line ends with LF, CR LF
or CR.

## What's proved
For any scans, once they've been read:
- The spectrum has exactly the wavelengths that all the scans have, once each, in ascending order.
- Each chosen reading is that scan's own and is under the limit, and no longer pathlength's is. A
  wavelength has no value only if no reading there is under the limit.
- Each value is the reading × 10 mm ÷ the pathlength, to the nearest millionth. So it's exact
  whenever that quotient has at most six decimal places.
- Within a segment, the choice only switches between pathlengths that overlap and are within the
  tolerance all through their overlap. The spectrum is cut at every other switch and nowhere else,
  and each cut is listed with the wavelength and pathlength on both sides.

The compiler also checks that the library never writes to a file.

## What's only tested
Finding and parsing the files, the reason that's given for a rejected join, and the Rust tool.

Staying inside the folder is checked on every read, and a link that leads out of it is an error.
