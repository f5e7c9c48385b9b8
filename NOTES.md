# Notes

## Rules that must always hold
These are for both a plain run and a checked run, unless they name one, and whether I ask for the
spectrum or for ratios.

### The folder
1. Nothing outside the folder that I name is read, and nothing is written. Whatever a folder is
   called, I never get another folder's scans.
2. Every scan in the folder counts, however many there are, and no other file does. So adding or
   removing files whose names begin with `._` never changes my answer, unless a scan is a symbolic
   link to one. A link goes by its own name, and is followed like any other inside the folder, so
   removing its target gives an error that names the link.
3. A scan file that is malformed, cut short or unreadable, or has a reading of -1 or less, is an
   error. It's never skipped or used in part.
4. A folder of good scans with a wavelength in common is never refused, unless I give a baseline
   range that has no such wavelength, or has one at which a reading is at or over the limit.

### The spectrum
5. A call that succeeds gives me at least one wavelength, and exactly those that all the scans have,
   once each, in ascending order.
6. A reading at or over the linear limit never gets into my spectrum, a baseline or a witness's
   value. Each wavelength uses the longest pathlength that is under the limit there, and has no value
   only if none is.
7. Each value is the chosen reading times 10 mm divided by its pathlength, to the nearest millionth.
8. Pathlengths that disagree by more than the tolerance are never joined, and I'm told of each join
   that was refused. Those that agree are joined. A checked run compares corrected values, and has
   the allowance as its tolerance.
9. If the tool prints a spectrum in which any wavelength has no value, it tells me, and exits with 2.

### A checked run
10. A checked run that succeeds gives the same wavelengths, pathlengths and uncorrected values as a
    plain run. A verdict never removes a value or cuts the spectrum.
11. No value is called confirmed unless its witness is under the limit there and agrees with it. A
    value that's under its floor by more than the allowance is always called contradicted. I'm told
    of every contradiction. README.md defines the witness and the floor.
12. With a baseline range, adding one amount to every reading of a scan changes no corrected value,
    verdict or join, so long as its readings stay valid and none crosses the limit. The one exception
    is that it moves the floor that the scan sets, and so may change a verdict by that floor.

### Ratios
13. Each pair gets one answer, in the order that I asked, and its answer doesn't depend on the other
    pairs.
14. Any ratio that I'm given is the quotient of the two values in that run's spectrum, as they're
    printed, to the nearest thousandth. A checked run uses corrected values.
15. No ratio is made from values in different segments, unless they have the same pathlength, or two
    that agree as a join's have to. Nor does a checked run make one from a contradicted value, or
    divide by a value whose reading, less its baseline, is no more than the noise.

## Other rules
- Wavelengths match only if they're equal as numbers.
- Two pathlengths are compared even at wavelengths that a third scan lacks, and their baselines are
  taken off there too.
- If wavelengths with no value lie between two different pathlengths, that is still a join. When
  it's refused, they stay in the earlier segment.
- A summary counts its values even if they're in several segments, or have others between them. A
  value counts only in the summary of the pathlength that its row names.
- A comment runs on past any break that isn't LF, CR LF or CR, such as U+2028.
- A zero byte is an error even in a comment, since it may be where a crash lost some rows. So a
  file in UTF-16 is an error too.
- A number with too many decimal places is an error, and isn't rounded. So is an absorbance over
  900,000,000, which might not fit once scaled, or a pathlength that doesn't fit in 32 bits.
- A problem with the folder is reported before one with the baseline range. If several readings in
  the range are at or over the limit, the error names the longest such pathlength, and its lowest
  such wavelength.
