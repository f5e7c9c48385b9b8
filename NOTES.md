# Notes

## Rules that must always hold
These are for both a plain run and a checked run, unless they name one, and whether I ask for the
spectrum or for ratios.

1. A reading at or over the linear limit never gets into my spectrum, a baseline or a witness's
   value.
2. Each wavelength uses the longest pathlength that is under the limit there, and has no value only
   if none is.
3. Each value is the chosen reading times 10 mm divided by its pathlength, to the nearest millionth.
4. A call that succeeds gives me at least one wavelength, and exactly those that all the scans have,
   once each, in ascending order.
5. Pathlengths that disagree by more than the tolerance are never joined, and I'm told of each join
   that was refused. Those that agree are joined. A checked run compares corrected values, and has
   the allowance as its tolerance.
6. A scan file that is malformed, cut short or unreadable is an error, and is never skipped or used
   in part.
7. Nothing outside the folder that I name is read, and nothing is written. Whatever a folder is
   called, I never get another folder's scans.
8. Every scan in the folder counts, however many there are, and no other file does. A folder of good
   scans with a wavelength in common is never refused, unless I give a baseline range that has no
   such wavelength, or has one at which a reading is at or over the limit.
9. No spectrum is ever made from a folder in which a scan has a reading of -1 or less.
10. Adding or removing files whose names begin with `._` never changes my answer, unless a scan is a
    symbolic link to one. A link goes by its own name, and is followed like any other inside the
    folder, so removing its target gives an error that names the link.
11. No value is called confirmed unless its witness, the next shorter pathlength in the folder, is
    under the limit there and agrees with it. I'm told of every contradiction.
12. With a baseline range, adding one amount to every reading of a scan changes no corrected value,
    verdict or join, so long as its readings stay valid and none crosses the limit. The one exception
    is that it moves the floor that the scan sets, and so may change a verdict by that floor.
13. A checked run that succeeds gives the same wavelengths, pathlengths and uncorrected values as a
    plain run. A verdict never removes a value or cuts the spectrum.
14. Any ratio that I'm given is the quotient of the two values in that run's spectrum, as they're
    printed, to the nearest thousandth. A checked run uses corrected values.
15. Each pair gets one answer, in the order that I asked, and its answer doesn't depend on the other
    pairs.
16. No ratio is made from values in different segments, unless they have the same pathlength, or two
    that agree as a join's have to.
17. In a checked run, a value that's under its floor by more than the allowance is always called
    contradicted, and I'm told of it. Its floor is the corrected value that the next longer
    pathlength in the folder would have if it read exactly the limit.
18. A checked run never makes a ratio from a contradicted value, or divides by one that's within the
    noise, which is one whose reading, less its baseline, is no more than the noise.
19. If the tool prints a spectrum in which any wavelength has no value, it tells me, and exits with 2.

## Other rules
- Two pathlengths "share" the wavelengths that both files have and where both readings are under the
  limit.
- The tolerance is absolute, in absorbance on the 10 mm scale. It applies to each shared wavelength,
  and not to their average.
- If no pathlength is under the limit at a wavelength, it stays in the spectrum, with no value and no
  pathlength.
- When a join is refused, every wavelength is still returned. The spectrum is cut into separate
  segments at that join, and the join is listed.
- Any reading that's under the limit is trusted, and a plain run compares pathlengths only where the
  choice switches. If a detector levels off below the limit, the limit was set too high.
- The caller keeps the folder unchanged during a call.
- A file has no row count, so deleted rows can't be noticed. Only LF, CR LF and CR end a line, so a
  comment runs on past any other break, such as U+2028.
- A reading that equals the limit isn't under it. A difference that equals the tolerance, or the
  allowance, is allowed.
- Joins and verdicts are judged on exact values, before rounding. A value that's halfway between two
  millionths rounds to the even one, but a baseline is rounded down.
- Two pathlengths are compared even at wavelengths that a third file lacks.
- If wavelengths with no value lie between two different pathlengths, that is still a join. When
  it's refused, they stay in the earlier segment.
- Wavelengths match only if they're equal as numbers. Nothing is interpolated.
- It's an error if the folder has no scans, two files have the same pathlength, or a file repeats a
  wavelength. `.scan` may be in upper or lower case.
- A zero byte is an error even in a comment, since it may be where a crash lost some rows. So a
  file in UTF-16 is an error too.
- A number with too many decimal places is an error, and isn't rounded. So is an absorbance over
  900,000,000, which might not fit once scaled, or a pathlength that doesn't fit in 32 bits.
- A baseline range's ends are wavelengths, so they're over 0 and have at most 3 decimal places.
- A problem with the folder is reported before one with the baseline range. If several readings in
  the range are at or over the limit, the error names the longest such pathlength, and its lowest
  such wavelength.
- A baseline comes from the wavelengths that all the scans have, but is taken off all of its scan's
  readings, so also where a join is compared at a wavelength that a third file lacks.
- A pathlength has one summary for each pathlength that contradicts it, even if those values are in
  several segments, or have others between them. A value counts only in the summary of the
  pathlength that its row names.
- With `--ratio`, refused joins and contradictions are still reported, and the tool exits with 2 for
  them even if every pair has a ratio.
- Two values in one segment are already joined, so they can be divided even if their pathlengths
  only agree by way of a third.
