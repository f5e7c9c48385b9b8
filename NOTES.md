# Notes

## Open questions
- **What if a scan is a symbolic link to a name that begins with `._`?** We go by the link's own
  name, and follow it like any other link inside the folder. So removing its target does change the
  answer, to an error that names the link. It's the one exception to rule 10.

## Rules that must always hold
1. A reading at or over the linear limit never gets into my spectrum.
2. Each wavelength uses the longest pathlength that is under the limit there, and has no value only
   if none is.
3. Each value is the chosen reading times 10 mm divided by its pathlength, to the nearest millionth.
4. A call that succeeds gives me at least one wavelength, and exactly those that all the scans have,
   once each, in ascending order.
5. Pathlengths that disagree by more than the tolerance are never joined, and I'm told of each join
   that was refused. Those that agree are joined.
6. A scan file that is malformed, cut short or unreadable is an error, and is never skipped or used
   in part.
7. Nothing outside the folder that I name is read, and nothing is written.
8. Every scan in the folder counts, however many there are, and no other file does. A folder of good
   scans with a wavelength in common is never refused.
9. No spectrum is ever made from a folder in which a scan has a reading of -1 or less.
10. Adding or removing files whose names begin with `._` never changes my answer.

## Other rules
- Two pathlengths "share" the wavelengths that both files have and where both readings are under the
  limit.
- The tolerance is absolute, in absorbance on the 10 mm scale. It applies to each shared wavelength,
  and not to their average.
- If no pathlength is under the limit at a wavelength, it stays in the spectrum, with no value and no
  pathlength.
- When a join is refused, every wavelength is still returned. The spectrum is cut into separate
  segments at that join, and the join is listed.
- Any reading that's under the limit is trusted, and pathlengths are compared only where the choice
  switches. If a detector levels off below the limit, the limit was set too high.
- The caller keeps the folder unchanged during a call.
- A file has no row count, so deleted rows can't be noticed. Only LF, CR LF and CR end a line, so a
  comment runs on past any other break, such as U+2028.
- A reading that equals the limit isn't under it. A difference that equals the tolerance is allowed.
- Joins are judged on exact values, before rounding. A value that's halfway between two millionths
  rounds to the even one.
- Two pathlengths are compared even at wavelengths that a third file lacks.
- If wavelengths with no value lie between two different pathlengths, that is still a join. When
  it's refused, they stay in the earlier segment.
- Wavelengths match only if they're equal as numbers. Nothing is interpolated.
- It's an error if the folder has no scans, two files have the same pathlength, or a file repeats a
  wavelength. `.scan` may be in upper or lower case.
- A zero byte is an error even in a comment, since it may be where a crash lost some rows. So a
  file in UTF-16 is an error too.
- A number with too many decimal places is an error, and isn't rounded. So is an absorbance over
  900,000,000, which might not fit once scaled, or a pathlength that doesn't fit in 32 bits.
