# Notes

## Open questions
- **Which wavelengths do two pathlengths "share"?** We take those that both files have and where
  both readings are under the limit. A reading over the limit is known to be wrong, and there is one
  beside every switch, so counting those would reject nearly every join.
- **Is the tolerance absolute or relative?** We take it as absolute, in absorbance on the 10 mm
  scale, and apply it to each shared wavelength and not to their average.
- **What if no pathlength is under the limit at a wavelength?** The spec wants every common
  wavelength in the output, and every chosen reading under the limit. So the wavelength stays, with
  no value and no pathlength.
- **What is returned when a join is refused?** Every wavelength still is, but the spectrum is cut
  into separate segments at that join, and the join is listed.

## Rules that must always hold
1. A reading at or over the linear limit never gets into my spectrum.
2. Each wavelength uses the longest pathlength that is under the limit there, and has no value only
   if none is.
3. Each value is the chosen reading times 10 mm divided by its pathlength.
4. I get exactly the wavelengths that all the files have, once each, in ascending order.
5. Pathlengths that disagree by more than the tolerance are never joined, and I'm told of each join
   that was refused. Those that agree are joined.
6. A scan file that is damaged or can't be read is an error. It is never skipped or used in part.
7. Nothing outside the folder that I name is read, and nothing is written.
