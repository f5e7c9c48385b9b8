# Reviews

## 2027-01-07, at 9d8cf8d
**No bug was found.**

### What was tried
- About 20,000 generated folders through the Rust tool, against a separate model in exact fractions:
  plain and checked runs, baselines and ratios, with ties, readings on the limit, and the largest
  numbers allowed. Every row, report and exit code matched.
- Odd file and folder names, links, ways of writing a number or an argument, line endings, encodings,
  a scan pasted in twice, and a scan cut at every byte.
- A million readings, in 2 to 20,000 scans, some with a great many refused joins. The
  slowest took 2.3 s.
- From Rust: 32 threads at once, dropped calls, a changed working folder, and 300,000 calls in a row,
  with no growth in memory or open files.

### For the owner to decide
None of these breaks a rule, but each could mislead someone. The limit is 1.5 throughout.

1. **A ratio doesn't say when its values were unchecked.** 1000 µm reads 3 at 260 and 280 nm. 200 µm
   reads 1.1 at 280 nm, and has levelled off at 1.45 at 260 nm, where it should read 2.2. With
   `0 --check 3 0.008 --ratio 260 280`, the tool prints 1.318 in place of 2, warns of nothing, and
   exits with 0. The spectrum would say `unchecked`, but ratios come with no verdicts. Should they?
2. **A ratio of a contradicted value has an ordinary row.** 1000 µm reads 1.45 and 1.1, and 200 µm
   reads 0.44 and 0.22. The same arguments print `260.000,280.000,1.318,`, where 200 µm gives 2. Only
   the error output and the exit code of 2 tell of it, so a saved CSV looks sound. Yet a ratio across
   a refused join is withheld: samples/bubble gets a reason that the ticket doesn't list. Settle the
   two together, with the open question in NOTES.md.
3. **Noise alone can give a healthy ratio.** For a blank, 1000 µm reads 0.002 and 0.001, and 200 µm
   reads -0.001 and 0.002. The same arguments give 2.000 and exit with 0, though every reading is
   well within the noise of 0.008. Should a checked run have a reason for that?
4. **Two pathlengths that disagree are divided if a third links them.** At 260, 270 and 280 nm,
   1000 µm reads 3, 3 and 1.4; 200 µm reads 1.6, 0.8 and 0.2818; and 50 µm reads 0.4, 0.2 and 0.0709.
   With a tolerance of 0.1, A260/A280 is 5.714 with no warning. Without the 200 µm scan it's refused,
   since the same two pathlengths give 14 and 14.18. So each join can add one more tolerance.
5. **A link to a file in the folder is refused if its path goes by way of the outside.** In a folder
   named d, a.scan as a link to `../d/raw` gives `can't read a.scan: access is denied`. That's safe,
   but the message suggests a fault in the file's permissions.

These gaps you've already accepted, and they're still as README.md describes them.
- A plain run with no switch compares nothing. The folder in 2 gives 1.318, and exits with 0. A 0
  that was written for "too dark" can likewise give a ratio of 0.000.
- Lost rows go unnoticed. That includes a row whose wavelength a spreadsheet turned into `#N/A`, and
  rows overwritten with 0xFF bytes from inside a comment.
- While a link to the folder was being switched between two drops, 4,408 of 10,266 calls mixed their
  scans, and none of those failed.
