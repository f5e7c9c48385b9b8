# Reviews

## 2027-01-07, at 9d8cf8d
**No bug was found.**

### What was tried
- About 20,000 generated folders through the Rust tool, against a separate model in exact fractions:
  plain and checked runs, baselines and ratios, with ties, readings on the limit, and the largest
  numbers allowed. Every row, report and exit code matched.
- Odd file and folder names, links, ways of writing a number or an argument, line endings, encodings,
  a scan pasted in twice, and a scan cut at every byte.
- A million readings, in 2 to 20,000 scans, some with a great many refused joins. The
  slowest took 2.3 s.
- From Rust: 32 threads at once, dropped calls, a changed working folder, and 300,000 calls in a row,
  with no growth in memory or open files.

### For the owner to decide
None of these breaks a rule, but each could mislead someone. The limit is 1.5 throughout.

1. **A ratio doesn't say when its values were unchecked.** 1000 µm reads 3 at 260 and 280 nm. 200 µm
   reads 1.1 at 280 nm, and has levelled off at 1.45 at 260 nm, where it should read 2.2. With
   `0 --check 3 0.008 --ratio 260 280`, the tool prints 1.318 in place of 2, warns of nothing, and
   exits with 0. The spectrum would say `unchecked`, but ratios come with no verdicts. Should they?
2. **A ratio of a contradicted value has an ordinary row.** 1000 µm reads 1.45 and 1.1, and 200 µm
   reads 0.44 and 0.22. The same arguments print `260.000,280.000,1.318,`, where 200 µm gives 2. Only
   the error output and the exit code of 2 tell of it, so a saved CSV looks sound. Yet a ratio across
   a refused join is withheld: samples/bubble gets a reason that the ticket doesn't list. Settle the
   two together, with the open question in NOTES.md.
3. **Noise alone can give a healthy ratio.** For a blank, 1000 µm reads 0.002 and 0.001, and 200 µm
   reads -0.001 and 0.002. The same arguments give 2.000 and exit with 0, though every reading is
   well within the noise of 0.008. Should a checked run have a reason for that?
4. **Two pathlengths that disagree are divided if a third links them.** At 260, 270 and 280 nm,
   1000 µm reads 3, 3 and 1.4; 200 µm reads 1.6, 0.8 and 0.2818; and 50 µm reads 0.4, 0.2 and 0.0709.
   With a tolerance of 0.1, A260/A280 is 5.714 with no warning. Without the 200 µm scan it's refused,
   since the same two pathlengths give 14 and 14.18. So each join can add one more tolerance.
5. **A link to a file in the folder is refused if its path goes by way of the outside.** In a folder
   named d, a.scan as a link to `../d/raw` gives `can't read a.scan: access is denied`. That's safe,
   but the message suggests a fault in the file's permissions.

These gaps you've already accepted, and they're still as README.md describes them.
- A plain run with no switch compares nothing. The folder in 2 gives 1.318, and exits with 0. A 0
  that was written for "too dark" can likewise give a ratio of 0.000.
- Lost rows go unnoticed. That includes a row whose wavelength a spreadsheet turned into `#N/A`, and
  rows overwritten with 0xFF bytes from inside a comment.
- While a link to the folder was being switched between two drops, 4,408 of 10,266 calls mixed their
  scans, and none of those failed.

## 2027-01-07, at 4d9fd4d
**No bug was found.** This review looked where the one above didn't, and that one's points still stand.

### What was tried
- About 1,350 runs in which a system call was made to fail, such as by a disk error, a denied
  permission or a listing that broke off halfway. No scan was skipped or used in part. A scan that
  another program held by a lease, as a file server does, was waited for and then read.
- 25 paths to a folder, with links, `..`, `/./` and nested folders, each also as on a kernel without
  `openat2`. A working folder that was deleted, or very deep. A link's route switched between the
  inside and the outside during 93,000 calls, none of which used the outside file.
- 2,000 simulated DNA drops with a known ratio, with noise and drift, at README.md's suggested
  settings. Of the 1,800 that were in range, 2 raised a false alarm. From an A260 of 5 up, every ratio
  was within 3% of the truth.
- A release build, which passes the Rust tests. With it: 16 KB stacks, 20,000 short-lived threads, a
  fork, 2,000 limits on memory, and 20,000 failing calls. No answer was wrong, and nothing leaked.
- 300,000 wavelengths at ten spacings that might slow a hash table, a 100 MB comment, and numbers of
  ten million digits. The slowest took 0.4 s.

### For the owner to decide
The limit is 1.5 throughout, and a checked run here is `0 --check 3 0.008`.

1. **A value can be confirmed though a longer pathlength rules it out.** At 260 and 280 nm, 1000 µm
   reads 2.55 and 1.4; 200 µm reads 0.2 and 0.28; and 50 µm reads 0.05 and 0.07. Being over the limit,
   1000 µm says that A260 is at least 15. Yet both kinds of run give 10, join it to 1000 µm, and exit
   with 0. The checked run calls it `confirmed`, and gives 0.714 for A260/A280. That follows the rules,
   since a longer pathlength that's over the limit is never compared. Should it be a contradiction, as
   a shorter one that's over the limit already is?
2. **A much shorter witness confirms almost anything.** 1000 µm has levelled off at 1.45, and 10 µm
   reads 0.022. The checked run prints 14.5 as `confirmed` by a value of 22, and exits with 0, since
   the noise alone allows 8.08. README.md warns of readings "within the allowance", but the verdict
   doesn't show how wide that was. Should a witness that's this weak leave the value `unchecked`?
3. **A drop that's too strong for every pathlength exits with 0.** One scan of 1000 µm reads 3 at 260
   and 280 nm. The tool prints two rows with no values, and no warning. README.md calls that a
   success, but a script that goes by the exit code would pass the drop. Should it exit with 2, as it
   does when a ratio has no value?
4. **One scan can mix two drops if its file is saved again during a call.** README.md says to keep the
   folder unchanged, but only describes whole scans being mixed. While a 2,000-row file was being
   emptied and rewritten in a loop, 10 of 4,658 successful calls had rows of both versions. When it was
   overwritten without being emptied, 2,140 of 4,823 did. When it was saved under another name and
   then renamed, none of 18,806 did, so that's the safe way for an instrument to save.

Two oddities aren't counted as bugs, since no real user is likely to meet them.
- Stet uses a few private-use characters to stand for bytes that aren't UTF-8. So if you name the
  folder `u` + U+10FEB5, the folder `u` + byte 0xB5 is read instead, or the call fails if there's
  none. Strictly, that's against rule 7.
- If the tool's output is open only for reading, as with `1</dev/null`, it prints nothing and exits
  with 0.
