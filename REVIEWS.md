# Reviews

## 2027-01-07, at 7e1a4bd
One minor bug, which refuses a valid file. I saw no wrong label outside the gaps that are listed below.

### What I tried
All of it was on a release build, called from Rust.
- About 140,000 plans for 6,962 random campuses, against a model written for this review. They covered runs and plugs, each site and rack, both letterings, names that clash, and every kind of problem. Labels, data, order, problems and unlabeled ports all agreed, and no identifier meant two ports.
- Odd files: encodings, line ends, NULs, huge and padded numbers, cables to themselves, repeated lines, and files cut short. Odd folders: links, pipes, names that aren't UTF-8, and a site given as the campus. The edges of the width and the number of lines.
- 1,500 plans while a rack's file was being replaced by renaming. Each was for the old file or the new.
- 16 threads calling at once, 64,000 calls in all. The answers didn't vary, and no memory or file handles leaked.
- 15 large inputs, such as a run of 100,000 patch cables, hubs, 100,000 panels, and a name of 1 MB. The slowest, 1,000 racks in capitals, took 4 seconds. Memory peaked at 1.2 GB.

### Bugs
1. **A comment that isn't in UTF-8 can stop the whole site's plan, for a line break that it doesn't have.** Minor, since it's rare and the message names the line.
   - Input: this `HQ/R.rack`, saved as Windows-1251, and then `print-labels CAMPUS HQ 40`.

         panel A 24
         patch A.1 A.2 # корпус В… уточнить

     `printf 'panel A 24\npatch A.1 A.2 # \302\205 \344\340\n'` writes a shorter one. `# สาย… ใหม่` in Windows-874 does it too.
   - Right answer: `HQ.R.A.1>HQ.R.A.2` and `HQ.R.A.2>HQ.R.A.1`, with exit code 0. NOTES.md allows "comments in any encoding", and this one has only letters, spaces and an ellipsis. The same text in UTF-8 gets those labels, and so does the Windows-1251 file with `Б` for `В`.
   - What it did: no labels, exit code 2, and `HQ/R.rack:2: this comment has an unusual line break, which could hide the next line: retype it`. Retyping the same words gives the same file. Plug labels and capitals fail in the same way.

### For the owner to decide
README.md or NOTES.md allows each of these, so they aren't counted as bugs. In 1 to 4, a misleading label is printed with no warning, and the exit code is 0. Each rack here has `panel A 24`.
1. **Should a plan look for cables that only another site lists?** HQ/R.rack has `patch A.1 A.2`, and LAB/R.rack has `patch A.1 HQ.R.A.1`. HQ's plan labels `HQ.R.A.1`, though LAB's reports it as patched twice. SPEC.md says that such a port gets no label. The plug ticket accepted this limit.
2. **Should a file such as `R3.rack.txt` stop the plan, as `R3.RACK` does?** HQ/R.rack has `patch A.1 A.2`, and HQ/R3.rack.txt has `trunk A.1 R.A.2`. The second file is passed over, so the labels name `HQ.R.A.2` as the run's end, when it's a panel on the way. Some editors add `.txt` by themselves.
3. **Should an empty port that reads the same in capitals withhold a label?** This is open question 1 in NOTES.md. Add `panel a 24` and `patch a.1 A.2`. In capitals, a label reads `HQ.R.A.2>HQ.R.A.1`, which is the exact address of another port, where nothing is plugged in. If the cable is later moved to `A.1`, that identifier is used for the second port too.
4. **Should a last line with no line end get a warning?** If a save is cut short so that `patch A.3 A.12` ends at `A.1`, the labels are for `A.3` and `A.1`.
5. **Should an empty folder, or a broken link, cost a site all its labels in capitals?** One named `hq` beside `HQ` does, with a problem for each pair. This is open question 2 in NOTES.md.
6. **Should a link be followed if it leaves its folder and comes back?** `HQ/R2.rack`, as a link to `../HQ/R.rack`, stops the plan with "access is denied", though its target is within the site. Links to `R.rack`, and to that file's absolute path, both work.
