# Reviews

## 2027-01-07, at 7e1a4bd
One minor bug, which refuses a valid file. I saw no wrong label outside the gaps that are listed below.

### What I tried
All of it was on a release build, called from Rust.
- About 140,000 plans for 6,962 random campuses, against a model written for this review. They covered runs and plugs, each site and rack, both letterings, names that clash, and every kind of problem. Labels, data, order, problems and unlabeled ports all agreed, and no identifier meant two ports.
- Odd files: encodings, line ends, NULs, huge and padded numbers, cables to themselves, repeated lines, and files cut short. Odd folders: links, pipes, names that aren't UTF-8, and a site given as the campus. The edges of the width and the number of lines.
- 1,500 plans while a rack's file was being replaced by renaming. Each was for the old file or the new.
- 16 threads calling at once, 64,000 calls in all. The answers didn't vary, and no memory or file handles leaked.
- 15 large inputs, such as a run of 100,000 patch cables, hubs, 100,000 panels, and a name of 1 MB. The slowest, 1,000 racks in capitals, took 4 seconds. Memory peaked at 1.2 GB.

### Bugs
1. **A comment that isn't in UTF-8 can stop the whole site's plan, for a line break that it doesn't have.** Minor, since it's rare and the message names the line.
   - Input: this `HQ/R.rack`, saved as Windows-1251, and then `print-labels CAMPUS HQ 40`.

         panel A 24
         patch A.1 A.2 # корпус В… уточнить

     `printf 'panel A 24\npatch A.1 A.2 # \302\205 \344\340\n'` writes a shorter one. `# สาย… ใหม่` in Windows-874 does it too.
   - Right answer: `HQ.R.A.1>HQ.R.A.2` and `HQ.R.A.2>HQ.R.A.1`, with exit code 0. NOTES.md allows "comments in any encoding", and this one has only letters, spaces and an ellipsis. The same text in UTF-8 gets those labels, and so does the Windows-1251 file with `Б` for `В`.
   - What it did: no labels, exit code 2, and `HQ/R.rack:2: this comment has an unusual line break, which could hide the next line: retype it`. Retyping the same words gives the same file. Plug labels and capitals fail in the same way.

### For the owner to decide
README.md or NOTES.md allows each of these, so they aren't counted as bugs. In 1 to 4, a misleading label is printed with no warning, and the exit code is 0. Each rack here has `panel A 24`.
1. **Should a plan look for cables that only another site lists?** HQ/R.rack has `patch A.1 A.2`, and LAB/R.rack has `patch A.1 HQ.R.A.1`. HQ's plan labels `HQ.R.A.1`, though LAB's reports it as patched twice. SPEC.md says that such a port gets no label. The plug ticket accepted this limit.
2. **Should a file such as `R3.rack.txt` stop the plan, as `R3.RACK` does?** HQ/R.rack has `patch A.1 A.2`, and HQ/R3.rack.txt has `trunk A.1 R.A.2`. The second file is passed over, so the labels name `HQ.R.A.2` as the run's end, when it's a panel on the way. Some editors add `.txt` by themselves.
3. **Should an empty port that reads the same in capitals withhold a label?** This is open question 1 in NOTES.md. Add `panel a 24` and `patch a.1 A.2`. In capitals, a label reads `HQ.R.A.2>HQ.R.A.1`, which is the exact address of another port, where nothing is plugged in. If the cable is later moved to `A.1`, that identifier is used for the second port too.
4. **Should a last line with no line end get a warning?** If a save is cut short so that `patch A.3 A.12` ends at `A.1`, the labels are for `A.3` and `A.1`.
5. **Should an empty folder, or a broken link, cost a site all its labels in capitals?** One named `hq` beside `HQ` does, with a problem for each pair. This is open question 2 in NOTES.md.
6. **Should a link be followed if it leaves its folder and comes back?** `HQ/R2.rack`, as a link to `../HQ/R.rack`, stops the plan with "access is denied", though its target is within the site. Links to `R.rack`, and to that file's absolute path, both work.

## 2027-01-07, at eb6a1fa
I found no new bug. This review looked where the one above didn't. The code hasn't changed since then, so its bug and its six questions are still open.

### What I tried
All of it was on a release build, called from Rust.
- A failing disk: 1,170 plans, each with one system call made to fail, in one of ten ways. All gave the right plan or none, but for one where a site's folder was said to be gone, which reported its rack as missing. A listing that took 35 seconds, locked and leased files, and a system without `openat2` all gave the right plan.
- The campus's path, spelled in about 45 ways, with `..`, links, odd characters and NULs. A working folder that's deleted, or whose name isn't UTF-8. Stray files, and names such as `CON` and `-x`.
- Changes between two calls in one process: another working folder, a moved link, a replaced campus, and a changed file with the same size and date. No answer was stale.
- The calling program: a call that's dropped, nested or sent to another thread, and calls in a destructor, after a fork, under a stream of signals, on small stacks, and at about 1,500 memory limits. Each gave the right plan or an error.
- Saving during a plan. Replacing files by renaming was always safe, with up to 1,500 racks, and on two kinds of file system. Other ways weren't: see 7 and 8.
- 75,000 endings for a comment, including every pair of bytes other than CR and LF. None hid the next line.
- Eight more large inputs, such as a mesh of 250,000 cables, a hub at another site, and 20,000 sites. The slowest took 3 seconds.

### For the owner to decide
README.md or NOTES.md allows each of these, so they aren't counted as bugs. In each, a misleading label is printed with no warning, and the exit code is 0. They start from this campus, whose right label is `HQ.R.A.1>HQ.Z.B.1`. "The short label" is `HQ.R.A.1>HQ.R.A.2`, which names a panel on the way as the run's end.

    HQ/R.rack        HQ/Z.rack
    panel A 24       panel B 24
    patch A.1 A.2    trunk B.1 R.A.2

7. **Should an empty rack file get a warning, and should a plan check that its files stayed the same?** With Z.rack at 0 bytes, as a crash or a full disk can leave it, the plan gives the short label. It also does so during an ordinary save that changes nothing. With Z.rack saved over and over, 13% of plans gave it when the file was rewritten in place, and 24% when the old one was first renamed to `Z.rack~`, as some editors do. One save is a brief risk, but the empty file lasts.
8. **Should a plan keep to one version of a campus that's switched by a link?** Let `current` be a link to this campus, and switch it to and from a copy whose trunk is listed in R.rack instead. Each version gives the right label, and no file is ever changed. But 756 of 50,099 plans of `current` gave the short label, which is true of neither.
9. **Should a rack file in a subfolder get a warning?** Move Z.rack to `HQ/floor2/Z.rack`, and the plan gives the short label. It's like 2, and sorting racks by floor is an easy thing to do.
10. **Should a link be taken for a second rack or site?** Say a rack was renamed, and `HQ/R0.rack` is left as a link to `R.rack`. Without Z.rack, the one cable then gets two pairs, for `HQ.R.A.1` and `HQ.R0.A.1`. A link `OLD` to the site `HQ` likewise gives the same ports other identifiers, such as `OLD.R.A.1`.
11. **Should a plan for one rack say that the site has mistakes elsewhere?** Mistype Z.rack's `R.A.2` as `r.A.2`. The site's plan gives the short label, but reports the missing rack `r`. Rack R's plug labels are `HQ.R.A.1>A.2` and `HQ.R.A.2>A.1`, which leave out the real end, and nothing is reported. The plug ticket asked for only the mistakes that reach the rack.
