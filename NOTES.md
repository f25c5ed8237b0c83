# Notes

## Open questions
- **Does a run of several cables get two labels, or two for each cable?** SPEC.md says both "a label for each end of every patch cable" and "a pair of labels for each run". We give one pair, for the run's outer ends, and list the ports between them. So a patch cable in the middle of a run gets no label.
- **May a run leave its site?** SPEC.md only speaks of other rooms. We allow it, and read the other site's files too when a run leads there. A run with nothing wrong is then in both sites' plans, with the same two labels, so a technician at either site can print it.
- **Should a plan read every site, to catch a cable that only another site lists?** SPEC.md says that the library reads the picked site's files, and also that a port in two runs gets no label. If only LAB's file says `patch A.1 HQ.R1.A.1`, LAB's plan reports it. But unless HQ's own cables lead to LAB, HQ's plan doesn't know of it, and labels that port as if LAB's cable weren't there. So rules 4 to 6 hold only of the sites that a plan reads. Reading every site would close that, but then one bad file anywhere would stop every site's plan.

## Rules that must always hold
1. No two labels have the same identifier, and an identifier means the same port whichever site was picked.
2. The two labels of a run name each other's ends exactly.
3. No label's text is longer than the label width, and none is cut short to fit.
4. A port that's in two runs is reported, and gets no label.
5. A label names the place where the cabling really ends, and never a panel on the way.
6. No patched port is passed over in silence. It's on a labeled run, or it's listed as unlabeled and a problem says why.
7. A run with nothing wrong gets its labels, and no problem is reported that isn't real.

## Other rules
- A site's folder has to have a name. Other folders, such as `.git` or `old copies`, aren't sites.
- Hidden files, subfolders and files that don't end in `.rack` are passed over. A file such as `R 1.rack` or `R1.RACK` stops the plan, so that a rack isn't left out unnoticed.
- A rack's file may have CR LF or CR line ends, a UTF-8 byte order mark, and comments in any encoding.
- A comment that goes on past another of Unicode's line breaks (U+000B, U+000C, U+0085, U+2028 or U+2029) stops the plan, since it could hide a cable.
- A port's number may have leading zeros, which aren't printed.
- A site's folder may be a symbolic link within the campus's folder, and a rack's file may be one within its site's. One that leads further, or to nothing, can't be read.
- A link in the campus's folder is listed as a site if it leads to a folder, or can't be followed.
- A rack's file may list a cable between two other racks, but one end has to be at the file's own site.
- Runs are in the order of their least port at the picked site, by rack, panel and number. A run's first label is for its lesser end.
- Problems and unlabeled ports are grouped by the cabling that they're on, and the groups are in that order too.
- A line is reported once for each rack or port that it names and that isn't there.
