# Notes

## Rules that must always hold
Only the picked site, and the sites that its cabling leads to, are read. So rules 4 to 6 don't cover a cable that only some other site lists.

1. No two labels in an answer have the same identifier, and an identifier means the same port whichever site was picked.
2. The two labels of a run name each other's ends exactly. The two plug labels of a patch cable name each other's ports and the run's ends exactly, whichever site or rack was picked.
3. No label has a line that's longer than the width, or more lines than the stock. Nothing is cut or dropped to fit, and no part of a plug label is split.
4. A port that's in two runs gets no label. It's reported, unless a rack was picked that its cabling has no port in.
5. A run label, and the `>>` and `<<` parts of a plug label, name the place where the cabling really ends, and never a panel on the way.
6. Nothing is passed over in silence. In a run plan, a patched port is on a labeled run, or it's listed as unlabeled and a problem says why. In a plug plan, each patch cable that was asked for gets exactly one pair, or both its ports are listed as unlabeled and a problem says why.
7. A run with nothing wrong gets its labels, and so does each of its patch cables that was asked for and whose plug labels fit. No problem is reported that isn't real. In capitals, rule 9 comes first.
8. A label in capitals has no lowercase letter in its text or its identifier, and differs from the ordinary label for that port in nothing else. The rest of the plan keeps each name as it's written, and is picked and ordered by that.
9. In capitals, no label names a port that reads the same as another port of a rack that was read, with a cable or without, or whose site reads the same as one that wasn't read. Both labels of the pair are withheld, and a problem says why.
10. No plan is given while a site that it reads has an empty rack file, or a stray that isn't a backup.
11. No unusual line break in a comment hides a panel or a cable unreported.

## Other rules
- **Sites.** A site is a folder that has a valid name, even if it has no rack files. Other folders, such as `.git` or `old copies`, aren't sites.
- **Strays.** A stray's NAME has to be one that a rack could have, so `old/R 1.rack` and `R 1.rack.txt` are passed over. `Z.rack.rack` is a stray, and not a misnamed file. A stray is a backup only if its NAME is the rack's exactly, so `z.rack.bak` isn't one of `Z.rack`. A folder named `Z.rack` isn't a rack's file.
- **Links.** A symbolic link is followed within the campus's folder if it's a site, and within its site's folder otherwise. One that leaves that folder, even to come back, or that leads to nothing, can't be followed. Such a link counts as what it's named like: a site or a rack's file that can't be read, a misnamed file, or a stray. With any other name, it's passed over.
- **Failed lookups.** Anything in a site's folder that isn't hidden and can't be looked up stops the plan, since it may be a subfolder.
- **Encodings.** A rack's file may have CR LF or CR line ends, a UTF-8 byte order mark, and comments in any encoding. In an empty file, white space includes Unicode's, and its zero-width spaces. A UTF-16 byte order mark is refused as a bad line instead.
- **Numbers.** A port's number may have leading zeros, which aren't printed.
- **Cables elsewhere.** A rack's file may list a cable between two other racks, but one end has to be at the file's own site. A run that leaves its site, and has nothing wrong, is in each site's run plan with the same two labels.
- **A picked rack** has to have a file at the picked site, under exactly that name. That's checked once the files are read, so a bad file is reported first.
- **Reports.** A line is reported once for each rack or port that it names and that isn't there. A pair that's withheld has one problem: that it doesn't fit, or else just one of its clashes. If several other ports read the same, the one that's named is on the largest of their panels.
- **Order.** Runs, patch cables and the cabling that has mistakes each go by their least port at the picked site, by rack, panel and number, even if a rack is picked. A pair's first label is for its lesser port. Problems come in up to three batches, each in that order: mistakes and runs that are too wide, then cables whose plug labels don't fit, then pairs that clash in capitals. The unlabeled ports are grouped in the same way, and a cable's lesser port comes first.
