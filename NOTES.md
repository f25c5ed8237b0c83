# Notes

## Open questions
1. **Is `old/R 1.rack` or `R 1.rack.txt` a stray?** For now it isn't, and is passed over: a stray's NAME has to be a name that a rack could have. Otherwise `old/Z (copy).rack` would stop the plan, and no rack's file could make it a backup.
2. **Should a link that's named like a stray be followed out of its site?** For now it isn't, so there's no telling that it leads to a folder, and it counts as a stray. So does a broken one. Links with other names are passed over wherever they lead.

## Rules that must always hold
Only the picked site, and the sites that its cabling leads to, are read. So rules 4 to 6 don't cover a cable that only some other site lists.

1. No two labels in an answer have the same identifier, and an identifier means the same port whichever site was picked.
2. The two labels of a run name each other's ends exactly. The two plug labels of a patch cable name each other's ports and the run's ends exactly, whichever site or rack was picked.
3. No label has a line that's longer than the width, or more lines than the stock. Nothing is cut or dropped to fit, and no part of a plug label is split.
4. A port that's in two runs gets no label. It's reported, unless a rack was picked that its cabling has no port in.
5. A run label, and the `>>` and `<<` parts of a plug label, name the place where the cabling really ends, and never a panel on the way.
6. Nothing is passed over in silence. In a run plan, a patched port is on a labeled run, or it's listed as unlabeled and a problem says why. In a plug plan, each patch cable that was asked for gets exactly one pair, or both its ports are listed as unlabeled and a problem says why.
7. A run with nothing wrong gets its labels, and so does each of its patch cables that was asked for and whose plug labels fit. No problem is reported that isn't real. In capitals, rule 10 comes first.
8. In capitals, no label has a lowercase letter, in its text or its identifier.
9. A label in capitals differs from the ordinary label for that port only in the case of its letters. Everything but a label's text and identifier keeps each name as it's written, and is picked and ordered by that.
10. In capitals, no label names a port that reads the same as another port of a rack that was read, with a cable or without, or whose site reads the same as one that wasn't read. Both labels of the pair are withheld, and a problem says why.
11. No plan is given while a site that it reads has an empty rack file, or a stray that isn't a backup.
12. No unusual line break in a comment hides a panel or a cable unreported.

## Other rules
- A site's folder has to have a name. Other folders, such as `.git` or `old copies`, aren't sites.
- A stray is a backup only if its NAME is the rack's exactly, so `z.rack.bak` isn't one of `Z.rack`. A folder named `Z.rack` isn't a rack's file. `Z.rack.rack` is a stray, and not a misnamed file.
- Anything that isn't hidden and can't be looked up stops the plan, since it may be a subfolder.
- A rack's file may have CR LF or CR line ends, a UTF-8 byte order mark, and comments in any encoding.
- In an empty file, white space includes Unicode's, and its zero-width spaces. A UTF-16 byte order mark is refused as a bad line instead.
- A port's number may have leading zeros, which aren't printed.
- A site's folder may be a symbolic link within the campus's folder, and a rack's file may be one within its site's. One that leads further, or to nothing, can't be read.
- A link in the campus's folder is listed as a site if it leads to a folder, or can't be followed.
- A rack's file may list a cable between two other racks, but one end has to be at the file's own site.
- A run may leave its site. One with nothing wrong is then in each site's run plan, with the same two labels.
- Runs are in the order of their least port at the picked site, by rack, panel and number. A run's first label is for its lesser end.
- Problems and unlabeled ports are grouped by the cabling that they're on, and the groups are in that order too.
- A line is reported once for each rack or port that it names and that isn't there.
- Plug labels are in the order of each cable's least port at the picked site, by rack, panel and number, even if a rack is picked. A pair's first label is for its lesser port.
- In a plug plan, the cables that don't fit come after the other problems, in that same order. Each adds its two ports to the unlabeled list, the lesser first.
- A picked rack has to have a file at the picked site, under exactly that name. That's checked once the files are read, so a bad file is reported first.
- In capitals, the pairs that are withheld under rule 10 come after all other problems, in the order that they'd have been printed. Each has one problem, and adds its run's ports, or its cable's two, to the unlabeled list. A pair that doesn't fit is reported only for that.
- A pair with several clashes is reported for just one. If several other ports read the same, the one that's named is on the largest of their panels.
