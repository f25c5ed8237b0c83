# patchlabels

This library plans cable labels for network technicians, and is called by the Rust program that drives their label printer. It reads a campus's rack files, follows each cable run from end to end, and returns the labels for one site, along with the mistakes that it found. It never writes a file.

## Try it
Run these commands in this folder. The first builds the library. The second runs a small caller, which prints the labels for the site LAB at a width of 32 characters.

    stet release patchlabels.stet --lib rust -o dist/rust
    cargo run -q --manifest-path hosts/rust/Cargo.toml -- examples/campus LAB 32

That site has one good run, and three mistakes:

    LAB.R1.A.1>LAB.R1.SW.1
    LAB.R1.SW.1>LAB.R1.A.1
    LAB.R1.A.2 has more than one patch cable: LAB/R1.rack:7, LAB/R1.rack:8
    a run loops back on itself: LAB.R1.A.5, LAB.R1.A.6
    LAB/R1.rack:11: there's no rack R9 at site LAB

The caller exits with 1 if it reports problems, and with 2 if there's no plan. The next three commands print plug labels of 16 characters by 3 lines for the rack R2, print run labels in capitals, and list the sites.

    cargo run -q --manifest-path hosts/rust/Cargo.toml -- examples/campus HQ 16 3 R2
    cargo run -q --manifest-path hosts/rust/Cargo.toml -- --capitals examples/lowercase Sci 40
    cargo run -q --manifest-path hosts/rust/Cargo.toml -- examples/campus

## Call it from Rust
Add `stet_patchlabels = { path = "dist/rust" }` to your dependencies.

```rust
use stet_patchlabels::{plan_site, stet};

fn main() -> Result<(), Box<dyn std::error::Error>> {
    let plan = stet::block_on(plan_site("examples/campus", "HQ", 32))?;
    for run in &plan.runs {
        println!("{}\n{}", run.first.text, run.last.text);
    }
    for problem in &plan.problems {
        eprintln!("{problem}");
    }
    Ok(())
}
```

hosts/rust/src/main.rs uses the other calls too. They can be awaited on any executor, but they work on the thread that polls them without yielding, so keep them off a UI's thread. Each call reads the files afresh.

## Rack files
A campus is a folder, which has a folder for each site, and in that a file for each rack: `CAMPUS/SITE/RACK.rack`.

    # HQ/R1.rack
    panel SW 48         # a panel, a switch or any other device, with ports 1 to 48
    panel A 24
    patch SW.1 A.1      # a patch cable, between the fronts of two ports
    trunk A.1 R2.A.1    # fixed cabling, between the backs of two ports

- A port is `PANEL.NUMBER` in the file's own rack, `RACK.PANEL.NUMBER` at its own site, or `SITE.RACK.PANEL.NUMBER`.
- Names have ASCII letters, digits, `-` and `_`, and their case matters.
- A port takes one patch cable and one trunk. A run passes through a port that has both, and ends at one that doesn't.
- A cable can be listed at either end, or at both. One that joins two sites has to be listed at both.
- A trunk that nothing is patched into is spare, and gets no labels.

## Labels
A label's identifier is its own port's full address, which its text begins with.

**Run labels** come from `plan_site`, which gives one pair for the two ends of each run. A label reads `OWN>FAR`, as in `HQ.R1.SW.1>HQ.R2.SRV.1`.

**Plug labels** are printed in place of run labels. `plan_plugs` gives one pair for each patch cable that has a plug at the site, or in the rack if one is picked. A label such as `HQ.R2.A.1>B.7>>LAB.R1.SRV.1<<R1.SW.1` has up to four parts:

| Part | What it names | In `label.plug` |
|-|-|-|
| `HQ.R2.A.1` | Its own port | `own` |
| `>B.7` | The port of the cable's other plug | `other` |
| `>>LAB.R1.SRV.1` | Where the run ends beyond the other plug, unless it ends at that plug's port | `end_beyond` |
| `<<R1.SW.1` | Where the run ends behind its own port, unless it ends at its own port | `end_behind` |

The last three leave out the site if it's the own port's, and then the rack too if that is. `label.plug` always has all four ports in full. A part goes on the current line if it fits there, and otherwise starts the next. `label.lines` has just the lines that are used.

Picking a rack only leaves things out. The same files are read, and a mistake is kept if its cabling has a port in that rack.

**Labels in capitals** come from `plan_site_in_capitals` and `plan_plugs_in_capitals`, which turn `a` to `z` into `A` to `Z` in each label's text and identifier. Everything else goes by the names as they're written, so `label.own.id()` may differ from `label.id`.

## Why a label is withheld
A plan lists these in `plan.problems`, and the ports that they cost in `plan.unlabeled`. The other labels are still given.

| `Problem` | When it's reported |
|-|-|
| `PatchedTwice` | A port has two patch cables, or two trunks, to different places. |
| `Looped` | A run comes back on itself. |
| `MissingRack` | A line names a rack that has no file. |
| `MissingPort` | A line names a panel or a number that its rack doesn't have. |
| `Unconfirmed` | Only one of two sites lists a cable between them. |
| `TooWide` | A run's labels don't fit. It gives the width that they need. |
| `StockTooSmall` | A cable's plug labels don't both fit. It gives the least width at which they would, on that number of lines. |
| `SameInCapitals` | A pair in capitals names a port that has a clash. |

The first five are *mistakes*, and cost every port that's connected to them. The last three cost just that run's ports, or for plug labels that cable's two.

A port has a `Ports` clash if another port of a rack that was read reads the same in capitals, with a cable or without. So with `panel a 24` and `panel A 9`, `a.2` clashes and `a.12` doesn't. It has a `Sites` clash if its site reads the same as one that wasn't read, as `Sci` and `SCI` do. Rename one of the two, or print those labels without capitals.

## Why a plan fails
A lost line could change where any run ends, so there's no plan unless every site that's read is read whole. If several things are wrong, one is named. A width or a number of lines below 1 is refused too.

| `LoadError` | When it's returned |
|-|-|
| `UnknownSite`, `UnknownRack` | The site or the rack that was picked isn't there. |
| `Unreadable` | A rack's file can't be read, or a folder or subfolder can't be listed. |
| `Interrupted` | The call was canceled, or a read gave no answer. |
| `BadFileName` | A file in the site's own folder ends in `.rack` but is misnamed, as `R 1.rack` or `Z.RACK` is. |
| `StrayFile` | There's a stray that isn't a backup. |
| `EmptyFile` | A rack's file has nothing but white space or a byte order mark. A comment is enough for a placeholder. |
| `BadLine` | A line can't be understood, or its comment could hide another line. |

A *stray* is a file that's named NAME.rack and then a dot and more, such as `HQ/Z.rack.txt`, or that's named NAME.rack and is in a subfolder at any depth, such as `HQ/floor2/Z.rack`. The `.rack` may be in any case of letters. If the site's own folder has NAME.rack, the stray is a *backup*, and is passed over. So are all other files, and hidden files, hidden folders and links to folders.

Some editors start a new line at U+000B, U+000C, U+0085, U+2028 or U+2029. So a comment is refused if one of those has `panel`, `patch` or `trunk` somewhere after it, in any case of letters. The breaks are looked for as their bytes in UTF-8, so a harmless comment in another encoding can be refused, as `# корпус В… patch later` is in Windows-1251. Reword it, or save the file as UTF-8. A lone byte 85, which is Windows's ellipsis, isn't taken for a break.

## Limits
Each of these can give a misleading label with no warning.
- **Another site's files are read only if a run or a spare trunk leads there.** If only LAB's file says `patch A.1 HQ.R1.A.1`, HQ's plan may label that port as if the cable weren't there, even if it's then patched twice. LAB's plan reports the line, so plan every site.
- **A plan for one rack doesn't report a mistyped name in another rack's file,** even if that line was meant to continue one of its runs. Plan the whole site first.
- **A file that's saved during a plan, or a campus that's switched during one,** can give labels that are true of neither version. A file that changes after it was read leaves the labels out of date.
- **A file that's cut short but isn't empty** may go unnoticed.
- **A backup is ignored even if it's newer** than the rack's own file.
- **A link that's left under an old name counts as a second rack or site,** so the same cables get a second set of identifiers.

## What's proved
The proofs go by the files that a plan read, so they don't lift the limits above. They say nothing of a call that fails or panics, and they take Stet's own libraries on trust.

These hold of every plan that `plan_site` or `plan_plugs` returns:
- It's made from every rack file that was found at the picked site, and at each site that the cables lead to. It has each panel and cable that those files list, and no others. None of those files is empty, and every stray that was found at those sites is a backup.
- No two labels have the same identifier, and different ports have different identifiers, whichever sites they're at.
- Each label is worded and laid out exactly as described above, and the two of a pair name each other's ports and their run's real ends.
- No line is longer than the width, and no label has more lines than the stock.
- No port on a labeled run is patched twice or missing from its rack, and both sites list any cable of it that joins two.
- Every port that's patched twice is reported, if it's at the picked site or rack, or cables lead to it from there.
- Every problem that's reported is real. An unlabeled port has no label, and a problem names it or a port that it's connected to.

A run plan also accounts for all the cabling that the picked site's cables lead to. A run that has a patch cable gets its labels, unless it has a mistake or is too wide. Each patched port is on a labeled run or is unlabeled, and never both. Each line that names a missing rack is reported, and the port that it names is unlabeled. Each loop is reported, unless its cabling has a port that's patched twice.

In a plug plan, each patch cable that was asked for has exactly one pair, or else both its ports are unlabeled, and no other cable has a pair. A `StockTooSmall` gives the least width that would do, and costs just its own two ports. There's never a `TooWide`.

A plan in capitals is made from an ordinary plan that keeps those rules. Its labels differ only in having no lowercase letter, so they still fit, and their identifiers are still unique. No label names a port that has a clash. A pair is withheld only with a `SameInCapitals` that gives a real clash, and its ports are then unlabeled. The problems and unlabeled ports are otherwise the ordinary plan's.

Working out an ordinary plan from the racks always finishes. No lookup goes out of range, given six assumptions that are checked on every call, and would panic if they were false.

## What's only tested
Plans of random campuses are compared with slow, plain models. That checks these things:
- Valid files get a plan at all, whatever their names and numbers, and a site isn't read unless cables lead there.
- A run plan has no labels for a spare trunk, none of another site's own runs or problems, and no report or port twice.
- `PatchedTwice` names the right lines, and each `MissingPort`, `Unconfirmed` and `TooWide` is reported.
- A plug plan has just the run plan's mistakes and their unlabeled ports, or those that reach the picked rack. It has a `StockTooSmall` only for a cable that was asked for.
- A plan in capitals is made from the very plan that the ordinary call returns, and has no label for a pair that it reports.
- Pairs, their two labels, problems and unlabeled ports are in the order that NOTES.md gives.
- Across all of a campus's plans, an identifier means one port, with capitals or without, and a port never gets two different labels of one kind.

Random files check that strays are found at any depth and named, and that the files which are passed over change nothing. They also check that a file is called empty only if it is, which comments are refused, and that no other comment hides a line.

The rest has only examples. They cover finding and reading the files on a disk, with links and failed reads, and the list of sites. They cover which picked racks, misnamed files and lines are refused, the wording of messages, and the Rust caller. Others check that the time keeps in step with the size of the files. The largest has 1,000 racks and 96,000 runs, for which a plan takes 3 to 6 seconds and 1 GB.

## Work on it
The calls and their claims are in patchlabels.stet, and each module in src/ begins by saying what it's for. The claims' terms are in the modules named for rules, src/format.stet and src/campus/reads.stet. Never merge those, or the tests' models, with the code that they check, since one slip would then change both. The tests share the helpers in tests/helpers/, and NOTES.md has the finer rules. These commands run every check:

    stet prove --thorough
    stet test --thorough --scripts
