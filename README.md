# patchlabels

Reads a campus's rack files, follows each cable run from end to end, and plans labels: either one for each end of a run, or one for each plug of every patch cable. It's a library for the Rust program that drives the label printer. It only reads files.

## Try it
hosts/rust is a small caller, which prints labels as text.

    stet release patchlabels.stet --lib rust -o dist/rust
    cargo run -q --manifest-path hosts/rust/Cargo.toml -- examples/campus LAB 32

That plans the site LAB for labels of 32 characters. The example has one good run, and three mistakes:

    LAB.R1.A.1>LAB.R1.SW.1
    LAB.R1.SW.1>LAB.R1.A.1
    LAB.R1.A.2 has more than one patch cable: LAB/R1.rack:7, LAB/R1.rack:8
    a run loops back on itself: LAB.R1.A.5, LAB.R1.A.6
    LAB/R1.rack:11: there's no rack R9 at site LAB

Add a number of lines, and optionally a rack, to get plug labels instead. Each is followed by an empty line. `examples/campus HQ 16 3 R2` begins:

    HQ.R2.A.1>SRV.1
    <<R1.SW.1

    HQ.R2.SRV.1>A.1
    >>R1.SW.1

For labels in capitals, of either kind, make `--capitals` the first argument. `--capitals examples/lowercase Sci 40` begins:

    SCI.IDF-2A.SW1.48>SCI.MDF.CORE.1
    SCI.MDF.CORE.1>SCI.IDF-2A.SW1.48

It exits with 1 if it reports problems, and with 2 if there's no plan. Given only the folder, it lists the sites.

## Call it from Rust
Add `stet_patchlabels = { path = "dist/rust" }` to your dependencies.

```rust
use stet_patchlabels::{plan_plugs, plan_site, sites, stet};

fn main() -> Result<(), Box<dyn std::error::Error>> {
    stet::block_on(async {
        println!("{:?}", sites("examples/campus").await?);

        let plan = plan_site("examples/campus", "HQ", 32).await?;
        for run in &plan.runs {
            println!("{}\n{}", run.first.text, run.last.text);
        }
        for problem in &plan.problems {
            eprintln!("{problem}");
        }

        // Plug labels of 16 characters by 3 lines, for one rack. `None` is the whole site.
        let plugs = plan_plugs("examples/campus", "HQ", 16, 3, Some("R2")).await?;
        for pair in &plugs.pairs {
            println!("{:?}\n{:?}", pair.first.lines, pair.last.lines);
        }
        for problem in &plugs.problems {
            eprintln!("{problem}");
        }
        Ok(())
    })
}
```

For capitals, call `plan_site_in_capitals` or `plan_plugs_in_capitals`, with the same arguments.

The calls run on any executor, but they read and plan on the thread that polls them, without yielding, so keep them off a UI's thread. Each call reads the files afresh.

## Rack files
A campus is a folder, which has a folder for each site, and in that a file for each rack: `CAMPUS/SITE/RACK.rack`.

    # HQ/R1.rack
    panel SW 48         # a panel, a switch or any other device, with ports 1 to 48
    panel A 24
    patch SW.1 A.1      # a patch cable, between the fronts of two ports
    trunk A.1 R2.A.1    # fixed cabling, between the backs of two ports

- A port is `PANEL.NUMBER` in the file's own rack, `RACK.PANEL.NUMBER` at its own site, or `SITE.RACK.PANEL.NUMBER`.
- Names have ASCII letters, digits, `-` and `_`, and their case matters.
- A port takes one patch cable and one trunk. A run passes through a port that has both, and ends at one that doesn't.
- A cable can be listed at either end, or at both. One that joins two sites has to be listed at both.
- A trunk that nothing is patched into is spare, and gets no labels.

**Another site's files are read only if a run or a spare trunk leads there.** So a plan can miss a mistake. If only LAB's file says `patch A.1 HQ.R1.A.1`, LAB's plan reports it. But unless HQ's own cables lead to LAB, HQ's plan labels that port as if the cable weren't there. Planning each site finds every such line.

### Files that stop a plan
If a rack were left out, a label could name a panel on the way as its run's end. So every kind of plan fails if a site that it reads has one of these. If it has several, one is named.

| `LoadError` | When |
|-|-|
| `BadFileName` | A file in the site's own folder ends in `.rack`, but is misnamed, as `R 1.rack` or `Z.RACK` is |
| `StrayFile` | There's a stray that isn't a backup |
| `EmptyFile` | A rack's file has nothing in it but white space or a byte order mark |
| `Unreadable` | A rack's file can't be read, or a subfolder can't be listed |

A *stray* is a file that's named NAME.rack and then a dot and more, such as `HQ/Z.rack.txt`, or that's named NAME.rack and is in a subfolder, such as `HQ/floor2/Z.rack`. Strays count at any depth, and with `.rack` in any case of letters. If the site's own folder has NAME.rack, the stray is a backup and is passed over. So are all other files, and hidden files, hidden folders and links to folders.

A stray's contents never count, so **one beside a rack's real file is ignored even if it's newer.**

A file with a comment isn't empty, so a new rack can have a placeholder. **A file that's cut short but isn't empty may go unnoticed,** and give wrong labels.

### Line breaks in comments
Some editors start a new line at U+000B, U+000C, U+0085, U+2028 or U+2029, so one of those in a comment could hide a line. It stops the plan, with a `BadLine`, only if `panel`, `patch` or `trunk`, in any case of letters, comes somewhere after it in that comment.

A file doesn't say what its encoding is, so these breaks are looked for as their bytes in UTF-8, which ordinary text in another encoding can have too. So **a harmless comment can still be refused,** as `# корпус В… patch later` is in Windows-1251. Reword it, or save the file as UTF-8. A lone byte 85, which is an ellipsis in Windows's encodings, isn't taken for a break.

## Run labels
`plan_site` gives one pair for each run, for its outer ends. A label reads `OWN>FAR`, as in `HQ.R1.SW.1>HQ.R2.SRV.1`. Its identifier is the first half, which is its own port's full address.

## Plug labels
`plan_plugs` gives one pair for each patch cable that has a plug at the site, or in the rack if one is given. They're printed in place of run labels. A label such as `HQ.R2.A.1>B.7>>LAB.R1.SRV.1<<R1.SW.1` has up to four parts:

| Part | What it names | In `label.plug` |
|-|-|-|
| `HQ.R2.A.1` | Its own port. This is its identifier | `own` |
| `>B.7` | The port of the cable's other plug | `other` |
| `>>LAB.R1.SRV.1` | Where the run ends beyond the other plug, unless it ends at that plug's port | `end_beyond` |
| `<<R1.SW.1` | Where the run ends behind its own port, unless it ends at its own port | `end_behind` |

The last three leave out the site if it's the own port's, and then the rack too if that is. `label.plug` always has all four ports in full.

A part goes on the current line if it fits there, and otherwise starts the next. It's never split, cut or dropped. `label.lines` has just the lines that are used.

Giving a rack only leaves things out. The same files are read, and a mistake is kept if its cabling has a port in that rack, wherever the mistake lies.

## Capitals
`plan_site_in_capitals` and `plan_plugs_in_capitals` turn `a` to `z` into `A` to `Z`, in each label's text or lines and in its identifier. Lines break where they did. Problems, failures, the unlabeled list and the ports that are given as data keep each name as it's written, so `label.own.id()` may differ from `label.id`. Picking and order go by the names as written too.

**Names that differ only in case can cost labels,** since one identifier mustn't stand for two ports. A pair is withheld, with a `SameInCapitals` problem, if any port that its labels name has one of these clashes:

| `Clash` | When |
|-|-|
| `Ports` | Another port of a rack that was read reads the same, with a cable or without, as `mdf.core.1` and `mdf.CORE.1` do |
| `Sites` | Its site reads the same as one that wasn't read, as `Sci` and `SCI` do, so there's no telling whether their ports do |

So with `panel a 24` and `panel A 9`, `a.2` clashes and `a.12` doesn't. The run's ports, or the cable's two, are then unlabeled. Rename one of the two, or print those labels without capitals.

## Problems
Every plan reports these mistakes. The ports that are connected to one get no labels, and are listed in `plan.unlabeled`. The site's other runs still get theirs.

| Problem | When |
|-|-|
| `PatchedTwice` | A port has two patch cables, or two trunks, to different places |
| `Looped` | A run comes back on itself |
| `MissingRack` | A line names a rack that has no file |
| `MissingPort` | A line names a panel or a number that its rack doesn't have |
| `Unconfirmed` | Only one of two sites lists a cable between them |

Each kind of plan has one more problem, for labels that don't fit:
- `TooWide`, from `plan_site`, says what width a run's labels need. All the run's ports are unlabeled.
- `StockTooSmall`, from `plan_plugs`, names a cable's two ports, and the least width at which both its labels would fit that number of lines. Just those two ports are unlabeled, and the run's other cables still get their labels.

If a file can't be read, or has a line that can't be understood, the call fails with a `LoadError` that says where. There's no plan then, since the lost line could change where any run ends. An unknown site or rack is a `LoadError` too, and a width or a number of lines below 1 is refused.

## What's proved
These limits apply to every rule below:
- The rules go by the files that a plan read. They don't cover a cable that's listed only at a site that it didn't read, so a port that's patched twice in that way can still get a label.
- Finding the files on the disk, and fetching their bytes, is only tested. A file that's half saved, or is changed after it was read, can give wrong labels.
- They say nothing of a call that fails or panics, and they take Stet's own libraries on trust.

### Run labels
This holds of every plan that `plan_site` returns.

Of its labels:
- No two have the same identifier. Different ports have different identifiers, whichever sites they're at.
- Each label's text is its own identifier, `>`, and the identifier of the run's other label.
- No label's text is longer than the width.

Of what it's made from:
- It takes in every rack file that was found at the picked site, and at each site that the cables lead to.
- It has each panel and cable that those files list, and no others.

Of those cables, as far as they lead from the picked site, into other sites too:
- A run's labels are for its real ends. Cables join its ports one after another, and lead to no other port.
- No port on a labeled run is patched twice or missing from its rack, and both sites list any cable of the run that joins two.
- A run that has a patch cable gets its labels, unless it has one of the mistakes in the table, or is too wide.
- Every port that has a patch cable is on a labeled run or in `plan.unlabeled`, and never both. Each unlabeled port is connected to one that a problem names.
- Every port that's patched twice is reported, and so is every line that names a missing rack. A loop is reported too, unless its cabling has a port that's patched twice.
- Every problem that's reported is real.

### Plug labels
This holds of every plan that `plan_plugs` returns, whichever site or rack was picked. It takes in the rack files as a run plan does.
- No two labels have the same identifier.
- Each label's lines are exactly the parts above, worked out from its four ports and laid out as described. A cable's two labels have the same four ports, in opposite orders.
- No line is longer than the width, and no label has more lines than the stock.
- Each pair is for a patch cable that was asked for, and names its run's real ends. No port on that run is patched twice or missing from its rack, and both sites list any cable of it that joins two.
- Each patch cable that was asked for has exactly one pair, or both its ports are in `plan.unlabeled`.
- An unlabeled port has no label. It's connected to a mistake that's reported, or a `StockTooSmall` names it.
- Every port that's patched twice is reported, if it's at the picked site or rack, or cables lead to it from there. That each of the other mistakes is reported is only tested.
- Every problem that's reported is real, and none is `TooWide`. A `StockTooSmall` is for a cable whose labels don't both fit, and gives the least width at which they would.

### Capitals
This holds of every plan that the two calls for capitals return.
- No label has a lowercase letter, in its text or its identifier.
- No two of its labels have the same identifier. That another plan never uses one of them for a different port is only tested.
- Every label fits.
- It's made from an ordinary plan that keeps all the rules above. Each label differs from that plan's only in that `a` to `z` are capitals, and has the same ports as data.
- No label names a port that has a `Ports` or a `Sites` clash.
- Each pair of the ordinary plan is there, or else it's withheld: a `SameInCapitals` gives a real clash for it, and its ports are unlabeled.
- It keeps all the ordinary plan's problems and unlabeled ports, and adds only those of the pairs that are withheld.

### All plans
- There's no plan if an empty rack file, or a stray that isn't a backup, is among the files that were found at a site that's read.
- Working out an ordinary plan from the racks always finishes.
- No lookup inside the library goes out of range. That rests on seven assumptions, which are checked on every call, and would panic if they were false.

The rules are spelled out in src/rules.stet, src/plug_rules.stet, src/capital_rules.stet, src/format.stet and src/campus/reads.stet.

## What's only tested
These are compared with a plain model on random campuses:
- That a campus with valid files gets a plan at all, whatever its names and numbers, and that a site isn't read unless cables lead there.
- That a run plan has nothing extra: no labels for a spare trunk, no other site's own runs or problems, and no report or port twice.
- The order of runs, problems and unlabeled ports, and which of a run's labels is first.
- The lines that `PatchedTwice` names, and that each `MissingPort`, `Unconfirmed` and `TooWide` is reported. The proof only says that such a run gets no labels, and has some report if it has a patch cable.
- That a plug plan has just the run plan's mistakes and their unlabeled ports, or those that reach the picked rack, and a `StockTooSmall` only for a cable that was asked for.
- The order of a plug plan's pairs, problems and unlabeled ports, and which label of a pair is first.
- That no two sites' or racks' plans give one port different labels of the same kind.
- That a plan in capitals is made from the very plan that the ordinary call returns, keeps its order, and has no label for a pair that it reports.
- That an identifier means one port across all of a campus's plans, with capitals or without.

These are tried on random files:
- That strays are found at any depth, that the failure names one, and that backups and the other files that are passed over don't stop a plan or change it.
- That a file is called empty only if it is.
- Which comments are refused, and that a line break in one that's accepted hides no panel or cable.

These have examples:
- Finding the folders and files on a disk, including links and failed reads, and the list that `sites` returns.
- Which picked racks, misnamed files and lines are refused, and the wording of messages.
- That the time keeps in step with the size of the files, in ten shapes of campus, and in capitals when every port clashes or a panel has billions.
- The Rust caller. Its largest test has 1,000 racks and 96,000 runs of two patch cables, and either call takes 3 to 6 seconds and 1 GB. Measured by hand, capitals add about a second.
