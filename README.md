# patchlabels

Reads a campus's rack files, follows each cable run from end to end, and plans a label for both of its ends. It's a library for the Rust program that drives the label printer. It only reads files.

## Try it
hosts/rust is a small caller, which prints labels as text.

    stet release patchlabels.stet --lib rust -o dist/rust
    cargo run -q --manifest-path hosts/rust/Cargo.toml -- examples/campus LAB 32

That plans the site LAB for labels of 32 characters. The example has one good run, and three mistakes:

    LAB.R1.A.1>LAB.R1.SW.1
    LAB.R1.SW.1>LAB.R1.A.1
    LAB.R1.A.2 has more than one patch cable: LAB/R1.rack:7, LAB/R1.rack:8
    a run loops back on itself: LAB.R1.A.5, LAB.R1.A.6
    LAB/R1.rack:11: there's no rack R9 at site LAB

It exits with 1 if the site has problems, and with 2 if there's no plan. Given only the folder, it lists the sites.

## Call it from Rust
Add `stet_patchlabels = { path = "dist/rust" }` to your dependencies.

```rust
use stet_patchlabels::{plan_site, sites, stet};

fn main() -> Result<(), Box<dyn std::error::Error>> {
    stet::block_on(async {
        println!("{:?}", sites("examples/campus").await?);

        let plan = plan_site("examples/campus", "HQ", 32).await?;
        for run in &plan.runs {
            println!("{}\n{}", run.first.text, run.last.text);
        }
        for problem in &plan.problems {
            eprintln!("{problem}");
        }
        Ok(())
    })
}
```

The calls run on any executor, but they read and plan on the thread that polls them, without yielding, so keep them off a UI's thread. Each call reads the files afresh.

## Rack files
A campus is a folder, which has a folder for each site, and in that a file for each rack: `CAMPUS/SITE/RACK.rack`.

    # HQ/R1.rack
    panel SW 48         # a panel, a switch or any other device, with ports 1 to 48
    panel A 24
    patch SW.1 A.1      # a patch cable, between the fronts of two ports
    trunk A.1 R2.A.1    # fixed cabling, between the backs of two ports

- A port is `PANEL.NUMBER` in the file's own rack, `RACK.PANEL.NUMBER` at its own site, or `SITE.RACK.PANEL.NUMBER`.
- Names have ASCII letters, digits, `-` and `_`, and their case matters.
- A port takes one patch cable and one trunk. A run passes through a port that has both, and ends at one that doesn't.
- A cable can be listed at either end, or at both. One that joins two sites has to be listed at both. Another site's files are read only if a run or a spare trunk leads there.
- A trunk that nothing is patched into is spare, and gets no labels.

## Labels and problems
A label reads `OWN>FAR`, as in `HQ.R1.SW.1>HQ.R2.SRV.1`. Its identifier is the first half, which is its own port's full address.

Each of these problems is reported. The ports that are connected to it get no labels, and are listed in `plan.unlabeled`. The site's other runs still get theirs.

| Problem | When |
|-|-|
| `PatchedTwice` | A port has two patch cables, or two trunks, to different places |
| `Looped` | A run comes back on itself |
| `MissingRack` | A line names a rack that has no file |
| `MissingPort` | A line names a panel or a number that its rack doesn't have |
| `Unconfirmed` | Only one of two sites lists a cable between them |
| `TooWide` | A run's labels are longer than the width. It says what width they need |

If a file can't be read, or has a line that can't be understood, the call fails with a `LoadError` that says where. There's no plan then, since the lost line could change where any run ends.

## What's proved
This holds of every plan that `plan_site` returns.

Of its labels:
- No two have the same identifier. Different ports have different identifiers, whichever sites they're at.
- Each label's text is its own identifier, `>`, and the identifier of the run's other label.
- No label's text is longer than the width.

Of what it's made from:
- It takes in every rack file of the picked site, and of each site that has a folder and that the cables lead to, all from the campus's folder that the caller named.
- It has each panel and cable that those files list, and no others.

Of those cables, as far as they lead from the picked site, into other sites too:
- A run's labels are for its real ends. Cables join its ports one after another, and lead to no other port.
- No port on a labeled run is patched twice or missing from its rack, and both sites list any cable of the run that joins two.
- A run that has a patch cable gets its labels, unless it has one of the problems in the table.
- Every port that has a patch cable is on a labeled run or in `plan.unlabeled`, and never both. Each unlabeled port is connected to one that a problem names.
- Every port that's patched twice, every loop that has no such port, and every line that names a missing rack is reported.
- Every problem that's reported is real.

Working out a plan from the racks always finishes.

The proofs start from the listings and bytes that the disk gave, so they don't cover a file that's half saved, or is changed after it was read. Nor do they cover a cable that's listed only at a site that the plan doesn't read (see NOTES.md). They take Stet's own libraries on trust, and say nothing of a call that fails or panics. Ids and indexes are proved to be valid, apart from four assumptions that are checked on every call, and would panic. The rules are spelled out in src/rules.stet, src/format.stet and src/campus/reads.stet.

## What's only tested
These are compared with a plain model on random campuses:
- That a campus with valid files gets a plan at all, whatever its names and numbers, and that a site isn't read unless cables lead there.
- That a plan has nothing extra: no labels for a spare trunk, no other site's own runs or problems, and no report or port twice.
- The order of runs, problems and unlabeled ports, and which of a run's labels is first.
- The lines that `PatchedTwice` names, and that each `MissingPort`, `Unconfirmed` and `TooWide` is reported. The proof only says that such a run gets no labels, and has some report if it has a patch cable.
- That no two sites' plans give one port different labels.

These have examples:
- Finding the folders and files on a disk, including links and failed reads, and the list that `sites` returns.
- Which files and lines are refused, including comments that could hide a line, and the wording of messages.
- That the time keeps in step with the size of the files, in ten shapes of campus.
- The Rust caller. Its largest test has 1,000 racks and 96,000 runs, and takes about 3 seconds and 1 GB.
