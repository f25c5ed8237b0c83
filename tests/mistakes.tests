// Examples of what a technician is told of a mistake in a rack's file.

import system { FakeDisk }
import ./helpers/files { write_rack, write_run_to_z }
import ./helpers/plans { Printed, plugs, refusal, runs }

with Fs, Disk, FileInfo, FileControl = FakeDisk.new()

test "a line that's refused is named, along with what's wrong with it" {
  (line, reason) = each(
    ("panel B.C 24", "a panel's name can only have ASCII letters, digits, - and _"),
    ("panel B 0", "a panel's number of ports has to be a whole number, from 1 up"),
    ("trunk LAB.R.A.1 X.R.A.1", "neither end of this cable is at this site"),
  )

  write_run_to_z(more_in_r: line)
  expect refusal("HQ") == "HQ/R.rack:3: {reason}"
}

test "a second trunk at a port costs all its cabling the labels" {
  write_run_to_z(more_in_r: "trunk A.2 A.3")
  expect runs("HQ", 40) == Printed {
    problems: ["HQ.R.A.2 has more than one trunk cable: HQ/R.rack:3, HQ/Z.rack:2"],
    unlabeled: ["HQ.R.A.1", "HQ.R.A.2", "HQ.R.A.3", "HQ.Z.B.1"],
  }
}

// README.md warns of this limit.
test "a mistyped name in another rack's file is reported for the site, and not for the rack" {
  write_run_to_z()
  write_rack("HQ/Z", "panel B 24; trunk B.1 r.A.2")
  for_rack = Printed { pairs: [("HQ.R.A.1>A.2", "HQ.R.A.2>A.1")] }
  expect plugs("HQ", 24, 2, rack: "R") == for_rack
  expect plugs("HQ", 24, 2) == Printed {
    ..for_rack,
    problems: ["HQ/Z.rack:2: there's no rack r at site HQ"],
    unlabeled: ["HQ.Z.B.1", "HQ.r.A.2"],
  }
}
