// Examples of plug labels, from the files to the lines that are printed.

import system { FakeDisk }
import ../patchlabels
import ./helpers/files { write_rack }
import ./helpers/plans { Printed, plugs }

with Fs, Disk, FileInfo, FileControl = FakeDisk.new()

// One run goes from HQ.R1.SW.1, by way of R2, to LAB.R1.SRV.1, and another stays on HQ's switch.
fn write_hq_and_lab(more_at_hq: Str = "", more_at_lab: Str = "") {
  write_rack(
    "HQ/R1",
    "panel SW 48; panel A 24; patch SW.1 A.1; trunk A.1 R2.A.1; patch SW.2 SW.10; {more_at_hq}",
  )
  write_rack("HQ/R2", "panel A 24; panel B 24; patch A.1 B.7; trunk B.7 LAB.R1.A.1")
  write_rack(
    "LAB/R1",
    "panel A 24; panel SRV 4; trunk A.1 HQ.R2.B.7; patch A.1 SRV.1; {more_at_lab}",
  )
}

const on_one_line: List<(Text, Text)> = [
  ("HQ.R1.A.1>SW.1<<LAB.R1.SRV.1", "HQ.R1.SW.1>A.1>>LAB.R1.SRV.1"),
  ("HQ.R1.SW.2>SW.10", "HQ.R1.SW.10>SW.2"),
  ("HQ.R2.A.1>B.7>>LAB.R1.SRV.1<<R1.SW.1", "HQ.R2.B.7>A.1>>R1.SW.1<<LAB.R1.SRV.1"),
]

const narrow: List<(Text, Text)> = [
  ("HQ.R1.A.1>SW.1 / <<LAB.R1.SRV.1", "HQ.R1.SW.1>A.1 / >>LAB.R1.SRV.1"),
  ("HQ.R1.SW.2>SW.10", "HQ.R1.SW.10>SW.2"),
  ("HQ.R2.A.1>B.7 / >>LAB.R1.SRV.1 / <<R1.SW.1", "HQ.R2.B.7>A.1 / >>R1.SW.1 / <<LAB.R1.SRV.1"),
]

test "each patch cable with a plug at the site gets a pair" {
  write_hq_and_lab()
  expect plugs("HQ", 60, 1) == Printed { pairs: on_one_line }
  expect plugs("LAB", 16, 3)
    == Printed { pairs: [("LAB.R1.A.1>SRV.1 / <<HQ.R1.SW.1", "LAB.R1.SRV.1>A.1 / >>HQ.R1.SW.1")] }
}

test "a run that's too wide for run labels still gets plug labels" {
  write_hq_and_lab()
  expect patchlabels.plan_site("campus", "HQ", 16).problems
    is [:too_wide(_, _, _), :too_wide(_, _, _)]
  expect plugs("HQ", 16, 3) == Printed { pairs: narrow }
}

test "if one label of a cable doesn't fit, neither is given" {
  write_hq_and_lab()
  expect plugs("HQ", 22, 2) == Printed {
    pairs: [narrow[0], narrow[1]],
    problems: ["the labels for the cable from HQ.R2.A.1 to HQ.R2.B.7 need a width of 23"],
    unlabeled: ["HQ.R2.A.1", "HQ.R2.B.7"],
  }

  wider = ("HQ.R2.A.1>B.7 / >>LAB.R1.SRV.1<<R1.SW.1", "HQ.R2.B.7>A.1>>R1.SW.1 / <<LAB.R1.SRV.1")
  expect plugs("HQ", 23, 2) == Printed { pairs: [narrow[0], narrow[1], wider] }
}

test "a part that's longer than the width isn't split" {
  write_hq_and_lab()
  expect plugs("HQ", 13, 4) == Printed {
    pairs: [("HQ.R1.SW.2 / >SW.10", "HQ.R1.SW.10 / >SW.2")],
    problems: [
      "the labels for the cable from HQ.R1.A.1 to HQ.R1.SW.1 need a width of 14",
      "the labels for the cable from HQ.R2.A.1 to HQ.R2.B.7 need a width of 14",
    ],
    unlabeled: ["HQ.R1.A.1", "HQ.R1.SW.1", "HQ.R2.A.1", "HQ.R2.B.7"],
  }
}

test "no cable that's connected to a mistake gets labels" {
  write_hq_and_lab(more_at_hq: "patch SW.2 SW.11")
  expect plugs("HQ", 60, 1) == Printed {
    pairs: [on_one_line[0], on_one_line[2]],
    problems: ["HQ.R1.SW.2 has more than one patch cable: HQ/R1.rack:5, HQ/R1.rack:6"],
    unlabeled: ["HQ.R1.SW.2", "HQ.R1.SW.10", "HQ.R1.SW.11"],
  }
}

test "a cable between two racks gets one pair, in either rack and in no other" {
  write_rack("HQ/R1", "panel SW 48; patch SW.5 R2.A.5")
  write_rack("HQ/R2", "panel A 24; patch A.5 R1.SW.5; trunk A.5 FL1.WALL.12")
  write_rack("HQ/FL1", "panel WALL 48")
  expect plugs("HQ", 20, 2, rack: each(none, some("R1"), some("R2"))) == Printed {
    pairs: [("HQ.R1.SW.5>R2.A.5 / >>FL1.WALL.12", "HQ.R2.A.5>R1.SW.5 / <<FL1.WALL.12")],
  }

  expect plugs("HQ", 20, 2, rack: "FL1") == Printed {}
}

test "a cable between two sites goes by its port at the picked one" {
  write_rack("HQ/R1", "panel A 2; patch A.1 LAB.R1.A.9; patch A.2 LAB.R1.A.1")
  write_rack("LAB/R1", "panel A 9; patch A.9 HQ.R1.A.1; patch A.1 HQ.R1.A.2")
  pairs = plugs("HQ", 60, 1).pairs
  expect pairs.map(pair => pair.0) == ["HQ.R1.A.1>LAB.R1.A.9", "HQ.R1.A.2>LAB.R1.A.1"]
  expect plugs("LAB", 60, 1).pairs == pairs.reversed()
}

test "a rack gets only its own cables, and no word of another's that doesn't fit" {
  write_hq_and_lab()
  expect plugs("HQ", 16, 3, rack: "R2") == Printed { pairs: [narrow[2]] }
  expect plugs("HQ", 22, 2, rack: "R1") == Printed { pairs: [narrow[0], narrow[1]] }
}

test "a rack isn't told of a mistake on cabling that doesn't reach it" {
  write_hq_and_lab(more_at_hq: "patch SW.2 SW.11")
  expect plugs("HQ", 60, 1, rack: "R2") == Printed { pairs: [on_one_line[2]] }
}

test "a rack is told of a mistake on its cabling, wherever that lies" {
  write_hq_and_lab(more_at_lab: "patch A.1 SRV.2")
  expect plugs("HQ", 60, 1, rack: "R1") == Printed {
    pairs: [on_one_line[1]],
    problems: ["LAB.R1.A.1 has more than one patch cable: LAB/R1.rack:4, LAB/R1.rack:5"],
    unlabeled: [
      "HQ.R1.A.1",
      "HQ.R1.SW.1",
      "HQ.R2.A.1",
      "HQ.R2.B.7",
      "LAB.R1.A.1",
      "LAB.R1.SRV.1",
      "LAB.R1.SRV.2",
    ],
  }
}

test "a rack has to have a file at the picked site, though that may be a placeholder" {
  write_hq_and_lab(more_at_hq: "patch SW.9 R9.A.1")
  write_rack("HQ/R3", "# nothing here yet")
  write_rack("LAB/R4", "# nothing here yet")
  expect plugs("HQ", 16, 3, rack: "R3") == Printed {}

  name = each("R9", "R4", "r1", "", "R1.rack", "../LAB/R1")
  _ = plugs("HQ", 16, 3, rack: name) catch e {
    expect e == :unknown_rack("HQ", name) and "{e}" == "there's no rack named {name} at site HQ"
    return
  }

  panic("it was given a plan")
}

test "a plug plan fails as the site's run plan does, whichever rack is picked" {
  write_hq_and_lab(more_at_lab: "junk")
  write_rack("HQ/R3", "panel A 2; patch A.1 A.2")
  rack = each(none, some("R3"), some("R9"))
  expect plugs("HQ", 16, 3, rack) fails :bad_line(_)
  expect plugs("ANNEX", 16, 3, rack) fails :unknown_site("ANNEX")
}

test "a disk that fails gives the whole plan or none, and never makes a rack look unknown" {
  write_hq_and_lab()
  simulate(() => {
    found = plugs("HQ", 16, 3, rack: "R2") catch e {
      expect e is :unreadable(_, _) | :interrupted
      return
    }

    expect found == Printed { pairs: [narrow[2]] }
  })
}
