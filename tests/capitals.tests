// Examples of labels in capitals, from the files to what's printed.

import system { FakeDisk }
import ../patchlabels
import ./helpers/files { write_rack }
import ./helpers/plans { Printed, plugs_in_capitals, runs_in_capitals }

with Fs, Disk, FileInfo, FileControl = FakeDisk.new()

fn write_lowercase_site(more_in_mdf: Str = "") {
  write_rack(
    "Sci/mdf",
    "panel core 48; panel FP 24; patch core.1 FP.1; trunk FP.1 idf-2a.pp_1.1; patch core.2 core.10; {more_in_mdf}",
  )
  write_rack("Sci/idf-2a", "panel pp_1 24; panel Sw1 48; patch pp_1.1 Sw1.48")
}

const run_pairs: List<(Text, Text)> = [
  ("SCI.IDF-2A.SW1.48>SCI.MDF.CORE.1", "SCI.MDF.CORE.1>SCI.IDF-2A.SW1.48"),
  ("SCI.MDF.CORE.2>SCI.MDF.CORE.10", "SCI.MDF.CORE.10>SCI.MDF.CORE.2"),
]

const long_run: List<Text> = [
  "Sci.idf-2a.Sw1.48", "Sci.idf-2a.pp_1.1", "Sci.mdf.FP.1", "Sci.mdf.core.1",
]

test "a run label's text and identifier are in capitals, and its ports aren't" {
  write_lowercase_site()
  expect runs_in_capitals("Sci", 40) == Printed { pairs: run_pairs }

  label = patchlabels.plan_site_in_capitals("campus", "Sci", 40).runs[0].first
  expect label.id == "SCI.IDF-2A.SW1.48"
  expect label.own.site == "Sci" and label.own.rack == "idf-2a" and label.own.panel == "Sw1"
}

test "without capitals, a label has the names as they're written" {
  write_lowercase_site()
  label = patchlabels.plan_site("campus", "Sci", 40).runs[0].first
  expect label.text == "Sci.idf-2a.Sw1.48>Sci.mdf.core.1" and label.id == "Sci.idf-2a.Sw1.48"
}

test "a run that's too wide is reported by its names as they're written" {
  write_lowercase_site()
  expect runs_in_capitals("Sci", 30) == Printed {
    pairs: [run_pairs[1]],
    problems: ["the labels for Sci.idf-2a.Sw1.48 and Sci.mdf.core.1 need a width of 32"],
    unlabeled: long_run,
  }
}

test "a mistake is reported by its names as they're written" {
  write_lowercase_site("patch core.2 core.11")
  expect runs_in_capitals("Sci", 40) == Printed {
    pairs: [run_pairs[0]],
    problems: ["Sci.mdf.core.2 has more than one patch cable: Sci/mdf.rack:5, Sci/mdf.rack:6"],
    unlabeled: ["Sci.mdf.core.2", "Sci.mdf.core.10", "Sci.mdf.core.11"],
  }
}

test "a site is picked by its name as it's written" {
  write_lowercase_site()
  expect runs_in_capitals("SCI", 40) fails :unknown_site("SCI")
}

test "two runs that would share an identifier are both reported, and only in capitals" {
  write_lowercase_site("panel B 4; panel b 4; patch B.1 B.2; patch FP.9 b.1")
  expect runs_in_capitals("Sci", 40) == Printed {
    pairs: run_pairs,
    problems: [
      "the labels for Sci.mdf.B.1 and Sci.mdf.B.2 can't be in capitals: Sci.mdf.B.1 would read the same as Sci.mdf.b.1",
      "the labels for Sci.mdf.FP.9 and Sci.mdf.b.1 can't be in capitals: Sci.mdf.b.1 would read the same as Sci.mdf.B.1",
    ],
    unlabeled: ["Sci.mdf.B.1", "Sci.mdf.B.2", "Sci.mdf.FP.9", "Sci.mdf.b.1"],
  }

  expect patchlabels.plan_site("campus", "Sci", 40).runs.size == 4
}

test "a run's two ends can't share an identifier in capitals" {
  write_rack("HQ/R1", "panel A 1; panel a 1; patch A.1 a.1")
  plan = runs_in_capitals("HQ", 40)
  expect plan.pairs.is_empty() and plan.unlabeled == ["HQ.R1.A.1", "HQ.R1.a.1"]
}

test "names may differ only in case, so long as no label names a port that clashes" {
  write_lowercase_site("panel fp 48; patch fp.1 fp.25; trunk fp.1 fp.26")
  expect runs_in_capitals("Sci", 40) == Printed {
    pairs: run_pairs + [("SCI.MDF.FP.25>SCI.MDF.FP.26", "SCI.MDF.FP.26>SCI.MDF.FP.25")],
  }
}

test "two sites that read the same don't give one identifier to two ports" {
  for site in ["Sci", "SCI", "Art"] { write_rack("{site}/R1", "panel A 2; patch A.1 A.2") }
  (site, twin) = each(("Sci", "SCI"), ("SCI", "Sci"))
  expect runs_in_capitals(site, 40) == Printed {
    problems: [
      "the labels for {site}.R1.A.1 and {site}.R1.A.2 can't be in capitals: site {site} would read the same as site {twin}",
    ],
    unlabeled: ["{site}.R1.A.1", "{site}.R1.A.2"],
  }

  expect runs_in_capitals("Art", 40)
    == Printed { pairs: [("ART.R1.A.1>ART.R1.A.2", "ART.R1.A.2>ART.R1.A.1")] }
}

test "two sites that read the same get their labels if both are read, and no ports clash" {
  write_rack("Sci/R1", "panel A 2; patch A.1 SCI.R1.B.2")
  write_rack("SCI/R1", "panel B 2; patch B.2 Sci.R1.A.1")
  expect runs_in_capitals(each("Sci", "SCI"), 40)
    == Printed { pairs: [("SCI.R1.B.2>SCI.R1.A.1", "SCI.R1.A.1>SCI.R1.B.2")] }
}

const plug_pairs: List<(Text, Text)> = [
  ("SCI.IDF-2A.SW1.48>PP_1.1 / >>MDF.CORE.1", "SCI.IDF-2A.PP_1.1>SW1.48 / <<MDF.CORE.1"),
  ("SCI.MDF.FP.1>CORE.1 / <<IDF-2A.SW1.48", "SCI.MDF.CORE.1>FP.1 / >>IDF-2A.SW1.48"),
  ("SCI.MDF.CORE.2>CORE.10", "SCI.MDF.CORE.10>CORE.2"),
]

test "plug labels are in capitals, in the order of the names as they're written" {
  write_lowercase_site()
  expect plugs_in_capitals("Sci", 24, 2) == Printed { pairs: plug_pairs }

  label = patchlabels.plan_plugs_in_capitals("campus", "Sci", 24, 2, none).pairs[0].first
  expect label.id == "SCI.IDF-2A.SW1.48" and label.plug.own.id() == "Sci.idf-2a.Sw1.48"
}

test "a rack is picked by its name as it's written, and lines break where they did" {
  write_lowercase_site()
  expect plugs_in_capitals("Sci", 19, 2, rack: "mdf") == Printed {
    pairs: [plug_pairs[1], ("SCI.MDF.CORE.2 / >CORE.10", "SCI.MDF.CORE.10 / >CORE.2")],
  }

  name = each("r9", "MDF")
  _ = plugs_in_capitals("Sci", 19, 2, rack: name) catch e {
    expect e == :unknown_rack("Sci", name) and "{e}" == "there's no rack named {name} at site Sci"
    return
  }

  panic("it was given a plan")
}

test "a plug that clashes costs just its own cable, even if its twin's rack isn't picked" {
  write_lowercase_site()
  write_rack("Sci/MDF", "panel fp 2; patch fp.1 fp.2")
  expect plugs_in_capitals("Sci", 24, 2, rack: "mdf") == Printed {
    pairs: [plug_pairs[2]],
    problems: [
      "the labels for Sci.mdf.FP.1 and Sci.mdf.core.1 can't be in capitals: Sci.mdf.FP.1 would read the same as Sci.MDF.fp.1",
    ],
    unlabeled: ["Sci.mdf.FP.1", "Sci.mdf.core.1"],
  }

  expect plugs_in_capitals("Sci", 24, 2).pairs == [plug_pairs[0], plug_pairs[2]]
}

test "an end that clashes costs each cable of its run, since they all name it" {
  write_lowercase_site("panel CORE 1; patch CORE.1 FP.3")
  plan = plugs_in_capitals("Sci", 24, 2)
  expect plan.pairs == [plug_pairs[2]] and plan.problems.size == 3
  expect plan.unlabeled == long_run[..2] + ["Sci.mdf.CORE.1", "Sci.mdf.FP.3"] + long_run[2..]
}

test "a run label doesn't name a port that reads the same as one with no cable" {
  write_rack("X/R", "panel a 9; panel A 9; panel S 9; patch a.2 S.3")
  expect runs_in_capitals("X", 40) == Printed {
    problems: [
      "the labels for X.R.S.3 and X.R.a.2 can't be in capitals: X.R.a.2 would read the same as X.R.A.2",
    ],
    unlabeled: ["X.R.S.3", "X.R.a.2"],
  }
}

test "a label may name a port whose number the other panel doesn't reach" {
  write_rack("X/R", "panel a 24; panel A 9; panel S 9; patch a.2 S.3; patch a.12 S.4")
  expect runs_in_capitals("X", 40) == Printed {
    pairs: [("X.R.S.4>X.R.A.12", "X.R.A.12>X.R.S.4")],
    problems: [
      "the labels for X.R.S.3 and X.R.a.2 can't be in capitals: X.R.a.2 would read the same as X.R.A.2",
    ],
    unlabeled: ["X.R.S.3", "X.R.a.2"],
  }

  expect patchlabels.plan_site("campus", "X", 40).runs.size == 2
}

test "a port with no cable can cost plug labels, however many ports its panel has" {
  write_rack("X/R", "panel A 9; panel S 9; patch S.1 A.1; trunk A.1 Z.B.1")
  write_rack("X/Z", "panel B 9")
  write_rack("X/z", "panel b {each(4_000_000_000, Int.max_value())}")
  expect plugs_in_capitals("X", 24, 2) == Printed {
    problems: [
      "the labels for X.R.A.1 and X.R.S.1 can't be in capitals: X.Z.B.1 would read the same as X.z.b.1",
    ],
    unlabeled: ["X.R.A.1", "X.R.S.1"],
  }
}

test "of several ports that read the same, the one on the largest panel is named" {
  write_rack(
    "X/R",
    "panel ab 4; panel Ab 24; panel AB 12; panel S 9; patch ab.2 S.1; patch Ab.10 S.2; patch Ab.20 S.3",
  )
  expect runs_in_capitals("X", 40) == Printed {
    pairs: [("X.R.AB.20>X.R.S.3", "X.R.S.3>X.R.AB.20")],
    problems: [
      "the labels for X.R.Ab.10 and X.R.S.2 can't be in capitals: X.R.Ab.10 would read the same as X.R.AB.10",
      "the labels for X.R.S.1 and X.R.ab.2 can't be in capitals: X.R.ab.2 would read the same as X.R.Ab.2",
    ],
    unlabeled: ["X.R.Ab.10", "X.R.S.2", "X.R.S.1", "X.R.ab.2"],
  }
}

test "mistakes are reported first, then cables that don't fit, and then those that clash" {
  write_rack(
    "X/R",
    "panel A 24; panel a 10; panel Z 9; patch A.1 A.2; patch A.10 A.11; patch Z.1 Z.1; patch Z.2 Z.3",
  )
  expect plugs_in_capitals("X", 12, 1) == Printed {
    pairs: [("X.R.Z.2>Z.3", "X.R.Z.3>Z.2")],
    problems: [
      "a run loops back on itself: X.R.Z.1",
      "the labels for the cable from X.R.A.10 to X.R.A.11 need a width of 13",
      "the labels for X.R.A.1 and X.R.A.2 can't be in capitals: X.R.A.1 would read the same as X.R.a.1",
    ],
    unlabeled: ["X.R.Z.1", "X.R.A.10", "X.R.A.11", "X.R.A.1", "X.R.A.2"],
  }
}
