import /tests/helpers/racks { rack_at }

// These are lines 1 and 2 of each rack's file.
const panels = "panel A 24; panel B 24"

fn plan_for(lines: Str, width: Width = 40) -> Plan {
  Plan([rack_at("HQ", "R1", "{panels}; {lines}"), rack_at("HQ", "R2", panels)], "HQ", width)
}

fn Plan.texts(self) -> List<Text> { @runs.flat_map(run => [run.first.text, run.last.text]) }

fn Plan.messages(self) -> List<Text> { @problems.map(problem => "{problem}") }

test "a run through another room gets a label at each end" {
  racks = [
    rack_at("HQ", "R1", "{panels}; patch A.1 B.7; trunk B.7 R2.B.7"),
    rack_at("HQ", "R2", "{panels}; patch B.7 A.12"),
  ]

  plan = Plan(racks, "HQ", 40)
  expect plan.texts() == ["HQ.R1.A.1>HQ.R2.A.12", "HQ.R2.A.12>HQ.R1.A.1"]
  expect plan.runs[0].first.id == "HQ.R1.A.1" and plan.runs[0].last.id == "HQ.R2.A.12"
  expect plan.runs[0].ports.map(port => port.id())
    == ["HQ.R1.A.1", "HQ.R1.B.7", "HQ.R2.B.7", "HQ.R2.A.12"]
  expect plan.problems.is_empty() and plan.unlabeled.is_empty()
}

test "a trunk gets no labels until something is patched into it" {
  expect plan_for("trunk B.1 R2.B.1", width: 1) == Plan {}
  expect plan_for("trunk B.1 R2.B.1; patch A.1 B.1").texts()
    == ["HQ.R1.A.1>HQ.R2.B.1", "HQ.R2.B.1>HQ.R1.A.1"]
}

test "a label may fill the width, and a longer one is reported and not cut" {
  plan = plan_for("patch A.1 B.1; patch A.2 B.10", width: 19)
  expect plan.texts() == ["HQ.R1.A.1>HQ.R1.B.1", "HQ.R1.B.1>HQ.R1.A.1"]
  expect plan.messages() == ["the labels for HQ.R1.A.2 and HQ.R1.B.10 need a width of 20"]
  expect plan.unlabeled.map(port => port.id()) == ["HQ.R1.A.2", "HQ.R1.B.10"]
}

test "a port that's patched twice costs both runs their labels, and no others" {
  plan =
    plan_for("patch A.1 B.1; trunk B.1 R2.B.1; patch R2.B.1 R2.A.1; patch A.2 B.1; patch A.3 B.3")
  expect plan.texts() == ["HQ.R1.A.3>HQ.R1.B.3", "HQ.R1.B.3>HQ.R1.A.3"]
  expect plan.messages() == ["HQ.R1.B.1 has more than one patch cable: HQ/R1.rack:3, HQ/R1.rack:6"]
  expect plan.unlabeled.map(port => port.id())
    == ["HQ.R1.A.1", "HQ.R1.A.2", "HQ.R1.B.1", "HQ.R2.A.1", "HQ.R2.B.1"]
}

test "a loop is reported" {
  plan = plan_for("patch A.1 R2.A.1; trunk A.1 R2.A.1")
  expect plan.runs.is_empty()
  expect plan.messages() == ["a run loops back on itself: HQ.R1.A.1, HQ.R2.A.1"]
}

test "a reference to a rack that has no file is reported, even on a spare trunk" {
  plan = plan_for("patch A.1 B.1; trunk B.1 R9.B.1; trunk r2.B.2 B.2")
  expect plan.runs.is_empty()
  expect plan.messages() == [
    "HQ/R1.rack:4: there's no rack R9 at site HQ",
    "HQ/R1.rack:5: there's no rack r2 at site HQ",
  ]
}

test "a line that names a missing rack at both ends is reported once" {
  expect plan_for("patch R9.A.1 R9.A.2; patch R8.A.1 R9.A.3").messages() == [
    "HQ/R1.rack:4: there's no rack R8 at site HQ",
    "HQ/R1.rack:4: there's no rack R9 at site HQ",
    "HQ/R1.rack:3: there's no rack R9 at site HQ",
  ]
}

test "a port has to be on a panel that its rack lists" {
  plan = plan_for("patch A.1 R2.A.24; patch A.2 R2.A.25; patch C.1 A.3")
  expect plan.texts() == ["HQ.R1.A.1>HQ.R2.A.24", "HQ.R2.A.24>HQ.R1.A.1"]
  expect plan.messages()
    == ["HQ/R1.rack:4: there's no port HQ.R2.A.25", "HQ/R1.rack:5: there's no port HQ.R1.C.1"]
}

test "one problem doesn't hide another" {
  expect plan_for("patch C.1 C.1").problems is [:looped(_), :missing_port(_, _)]
}

test "both sites have to list a cable between them" {
  here = rack_at("HQ", "R1", "{panels}; patch A.1 B.1; trunk LAB.R1.B.1 B.1")
  confirmed = Plan([here, rack_at("LAB", "R1", "{panels}; trunk B.1 HQ.R1.B.1")], "HQ", 40)
  expect confirmed.texts() == ["HQ.R1.A.1>LAB.R1.B.1", "LAB.R1.B.1>HQ.R1.A.1"]

  // Listing it twice at one site doesn't confirm it.
  again = rack_at("HQ", "R2", "{panels}; trunk R1.B.1 LAB.R1.B.1")
  plan = Plan([here, again, rack_at("LAB", "R1", panels)], "HQ", 40)
  expect plan.runs.is_empty()
  expect plan.messages() == [
    "HQ/R1.rack:4: site LAB doesn't list this cable to LAB.R1.B.1",
    "HQ/R2.rack:3: site LAB doesn't list this cable to LAB.R1.B.1",
  ]
}
