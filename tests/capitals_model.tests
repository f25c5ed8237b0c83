// Compares labels in capitals with the ordinary ones, which the other models check, on random
// campuses where names differ only in case.

import system { FakeDisk }
import ../patchlabels
import ../src/label { Label }
import ../src/plan { Plan, Run }
import ../src/plug { PlugLabel }
import ../src/plug_plan { PlugPair, PlugPlan }
import ../src/port { Port }
import ../src/problem { Problem }
import ../src/twins { Clash }
import ./helpers/files { write_file }
import ./helpers/model
import ./helpers/random_campus {
  Address, Wire, panel_size, rack_files, rack_names, random_wires, site_names,
}

with Fs, Disk, FileInfo, FileControl = FakeDisk.new()

// Each of the first three gives a site, a rack or a panel the name of another in lowercase.
const renamings: List<(Text, Text)> = [("S", "n"), ("R2", "r1"), ("B", "a"), ("WW", "zW")]

// A random campus, after some of the renamings.
data Campus { wires: List<Wire> = [], racks: List<(Text, Text)> = [], ports: List<Address> = [] }

// The seed's low bits choose the renamings.
fn renamed(text: Str, seed: Int) -> Text {
  var result = copy text
  for bit, (from, to) in renamings {
    if ((seed >> bit) & 1) == 1 { result = result.replace(from, to) }
  }

  result
}

fn renamed_port(port: Address, seed: Int) -> Address {
  Address {
    site: renamed(port.site, seed),
    rack: renamed(port.rack, seed),
    panel: renamed(port.panel, seed),
    number: port.number,
  }
}

fn write_renamed_campus(folder: Str, seed: Int) -> Campus {
  wires = random_wires(seed)
  for (path, text) in rack_files(wires, seed) {
    write_file(renamed(path, seed), renamed(text, seed), campus: folder)
  }

  var campus = Campus {}
  for site in site_names {
    for rack in rack_names(site) {
      campus.racks.push((renamed(site, seed), renamed(rack, seed)))
      for panel in ["A", "B"] {
        for number in 1..=panel_size(site, rack, panel) {
          campus.ports.push(renamed_port(Address { site, rack, panel, number }, seed))
        }
      }
    }
  }

  campus.wires = wires.map(wire => Wire {
    ..wire,
    a: renamed_port(wire.a, seed),
    b: renamed_port(wire.b, seed),
    site: renamed(wire.site, seed),
  })

  campus
}

fn Campus.sites(self) -> List<Text> { Set.of(@racks.map(rack => rack.0)).keys() }

// Returns each site as a whole, and each rack of each.
fn Campus.scopes(self) -> List<(Text, Text?)> {
  var scopes = List<(Text, Text?)>()
  for site in @sites() { scopes.push((site, none)) }
  for (site, rack) in @racks { scopes.push((site, rack)) }
  scopes
}

fn capital(text: Str) -> Text {
  var result = ""
  for c in text.bytes {
    result.push_char(Char(if c is 'a'..='z' { c - 32 } else { c }))
  }

  result
}

fn are_twins(a: Str, b: Str) -> Bool { a != b and capital(a) == capital(b) }

// Words each reason that a plan for `site` has for not naming these ports in capitals.
fn Campus.clashes(self, site: Str, named: [Port]) -> List<Text> {
  loaded = model.loaded_sites(@wires, site)
  var found = List<Text>()
  for port in named {
    for twin in @ports {
      if twin.number == port.number and loaded.has(twin.site) and are_twins(port.id(), "{twin}") {
        found.push("{port.id()} would read the same as {twin}")
      }
    }

    for twin in @sites() {
      if not loaded.has(twin) and are_twins(port.site, twin) {
        found.push("site {port.site} would read the same as site {twin}")
      }
    }
  }

  found
}

// Returns the problem at this position, which may give any one of the reasons.
fn expect_clash(problems: [Problem], at: Int, ends: (Port, Port), reasons: [Text]) -> Problem {
  expect problems.get(at) is some(:same_in_capitals(first, last, clash))
    and (first, last) == ends
    and reasons.has("{clash}")
  problems[at]
}

fn capital_label(label: Label) -> Label {
  Label { ..label, id: capital(label.id), text: capital(label.text) }
}

fn capital_plug(label: PlugLabel) -> PlugLabel {
  PlugLabel { ..label, id: capital(label.id), lines: label.lines.map(line => capital(line)) }
}

type Width = Int where 17 <= it <= 30

test "a run plan in capitals is the ordinary one, less the runs that clash" (
  seed: Int,
  width: Width,
) {
  campus = write_renamed_campus("campus", seed)
  for site in campus.sites() {
    ordinary = patchlabels.plan_site("campus", site, width)
    plan = patchlabels.plan_site_in_capitals("campus", site, width)
    var expected = Plan { ..ordinary, runs: [] }
    for run in ordinary.runs {
      ends = (run.first.own, run.last.own)
      reasons = campus.clashes(site, [ends.0, ends.1])
      if reasons.is_empty() {
        expected.runs.push(Run {
          ..run,
          first: capital_label(run.first),
          last: capital_label(run.last),
        })
      } else {
        expected.problems.push(expect_clash(plan.problems, expected.problems.size, ends, reasons))
        expected.unlabeled.extend(run.ports)
      }
    }

    expect plan == expected
  }
}

test "a plug plan in capitals is the ordinary one, less the cables that clash" (
  seed: Int,
  width: Width,
) {
  campus = write_renamed_campus("campus", seed)
  for (site, rack) in campus.scopes() {
    ordinary = patchlabels.plan_plugs("campus", site, width, 2, rack)
    plan = patchlabels.plan_plugs_in_capitals("campus", site, width, 2, rack)
    var expected = PlugPlan { ..ordinary, pairs: [] }
    for pair in ordinary.pairs {
      plug = pair.first.plug
      ends = (plug.own, plug.other)
      reasons = campus.clashes(site, [plug.own, plug.other, plug.end_beyond, plug.end_behind])
      if reasons.is_empty() {
        expected.pairs.push(PlugPair {
          first: capital_plug(pair.first),
          last: capital_plug(pair.last),
        })
      } else {
        expected.problems.push(expect_clash(plan.problems, expected.problems.size, ends, reasons))
        expected.unlabeled.extend([plug.own, plug.other])
      }
    }

    expect plan == expected
  }
}

// The printer files labels by identifier, so this looks at all that it could be sent.
test "an identifier means one port, whatever is picked and in either lettering" (seed: Int) {
  campus = write_renamed_campus("campus", seed)
  var filed = Map<Text, Port>()
  for (site, rack) in campus.scopes() {
    runs = patchlabels.plan_site("campus", site, 40).runs
      + patchlabels.plan_site_in_capitals("campus", site, 40).runs
    for label in runs.flat_map(run => [run.first, run.last]) {
      expect filed.get_or_insert(label.id, label.own) == label.own
    }

    pairs = patchlabels.plan_plugs("campus", site, 20, 4, rack).pairs
      + patchlabels.plan_plugs_in_capitals("campus", site, 20, 4, rack).pairs
    for label in pairs.flat_map(pair => [pair.first, pair.last]) {
      expect filed.get_or_insert(label.id, label.plug.own) == label.plug.own
    }
  }
}

test "the random campuses have labels that capitals change, and every kind of clash" {
  var changed = 0, clashes = List<Clash>()
  for seed in 0..240 {
    for site in write_renamed_campus("campus{seed}", seed).sites() {
      plan = patchlabels.plan_site_in_capitals("campus{seed}", site, 40)
      changed += plan.runs.count(run => run.first.id != run.first.own.id())
      for problem in plan.problems {
        if problem is :same_in_capitals(_, _, clash) { clashes.push(clash) }
      }
    }
  }

  expect changed >= 20
  expect clashes.count(clash => clash is :sites(_, _)) >= 5
  expect clashes.count(clash => clash is :ports(a, b) and a.site != b.site) >= 3
  expect clashes.count(clash => clash is :ports(a, b) and a.rack != b.rack) >= 3
  expect clashes.count(clash => clash is :ports(a, b) and a.panel != b.panel) >= 3
}
