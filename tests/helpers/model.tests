// The parts that the slow, plain models of runs and of plugs share. They call nothing of the
// library's, and never see the files' text.

import /src/port { Port }
import /src/problem { Problem }
import ./random_campus { Address, Wire, kinds, panel_size, rack_names, site_names }

pub fn far_ends(wires: [Wire], port: Address, kind: Str) -> Set<Address> {
  var found = Set<Address>()
  for wire in wires {
    if wire.kind == kind and wire.a == port { found.add(wire.b) }
    if wire.kind == kind and wire.b == port { found.add(wire.a) }
  }

  found
}

pub fn connected(wires: [Wire], ports: Set<Address>) -> Set<Address> {
  var more = copy ports
  for wire in wires {
    if ports.has(wire.a) or ports.has(wire.b) { more.extend([wire.a, wire.b]) }
  }

  if more.size == ports.size { more } else { connected(wires, more) }
}

pub fn ports_at(wires: [Wire], site: Str) -> Set<Address> {
  Set.of(wires.flat_map(wire => [wire.a, wire.b]).filter(port => port.site == site))
}

// Returns `site`, and each site that its cables lead to.
pub fn loaded_sites(all: [Wire], site: Str) -> Set<Text> {
  var loaded = Set.of([copy site])
  for _ in site_names {
    wires = all.filter(wire => loaded.has(wire.site))
    loaded.extend(connected(wires, ports_at(wires, site)).map(port => port.site))
  }

  loaded
}

fn is_listed_by(wires: [Wire], wire: Wire, site: Str) -> Bool {
  far_ends(wires.filter(other => other.site == site), wire.a, wire.kind).has(wire.b)
}

pub fn ids(ports: [Address]) -> List<Text> { ports.map(port => "{port}") }

pub data Outcome {
  // The pairs of labels.
  pairs: List<Text> = [],
  // The problems of each set of connected ports. They're sorted, since they may be in any order.
  problems: List<List<Text>> = [],
  unlabeled: List<Text> = [],
}

pub fn faults(wires: [Wire], ports: [Address], ends: [Address]) -> List<Text> {
  var found = List<Text>()
  for port in ports {
    for kind in kinds {
      if far_ends(wires, port, kind).size <= 1 { continue }
      listed = wires.filter(wire => wire.kind == kind and (wire.a == port or wire.b == port))
      found.push("twice {port} {kind} {listed.map(wire => wire.line()).sorted()}")
    }
  }

  if found.is_empty() and ends.size != 2 { found.push("loop {ids(ports)}") }
  for wire in wires {
    var missing_racks = Set<(Text, Text)>()
    for port in Set.of([wire.a, wire.b]) {
      if not rack_names(port.site).has(port.rack) {
        if missing_racks.has((port.site, port.rack)) { continue }
        missing_racks.add((port.site, port.rack))
        found.push("no_rack {port} {wire.line()}")
      } else if port.number > panel_size(port.site, port.rack, port.panel) {
        found.push("no_port {port} {wire.line()}")
      } else if not is_listed_by(wires, wire, port.site) {
        found.push("unconfirmed {port} {wire.line()}")
      }
    }
  }

  found
}

pub fn expect_reports(reported: [Problem], unlabeled: [Port], expected: Outcome) {
  expect unlabeled.map(port => port.id()) == expected.unlabeled

  // Whatever the model says, nobody should have to read the same message twice.
  expect Set.of(reported.map(problem => "{problem}")).size == reported.size

  var problems = reported.map(problem => match problem {
    :patched_twice(port, kind, lines) =>
      "twice {port.id()} {kind} {lines.map(line => "{line}").sorted()}"
    :looped(ports) => "loop {ports.map(port => port.id())}"
    :missing_rack(port, line) => "no_rack {port.id()} {line}"
    :missing_port(port, line) => "no_port {port.id()} {line}"
    :unconfirmed(far, line) => "unconfirmed {far.id()} {line}"
    :too_wide(first, last, needed) => "wide {first.id()} {last.id()} {needed}"
    :stock_too_small(first, last, needed) => "small {first.id()} {last.id()} {needed}"
    :same_in_capitals(first, last, _) => "same {first.id()} {last.id()}"
  })

  for group in expected.problems {
    expect problems.first_items(group.size).sorted() == group
    problems.remove_range(0, group.size)
  }

  expect problems == []
}
