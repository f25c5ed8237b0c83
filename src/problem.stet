// The reasons why a run or a patch cable gets no labels.

part problem/proofs

import ./circuit { Circuit }
import ./label { Width }
import ./port { Name, Port, PortNumber }
import ./rack { Cable, Kind, Line, Rack }
import ./rules
import ./twins { Clash }

// A reason why a run or a patch cable gets no labels.
pub type Problem =
  // These lines connect one side of the port to different places.
  | patched_twice(port: Port, kind: Kind, lines: List<Line>)
  // The run through these ports comes back on itself.
  | looped(ports: List<Port>)
  // The line names a port in a rack that has no file.
  | missing_rack(port: Port, line: Line)
  // The line names a panel or a port number that its rack's file doesn't have.
  | missing_port(port: Port, line: Line)
  // The line lists a cable to `far`, at another site, and that site's files don't list it.
  | unconfirmed(far: Port, line: Line)
  // The labels for the run between these ports would be `needed` characters long.
  | too_wide(first: Port, last: Port, needed: Size)
  // The plug labels for the patch cable between these ports don't fit the stock. `needed` is the
  // least width at which both would, on the same number of lines.
  | stock_too_small(first: Port, last: Port, needed: Width)
  // The labels for the run or the patch cable between these ports were asked for in capitals, where
  // a port that they name could be taken for another.
  | same_in_capitals(first: Port, last: Port, clash: Clash)

pub Problem is Shown {
  fn text(self) -> Text {
    match self {
      :patched_twice(port, kind, lines) =>
        "{port.id()} has more than one {kind} cable: {lines.map(line => "{line}").join(", ")}"
      :looped(ports) => "a run loops back on itself: {ports.map(port => port.id()).join(", ")}"
      :missing_rack(port, line) => "{line}: there's no rack {port.rack} at site {port.site}"
      :missing_port(port, line) => "{line}: there's no port {port.id()}"
      :unconfirmed(far, line) => "{line}: site {far.site} doesn't list this cable to {far.id()}"
      :too_wide(first, last, needed) =>
        "the labels for {first.id()} and {last.id()} need a width of {needed}"
      :stock_too_small(first, last, needed) =>
        "the labels for the cable from {first.id()} to {last.id()} need a width of {needed}"
      :same_in_capitals(first, last, clash) =>
        "the labels for {first.id()} and {last.id()} can't be in capitals: {clash}"
    }
  }
}

// The size of each panel, by its site and rack, and then by its name.
pub type Inventory {
  panels: Map<(Text, Text), Map<Name, PortNumber>>,
  pub readonly racks: ProofOnly<List<Rack>>,
}
  claim every rack in @racks { @panels.has((rack.site, rack.name)) }
  claim every place, panels in @panels {
    any rack in @racks {
      rack.site == place.0 and rack.name == place.1 and identical(rack.panels, panels)
    }
  }

pub fn Inventory.new(racks: [Rack]) -> Inventory {
  claim identical(result.racks, racks)

  Inventory {
    panels: Map.of(racks, rack => ((rack.site, rack.name), rack.panels)),
    racks: proof_only(racks),
  }
}

// Returns all that's wrong with a circuit, whatever the label stock.
pub fn find(circuit: Circuit, inventory: Inventory) -> List<Problem> {
  proved require circuit.is_true_of(rules.cables_in(inventory.racks))
  claim are_true(result, circuit, inventory.racks)
  claim are_all_reported(result, circuit, inventory.racks)
  claim if result.is_empty() {
    circuit.shape is :straight(_) and rules.has_confirmed_cables(inventory.racks, circuit.ports)
  }

  prove are_true(shape_problems(circuit), circuit, inventory.racks)
  shape_problems(circuit) + bad_references(circuit, inventory) + unconfirmed(circuit, inventory)
}

// The circuit's forks, its loop and its missing racks are among the problems.
pub spec fn are_all_reported(problems: [Problem], circuit: Circuit, racks: [Rack]) -> Bool {
  (every port: Port {
    every kind: Kind {
      if circuit.shape.has_fork(port, kind) { rules.reports_twice(problems, port, kind) }
    }
  })
    and (circuit.shape is not :looped or problems.has(:looped(circuit.ports)))
    and every cable in circuit.cables { rules.reports_missing_racks(racks, cable, problems) }
}

// Each is a real problem of the circuit's, whatever the label stock.
spec fn are_true(problems: [Problem], circuit: Circuit, racks: [Rack]) -> Bool {
  every problem in problems {
    rules.is_among(problem, circuit.ports)
      and every width: Int { rules.is_true(problem, racks, width) }
  }
}

fn shape_problems(circuit: Circuit) -> List<Problem> {
  match circuit.shape {
    :straight(_) => []
    :looped => [:looped(circuit.ports)]
    :forked(forks) => forks.map(fork => Problem.patched_twice(fork.port, fork.kind, fork.lines))
  }
}

fn bad_references(circuit: Circuit, inventory: Inventory) -> List<Problem> {
  proved require circuit.is_true_of(rules.cables_in(inventory.racks))
  claim are_true(result, circuit, inventory.racks)
  claim every cable in circuit.cables {
    rules.reports_missing_racks(inventory.racks, cable, result)
  }

  claim if result.is_empty() {
    every cable in circuit.cables { inventory.has_both_ports(cable) }
  }

  var problems = List<Problem>()
  for cable in circuit.cables {
    invariant are_true(problems, circuit, inventory.racks)

    if inventory.check(cable.from, cable.line) is some(problem) {
      problems.push(problem)
      if is_also_about(problem, cable.to) { continue }
    }

    if inventory.check(cable.to, cable.line) is some(problem) { problems.push(problem) }
  }

  problems
}

// Both ends of a line can name the same missing thing, which is then reported once.
fn is_also_about(problem: Problem, other: Port) -> Bool {
  match problem {
    :missing_rack(port, _) => port.site == other.site and port.rack == other.rack
    :missing_port(port, _) => port == other
    :patched_twice(_, _, _)
      | :looped(_)
      | :unconfirmed(_, _)
      | :too_wide(_, _, _)
      | :stock_too_small(_, _, _)
      | :same_in_capitals(_, _, _) => false
  }
}

// Both sites have to list a cable between them. Otherwise one of them would plan without it, and
// the two could print different labels for one port.
fn unconfirmed(circuit: Circuit, inventory: Inventory) -> List<Problem> {
  proved require circuit.is_true_of(rules.cables_in(inventory.racks))
  claim are_true(result, circuit, inventory.racks)
  claim if result.is_empty() and every cable in circuit.cables { inventory.has_both_ports(cable) } {
    every cable in circuit.cables { is_listed_at_both(rules.cables_in(inventory.racks), cable) }
  }

  var problems = List<Problem>()
  suspects = one_sided(circuit.cables)
  for done, cable in suspects {
    invariant are_true(problems, circuit, inventory.racks)
    invariant if problems.is_empty() and done > 0 { not inventory.has(suspects[0].to) }

    // A port that isn't there has been reported as a bad reference.
    if inventory.check(cable.to, cable.line) is not none { continue }
    proof is_listed_in_its_circuit(circuit, rules.cables_in(inventory.racks), cable.to.site, cable)
    problems.push(:unconfirmed(cable.to, cable.line))
  }

  problems
}

// Returns the cables that lead to a site which doesn't list them, turned outward.
fn one_sided(cables: [Cable]) -> List<Cable> {
  claim every cable in result {
    (cables.has(cable) or cables.has(Cable { ..cable, from: cable.to, to: cable.from }))
      and not rules.is_listed_at(cables, cable.to.site, cable)
  }

  claim if result.is_empty() {
    every cable in cables { is_listed_at_both(cables, cable) }
  }

  crossings = cables.filter(cable => cable.from.site != cable.to.site).map(outward)
  prove every cable in cables {
    cable.from.site == cable.to.site or crossings.has(outward(cable))
  }

  prove every cable in crossings {
    cable.from.site == cable.line.site
      and cable.from.site != cable.to.site
      and (cables.has(cable) or cables.has(Cable { ..cable, from: cable.to, to: cable.from }))
  }

  listed = Set.of(crossings.map(cable => (cable.kind, cable.from, cable.to)))
  prove every cable in crossings { listed.has((cable.kind, cable.from, cable.to)) }
  prove every cable in crossings {
    if listed.has((cable.kind, cable.to, cable.from)) {
      rules.is_listed_at(cables, cable.to.site, cable)
    }
  }

  crossings.filter(cable => not listed.has((cable.kind, cable.to, cable.from)))
}

// Turns a cable so that it starts at the site that lists it.
fn outward(cable: Cable) -> Cable {
  if cable.from.site == cable.line.site { return cable }
  Cable { ..cable, from: cable.to, to: cable.from }
}

// Returns the problem with a line that names this port, or none if the port is there.
fn Inventory.check(self, port: Port, line: Line) -> Problem? {
  claim (result is none) == @has(port)
  claim match result {
    none => rules.has_port(@racks, port)
    some(problem) => (problem == :missing_rack(port, line) and not rules.has_rack(@racks, port))
      or (problem == :missing_port(port, line) and rules.lacks_port(@racks, port))
  }

  panels = @panels.get((port.site, port.rack)) else return :missing_rack(port, line)
  if panels.get(port.panel) is some(size) and port.number <= size { return none }
  :missing_port(port, line)
}
