// The reasons why a run gets no labels.

import ./circuit { Circuit }
import ./port { Port, PortNumber }
import ./rack { Cable, Kind, Line, Rack }
import ./rules

// A reason why a run gets no labels.
pub type Problem =
  // These lines connect one side of the port to different places.
  | patched_twice(port: Port, kind: Kind, lines: List<Line>)
  // The run through these ports comes back on itself.
  | looped(ports: List<Port>)
  // The line names a port in a rack that has no file.
  | missing_rack(port: Port, line: Line)
  // The line names a panel or a port number that its rack's file doesn't have.
  | missing_port(port: Port, line: Line)
  // The line lists a cable to `far`, at another site, and that site's files don't list it.
  | unconfirmed(far: Port, line: Line)
  // The labels for the run between these ports would be `needed` characters long.
  | too_wide(first: Port, last: Port, needed: Size)

pub Problem is Shown {
  fn text(self) -> Text {
    match self {
      :patched_twice(port, kind, lines) =>
        "{port.id()} has more than one {kind} cable: {lines.map(line => "{line}").join(", ")}"
      :looped(ports) => "a run loops back on itself: {ports.map(port => port.id()).join(", ")}"
      :missing_rack(port, line) => "{line}: there's no rack {port.rack} at site {port.site}"
      :missing_port(port, line) => "{line}: there's no port {port.id()}"
      :unconfirmed(far, line) => "{line}: site {far.site} doesn't list this cable to {far.id()}"
      :too_wide(first, last, needed) =>
        "the labels for {first.id()} and {last.id()} need a width of {needed}"
    }
  }
}

// The size of each panel, by its site and rack, and then by its name.
pub type Inventory { panels: Map<(Text, Text), Map<Text, PortNumber>> }

pub fn Inventory.new(racks: [Rack]) -> Inventory {
  Inventory { panels: Map.of(racks, rack => ((rack.site, rack.name), rack.panels)) }
}

// Returns all that's wrong with a circuit, whatever the label stock.
pub fn find(circuit: Circuit, inventory: Inventory) -> List<Problem> {
  claim every port: Port {
    every kind: Kind {
      if circuit.shape.has_fork(port, kind) { rules.reports_twice(result, port, kind) }
    }
  }

  shape_problems(circuit) + bad_references(circuit, inventory) + unconfirmed(circuit, inventory)
}

fn shape_problems(circuit: Circuit) -> List<Problem> {
  match circuit.shape {
    :straight(_) => []
    :looped => [:looped(circuit.ports)]
    :forked(forks) => forks.map(fork => Problem.patched_twice(fork.port, fork.kind, fork.lines))
  }
}

fn bad_references(circuit: Circuit, inventory: Inventory) -> List<Problem> {
  var problems = List<Problem>()
  for cable in circuit.cables {
    if inventory.check(cable.from, cable.line) is some(problem) {
      problems.push(problem)
      if is_also_about(problem, cable.to) { continue }
    }

    if inventory.check(cable.to, cable.line) is some(problem) { problems.push(problem) }
  }

  problems
}

// Both ends of a line can name the same missing thing, which is then reported once.
fn is_also_about(problem: Problem, other: Port) -> Bool {
  match problem {
    :missing_rack(port, _) => port.site == other.site and port.rack == other.rack
    :missing_port(port, _) => port == other
    :patched_twice(_, _, _) | :looped(_) | :unconfirmed(_, _) | :too_wide(_, _, _) => false
  }
}

// Both sites have to list a cable between them. Otherwise one of them would plan without it, and
// the two could print different labels for one port.
fn unconfirmed(circuit: Circuit, inventory: Inventory) -> List<Problem> {
  crossings = circuit.cables.filter(cable => cable.from.site != cable.to.site).map(outward)
  listed = Set.of(crossings.map(cable => (cable.kind, cable.from, cable.to)))
  crossings
    .filter(cable => not listed.has((cable.kind, cable.to, cable.from)))
    .filter(cable => inventory.check(cable.to, cable.line) is none)  // The rest are bad references.
    .map(cable => Problem.unconfirmed(cable.to, cable.line))
}

// Turns a cable so that it starts at the site that lists it.
fn outward(cable: Cable) -> Cable {
  if cable.from.site == cable.line.site { return cable }
  Cable { ..cable, from: cable.to, to: cable.from }
}

fn Inventory.check(self, port: Port, line: Line) -> Problem? {
  panels = @panels.get((port.site, port.rack)) else return :missing_rack(port, line)
  if panels.get(port.panel) is some(size) and port.number <= size { return none }
  :missing_port(port, line)
}
