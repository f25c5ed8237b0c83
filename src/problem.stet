// The reasons why a run gets no labels.

import ./circuit { Circuit }
import ./port { Port, PortNumber }
import ./rack { Kind, Line, Rack }

// A reason why a run gets no labels.
pub type Problem =
  // These lines connect one side of the port to different places.
  | patched_twice(port: Port, kind: Kind, lines: List<Line>)
  // The run through these ports comes back on itself.
  | looped(ports: List<Port>)
  // The line names a port in a rack that has no file.
  | missing_rack(port: Port, line: Line)
  // The line names a panel or a port number that its rack's file doesn't have.
  | missing_port(port: Port, line: Line)
  // The labels for the run between these ports would be `needed` characters long.
  | too_wide(first: Port, last: Port, needed: Size)

pub Problem is Shown {
  fn text(self) -> Text {
    match self {
      :patched_twice(port, kind, lines) =>
        "{port.id()} has more than one {kind} cable: {lines.map(line => "{line}").join(", ")}"
      :looped(ports) => "a run loops back on itself: {ports.map(port => port.id()).join(", ")}"
      :missing_rack(port, line) => "{line}: there's no rack {port.rack} at site {port.site}"
      :missing_port(port, line) => "{line}: there's no port {port.id()}"
      :too_wide(first, last, needed) =>
        "the labels for {first.id()} and {last.id()} need a width of {needed}"
    }
  }
}

// The size of each panel, by its site and rack, and then by its name.
pub type Inventory { panels: Map<(Text, Text), Map<Text, PortNumber>> }

pub fn Inventory.new(racks: [Rack]) -> Inventory {
  Inventory { panels: Map.of(racks, rack => ((rack.site, rack.name), rack.panels)) }
}

// Returns all that's wrong with a circuit, whatever the label stock.
pub fn find(circuit: Circuit, inventory: Inventory) -> List<Problem> {
  shape_problems(circuit) + bad_references(circuit, inventory)
}

fn shape_problems(circuit: Circuit) -> List<Problem> {
  match circuit.shape {
    :straight(_) => []
    :looped => [:looped(circuit.ports)]
    :forked(forks) => forks.map(fork => Problem.patched_twice(fork.port, fork.kind, fork.lines))
  }
}

fn bad_references(circuit: Circuit, inventory: Inventory) -> List<Problem> {
  var problems = List<Problem>()
  for cable in circuit.cables {
    if inventory.check(cable.from, cable.line) is some(problem) { problems.push(problem) }
    if cable.to == cable.from { continue }
    if inventory.check(cable.to, cable.line) is some(problem) { problems.push(problem) }
  }

  problems
}

fn Inventory.check(self, port: Port, line: Line) -> Problem? {
  panels = @panels.get((port.site, port.rack)) else return :missing_rack(port, line)
  if panels.get(port.panel) is some(size) and port.number <= size { return none }
  :missing_port(port, line)
}
