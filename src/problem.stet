// The reasons why a run gets no labels.

import ./circuit { Circuit }
import ./port { Port }
import ./rack { Kind, Line }

// A reason why a run gets no labels.
pub type Problem =
  // These lines connect one side of the port to different places.
  | patched_twice(port: Port, kind: Kind, lines: List<Line>)
  // The run through these ports comes back on itself.
  | looped(ports: List<Port>)
  // The labels for the run between these ports would be `needed` characters long.
  | too_wide(first: Port, last: Port, needed: Size)

pub Problem is Shown {
  fn text(self) -> Text {
    match self {
      :patched_twice(port, kind, lines) =>
        "{port.id()} has more than one {kind} cable: {lines.map(line => "{line}").join(", ")}"
      :looped(ports) => "a run loops back on itself: {ports.map(port => port.id()).join(", ")}"
      :too_wide(first, last, needed) =>
        "the labels for {first.id()} and {last.id()} need a width of {needed}"
    }
  }
}

// Returns all that's wrong with a circuit, whatever the label stock.
pub fn find(circuit: Circuit) -> List<Problem> {
  match circuit.shape {
    :straight(_) => []
    :looped => [:looped(circuit.ports)]
    :forked(forks) => forks.map(fork => Problem.patched_twice(fork.port, fork.kind, fork.lines))
  }
}
