// The reasons why a run or a patch cable gets no labels.

import ./label { Width }
import ./port { Port }
import ./rack { Kind, Line }
import ./twins { Clash }

// A reason why a run or a patch cable gets no labels.
pub type Problem =
  // These lines connect one side of the port to different places.
  | patched_twice(port: Port, kind: Kind, lines: List<Line>)
  // The run through these ports comes back on itself.
  | looped(ports: List<Port>)
  // The line names a port in a rack that has no file.
  | missing_rack(port: Port, line: Line)
  // The line names a panel or a port number that its rack's file doesn't have.
  | missing_port(port: Port, line: Line)
  // The line lists a cable to `far`, at another site, and that site's files don't list it.
  | unconfirmed(far: Port, line: Line)
  // The labels for the run between these ports would be `needed` characters long.
  | too_wide(first: Port, last: Port, needed: Size)
  // The plug labels for the patch cable between these ports don't fit the stock. `needed` is the
  // least width at which both would, on the same number of lines.
  | stock_too_small(first: Port, last: Port, needed: Width)
  // The labels for the run or the patch cable between these ports were asked for in capitals, where
  // a port that they name could be taken for another.
  | same_in_capitals(first: Port, last: Port, clash: Clash)

pub Problem is Shown {
  fn text(self) -> Text {
    match self {
      :patched_twice(port, kind, lines) =>
        "{port.id()} has more than one {kind} cable: {lines.map(line => "{line}").join(", ")}"
      :looped(ports) => "a run loops back on itself: {ports.map(port => port.id()).join(", ")}"
      :missing_rack(port, line) => "{line}: there's no rack {port.rack} at site {port.site}"
      :missing_port(port, line) => "{line}: there's no port {port.id()}"
      :unconfirmed(far, line) => "{line}: site {far.site} doesn't list this cable to {far.id()}"
      :too_wide(first, last, needed) =>
        "the labels for {first.id()} and {last.id()} need a width of {needed}"
      :stock_too_small(first, last, needed) =>
        "the labels for the cable from {first.id()} to {last.id()} need a width of {needed}"
      :same_in_capitals(first, last, clash) =>
        "the labels for {first.id()} and {last.id()} can't be in capitals: {clash}"
    }
  }
}
