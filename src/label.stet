// What's printed on a label.

import ./port { Port }

// How many characters fit on a label.
pub type Width = Int where it >= 1

// The label for one end of a run.
pub data Label {
  // The identifier of the port at this end, such as `HQ.R1.A.7`.
  id: Text,
  // What to print, such as `HQ.R1.A.7>HQ.R2.B.12`. It's ASCII.
  text: Text,
  own: Port,
  far: Port,
}

pub fn Label.new(own: Port, far: Port) -> Label {
  Label { id: own.id(), text: "{own.id()}>{far.id()}", own, far }
}
