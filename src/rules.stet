// The terms that the claims are written in. None of them calls the code that it judges.

import ./label { Label }
import ./plan { Run }
import ./port { Port }

pub spec fn address(port: Port) -> [u8] {
  port.site.bytes + "." + port.rack + "." + port.panel + "." + signed_decimal(port.number)
}

// The label has its own port's identifier, and its text names its own end and then the other's.
spec fn points_to(label: Label, other: Label) -> Bool {
  label.id == address(label.own)
    and label.far == other.own
    and label.text == label.id + ">" + other.id
}

pub spec fn ends_agree(run: Run) -> Bool {
  points_to(run.first, run.last) and points_to(run.last, run.first)
}

pub spec fn fits(run: Run, width: Int) -> Bool {
  run.first.text.size <= width and run.last.text.size <= width
}
