// What's printed on the label for one plug of a patch cable.

import ./plug_rules
import ./port { Port }
import ./stock { Stock }

// One plug of a patch cable, and where it is on its run.
pub data Plug {
  own: Port,
  // The port of the cable's other plug.
  other: Port,
  // Where the run ends beyond the other plug. That's `other` if it ends there.
  end_beyond: Port,
  // Where the run ends behind this plug's port. That's `own` if it ends there.
  end_behind: Port,
}

// The label for one plug of a patch cable.
pub data PlugLabel {
  // The identifier of the plug's own port, such as `HQ.R1.SW.1`.
  id: Text,
  // What to print, such as `HQ.R1.SW.1>A.1` and `>>LAB.R1.SRV.1`. It's ASCII.
  lines: List<Text>,
  plug: Plug,
}

pub fn PlugLabel.new(plug: Plug, stock: Stock) -> PlugLabel {
  claim result.plug == plug and plug_rules.is_worded(result, stock.width)

  PlugLabel { id: plug.own.id(), lines: stock.lay_out(plug.parts()), plug }
}

// Returns the plug at the cable's other end.
pub fn Plug.opposite(self) -> Plug {
  Plug { own: @other, other: @own, end_beyond: @end_behind, end_behind: @end_beyond }
}

// Returns what its label says, in the parts that can't be split.
pub fn Plug.parts(self) -> List<Text> {
  claim result == plug_rules.parts_of(self) and result.size <= 4

  var parts: List<Text> = [@own.id(), ">{@other.address_from(@own)}"]
  if @end_beyond != @other { parts.push(">>{@end_beyond.address_from(@own)}") }
  if @end_behind != @own { parts.push("<<{@end_behind.address_from(@own)}") }
  parts
}
