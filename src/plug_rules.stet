// The terms that the claims about plug labels are written in. None of them calls the code that it
// judges.

import ./plug { Plug, PlugLabel }
import ./port { Port }
import ./rules

// Each part goes on the current line if it fits there, and otherwise starts the next.
pub spec fn laid_out(parts: [List<u8>], width: Int) -> List<List<u8>> {
  claim result.size <= parts.size

  part = parts.last() else return []
  lines = laid_out(parts[..parts.size - 1], width)
  if lines.last() is some(line) and line.size + part.size <= width {
    lines[..lines.size - 1] + [line + part]
  } else {
    lines + [part]
  }
}

pub spec fn fits(lines: [List<u8>], width: Int, most_lines: Int) -> Bool {
  lines.size <= most_lines and every line in lines { line.size <= width }
}

pub spec fn parts_fit(parts: [List<u8>], width: Int, lines: Int) -> Bool {
  fits(laid_out(parts, width), width, lines)
}

// Both labels' parts fit this width, and no narrower one.
pub spec fn is_least_width(needed: Int, first: [List<u8>], last: [List<u8>], lines: Int) -> Bool {
  parts_fit(first, needed, lines) and parts_fit(last, needed, lines) and every width in 1..needed {
    not (parts_fit(first, width, lines) and parts_fit(last, width, lines))
  }
}

pub spec fn short_address(port: Port, own: Port) -> List<u8> {
  site: List<u8> = if port.site == own.site { [] } else { port.site.bytes + "." }
  rack: List<u8> = if port.site == own.site and port.rack == own.rack {
    []
  } else {
    port.rack.bytes + "."
  }

  site + rack + port.panel + "." + signed_decimal(port.number)
}

// What the label says at `own`, on a run that goes through these ports in this order.
pub spec fn parts_for(behind: Port, own: Port, other: Port, beyond: Port) -> List<List<u8>> {
  named: List<List<u8>> = [rules.address(own), ">".bytes + short_address(other, own)]
  ahead: List<List<u8>> = if beyond == other {
    []
  } else {
    [">>".bytes + short_address(beyond, own)]
  }

  back: List<List<u8>> = if behind == own { [] } else { ["<<".bytes + short_address(behind, own)] }
  named + ahead + back
}

pub spec fn parts_of(plug: Plug) -> List<List<u8>> {
  parts_for(plug.end_behind, plug.own, plug.other, plug.end_beyond)
}

// The label has its own port's identifier, and its lines say what its ports do.
pub spec fn is_worded(label: PlugLabel, width: Int) -> Bool {
  label.id == rules.address(label.plug.own) and label.lines == laid_out(parts_of(label.plug), width)
}
