// The terms that the claims about plug labels are written in. None of them calls the code that it
// judges.

import ./plug { Plug, PlugLabel }
import ./port { Port }
import ./rack { Cable, Rack }
import ./rules

// Each part goes on the current line if it fits there, and otherwise starts the next.
pub spec fn laid_out(parts: [List<u8>], width: Int) -> List<List<u8>> {
  claim result.size <= parts.size

  part = parts.last() else return []
  lines = laid_out(parts[..parts.size - 1], width)
  if lines.last() is some(line) and line.size + part.size <= width {
    lines[..lines.size - 1] + [line + part]
  } else {
    lines + [part]
  }
}

pub spec fn fits(lines: [List<u8>], width: Int, most_lines: Int) -> Bool {
  lines.size <= most_lines and every line in lines { line.size <= width }
}

pub spec fn parts_fit(parts: [List<u8>], width: Int, lines: Int) -> Bool {
  fits(laid_out(parts, width), width, lines)
}

// Both labels' parts fit this width, and no narrower one.
pub spec fn is_least_width(needed: Int, first: [List<u8>], last: [List<u8>], lines: Int) -> Bool {
  parts_fit(first, needed, lines) and parts_fit(last, needed, lines) and every width in 1..needed {
    not (parts_fit(first, width, lines) and parts_fit(last, width, lines))
  }
}

pub spec fn short_address(port: Port, own: Port) -> List<u8> {
  site: List<u8> = if port.site == own.site { [] } else { port.site.bytes + "." }
  rack: List<u8> = if port.site == own.site and port.rack == own.rack {
    []
  } else {
    port.rack.bytes + "."
  }

  site + rack + port.panel + "." + signed_decimal(port.number)
}

// What the label says at `own`, on a run that goes through these ports in this order.
pub spec fn parts_for(behind: Port, own: Port, other: Port, beyond: Port) -> List<List<u8>> {
  named: List<List<u8>> = [rules.address(own), ">".bytes + short_address(other, own)]
  ahead: List<List<u8>> = if beyond == other {
    []
  } else {
    [">>".bytes + short_address(beyond, own)]
  }

  back: List<List<u8>> = if behind == own { [] } else { ["<<".bytes + short_address(behind, own)] }
  named + ahead + back
}

pub spec fn parts_of(plug: Plug) -> List<List<u8>> {
  parts_for(plug.end_behind, plug.own, plug.other, plug.end_beyond)
}

// The label has its own port's identifier, and its lines say what its ports do.
pub spec fn is_worded(label: PlugLabel, width: Int) -> Bool {
  label.id == rules.address(label.plug.own) and label.lines == laid_out(parts_of(label.plug), width)
}

// The ports begin at `first`, go from `a` straight to `b` on the way, and finish at `last`.
pub spec fn goes_by(ports: [Port], first: Port, a: Port, b: Port, last: Port) -> Bool {
  any i in 1..ports.size {
    ports[0] == first and ports[i - 1] == a and ports[i] == b and ports[ports.size - 1] == last
  }
}

// The plug's four ports are on this run in their order, whichever end it's listed from.
pub spec fn is_along(plug: Plug, ports: [Port]) -> Bool {
  goes_by(ports, plug.end_behind, plug.own, plug.other, plug.end_beyond)
    or goes_by(ports, plug.end_beyond, plug.other, plug.own, plug.end_behind)
}

// These ports are a whole run, listed once each from end to end, and nothing is wrong with it.
pub spec fn is_sound_run(racks: [Rack], ports: [Port]) -> Bool {
  rules.is_whole_run(rules.cables_in(racks), ports)
    and rules.has_no_repeats(ports)
    and rules.has_confirmed_cables(racks, ports)
}

// A patch cable joins the plug's port to the other, and its ends are the real ends of their run.
pub spec fn is_real(racks: [Rack], plug: Plug) -> Bool {
  opaque
  rules.connects(rules.cables_in(racks), :patch, plug.own, plug.other)
    and any ports: List<Port> { is_sound_run(racks, ports) and is_along(plug, ports) }
}

pub spec fn is_plug_of(plug: Plug, cable: Cable) -> Bool {
  rules.joins(cable, :patch, plug.own, plug.other)
}
