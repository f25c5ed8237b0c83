// The terms that the claims about plug labels are written in. None of them calls the code that it
// judges.

import ./plug { Plug, PlugLabel }
import ./plug_plan { PlugPair, PlugPlan, Scope }
import ./port { Port }
import ./problem { Problem }
import ./rack { Cable, Kind, Rack }
import ./rules
import ./stock { Stock }

// The rules that can be told from the labels alone.
pub spec fn are_printable(pairs: [PlugPair], stock: Stock) -> Bool {
  has_unique_ids(pairs)
    and every pair in pairs { plugs_agree(pair, stock.width) and both_fit(pair, stock) }
}

// The rules that tie a plug plan to the racks that it was made from.
pub spec fn is_plan_for(plan: PlugPlan, racks: [Rack], scope: Scope, stock: Stock) -> Bool {
  opaque
  cables = rules.cables_in(racks)
  (every pair in plan.pairs {
    is_real(racks, pair.first.plug)
      and is_asked_for(scope, pair.first.plug.own, pair.first.plug.other)
  })
    and passes_nothing_over(cables, scope, plan)
    and (every port in plan.unlabeled {
      not has_label(plan.pairs, port) and is_explained(cables, plan.problems, port)
    })
    and reports_every_fork(cables, scope, plan.problems)
    and every problem in plan.problems { is_true(problem, racks, stock) }
}

// Each part goes on the current line if it fits there, and otherwise starts the next.
pub spec fn laid_out(parts: [List<u8>], width: Int) -> List<List<u8>> {
  claim result.size <= parts.size

  part = parts.last() else return []
  lines = laid_out(parts[..parts.size - 1], width)
  if lines.last() is some(line) and line.size + part.size <= width {
    lines[..lines.size - 1] + [line + part]
  } else {
    lines + [part]
  }
}

spec fn fits(lines: [List<u8>], width: Int, most_lines: Int) -> Bool {
  lines.size <= most_lines and every line in lines { line.size <= width }
}

pub spec fn parts_fit(parts: [List<u8>], width: Int, lines: Int) -> Bool {
  fits(laid_out(parts, width), width, lines)
}

// Both labels' parts fit this width, and no narrower one.
pub spec fn is_least_width(needed: Int, first: [List<u8>], last: [List<u8>], lines: Int) -> Bool {
  parts_fit(first, needed, lines) and parts_fit(last, needed, lines) and every width in 1..needed {
    not (parts_fit(first, width, lines) and parts_fit(last, width, lines))
  }
}

spec fn short_address(port: Port, own: Port) -> List<u8> {
  site: List<u8> = if port.site == own.site { [] } else { port.site.bytes + "." }
  rack: List<u8> = if port.site == own.site and port.rack == own.rack {
    []
  } else {
    port.rack.bytes + "."
  }

  site + rack + port.panel + "." + signed_decimal(port.number)
}

// What the label says at `own`, on a run that goes through these ports in this order.
spec fn parts_for(behind: Port, own: Port, other: Port, beyond: Port) -> List<List<u8>> {
  named: List<List<u8>> = [rules.address(own), ">".bytes + short_address(other, own)]
  ahead: List<List<u8>> = if beyond == other {
    []
  } else {
    [">>".bytes + short_address(beyond, own)]
  }

  back: List<List<u8>> = if behind == own { [] } else { ["<<".bytes + short_address(behind, own)] }
  named + ahead + back
}

pub spec fn parts_of(plug: Plug) -> List<List<u8>> {
  parts_for(plug.end_behind, plug.own, plug.other, plug.end_beyond)
}

// The label has its own port's identifier, and its lines say what its ports do.
pub spec fn is_worded(label: PlugLabel, width: Int) -> Bool {
  label.id == rules.address(label.plug.own) and label.lines == laid_out(parts_of(label.plug), width)
}

// The ports begin at `first`, go from `a` straight to `b` on the way, and finish at `last`.
spec fn goes_by(ports: [Port], first: Port, a: Port, b: Port, last: Port) -> Bool {
  any i in 1..ports.size {
    ports[0] == first and ports[i - 1] == a and ports[i] == b and ports[ports.size - 1] == last
  }
}

// The plug's four ports are on this run in their order, whichever end it's listed from.
pub spec fn is_along(plug: Plug, ports: [Port]) -> Bool {
  goes_by(ports, plug.end_behind, plug.own, plug.other, plug.end_beyond)
    or goes_by(ports, plug.end_beyond, plug.other, plug.own, plug.end_behind)
}

// These ports are a whole run, listed once each from end to end, and nothing is wrong with it.
spec fn is_sound_run(racks: [Rack], ports: [Port]) -> Bool {
  rules.is_whole_run(rules.cables_in(racks), ports)
    and rules.has_no_repeats(ports)
    and rules.has_confirmed_cables(racks, ports)
}

// A patch cable joins the plug's port to the other, and its ends are the real ends of their run.
pub spec fn is_real(racks: [Rack], plug: Plug) -> Bool {
  opaque
  rules.connects(rules.cables_in(racks), :patch, plug.own, plug.other)
    and any ports: List<Port> { is_sound_run(racks, ports) and is_along(plug, ports) }
}

pub spec fn is_plug_of(plug: Plug, cable: Cable) -> Bool {
  rules.joins(cable, :patch, plug.own, plug.other)
}

// Each label is worded from its own ports, and the two have the same four, in opposite orders.
pub spec fn plugs_agree(pair: PlugPair, width: Int) -> Bool {
  (a, b) = (pair.first.plug, pair.last.plug)
  is_worded(pair.first, width)
    and is_worded(pair.last, width)
    and a.other == b.own
    and b.other == a.own
    and a.end_beyond == b.end_behind
    and b.end_beyond == a.end_behind
}

pub spec fn both_fit(pair: PlugPair, stock: Stock) -> Bool {
  fits(pair.first.lines, stock.width, stock.lines)
    and fits(pair.last.lines, stock.width, stock.lines)
}

spec fn has_id(pair: PlugPair, id: [u8]) -> Bool { pair.first.id == id or pair.last.id == id }

pub spec fn has_unique_ids(pairs: [PlugPair]) -> Bool {
  every j, pair in pairs {
    pair.first.id != pair.last.id and every i in 0..j {
      not has_id(pairs[i], pair.first.id) and not has_id(pairs[i], pair.last.id)
    }
  }
}

pub spec fn is_picked(scope: Scope, port: Port) -> Bool {
  port.site == scope.site and match scope.rack {
    none => true
    some(name) => port.rack == name
  }
}

pub spec fn is_asked_for(scope: Scope, a: Port, b: Port) -> Bool {
  is_picked(scope, a) or is_picked(scope, b)
}

pub spec fn has_label(pairs: [PlugPair], port: Port) -> Bool {
  any pair in pairs { pair.first.plug.own == port or pair.last.plug.own == port }
}

pub spec fn has_pair_for(pairs: [PlugPair], a: Port, b: Port) -> Bool {
  any pair in pairs {
    (pair.first.plug.own == a and pair.last.plug.own == b)
      or (pair.first.plug.own == b and pair.last.plug.own == a)
  }
}

// Each patch cable that's asked for has a pair, or both its ports are listed as unlabeled.
spec fn passes_nothing_over(cables: [Cable], scope: Scope, plan: PlugPlan) -> Bool {
  every cable in cables {
    if cable.kind is :patch and is_asked_for(scope, cable.from, cable.to) {
      has_pair_for(plan.pairs, cable.from, cable.to)
        or (plan.unlabeled.has(cable.from) and plan.unlabeled.has(cable.to))
    }
  }
}

// A cable that doesn't fit accounts for just its own two ports, and a mistake for all that are
// connected to it.
spec fn explains(cables: [Cable], problem: Problem, port: Port) -> Bool {
  if problem is :stock_too_small(first, last, _) { return port == first or port == last }
  any named: Port {
    rules.is_about(problem, named) and rules.are_connected(cables, port, named)
  }
}

pub spec fn is_explained(cables: [Cable], problems: [Problem], port: Port) -> Bool {
  any problem in problems { explains(cables, problem, port) }
}

// Every port that's patched twice is reported, if it's picked or cables lead to it from one that
// is.
pub spec fn reports_every_fork(cables: [Cable], scope: Scope, problems: [Problem]) -> Bool {
  every port: Port {
    every kind: Kind {
      if rules.is_patched_twice(cables, kind, port) and any start: Port {
        is_picked(scope, start) and rules.are_connected(cables, start, port)
      } {
        rules.reports_twice(problems, port, kind)
      }
    }
  }
}

// The labels for the plug's cable don't both fit the stock, and this is the least width that would
// do.
spec fn needs_width(plug: Plug, stock: Stock, needed: Int) -> Bool {
  opaque
  own = parts_of(plug)
  other = parts_for(plug.end_beyond, plug.other, plug.own, plug.end_behind)
  not (parts_fit(own, stock.width, stock.lines) and parts_fit(other, stock.width, stock.lines))
    and is_least_width(needed, own, other, stock.lines)
}

// The problem is a real mistake in the files, which no label stock would mend.
pub spec fn is_mistake(problem: Problem, racks: [Rack]) -> Bool {
  every width: Int { rules.is_true(problem, racks, width) }
}

// What the problem says is so.
pub spec fn is_true(problem: Problem, racks: [Rack], stock: Stock) -> Bool {
  :stock_too_small(first, last, needed) = problem else return is_mistake(problem, racks)
  any plug: Plug {
    plug.own == first
      and plug.other == last
      and is_real(racks, plug)
      and needs_width(plug, stock, needed)
  }
}
