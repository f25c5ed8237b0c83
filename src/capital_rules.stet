// The terms that the claims about capitals are written in. None of them calls the code that it
// judges.

import ./label { Label }
import ./plan { Plan, Run }
import ./plug { Plug, PlugLabel }
import ./plug_plan { PlugPair, PlugPlan }
import ./port { Port }
import ./problem { Problem }
import ./rack { Rack }
import ./rules
import ./twins { Clash }

spec fn capital(c: u8) -> u8 {
  if 'a' <= c <= 'z' { c - 32 } else { c }
}

pub spec fn in_capitals(text: [u8]) -> List<u8> { text.map(c => capital(c)) }

pub spec fn id_in_capitals(port: Port) -> List<u8> { in_capitals(rules.address(port)) }

// No other port of the racks reads the same in capitals, and nor could one at an unread site.
pub spec fn is_unmistakable(port: Port, racks: [Rack], unread: [Text]) -> Bool {
  opaque
  (every site in unread { in_capitals(site) != in_capitals(port.site) }) and every twin: Port {
    if rules.has_port(racks, twin) and twin != port { id_in_capitals(twin) != id_in_capitals(port) }
  }
}

// The clash is about this port, and what it says is so.
pub spec fn is_clash_of(clash: Clash, port: Port, racks: [Rack], unread: [Text]) -> Bool {
  opaque
  match clash {
    :ports(named, twin) => named == port
      and twin != port
      and rules.has_port(racks, twin)
      and id_in_capitals(twin) == id_in_capitals(port)
    :sites(site, twin) =>
      site == port.site and unread.has(twin) and in_capitals(twin) == in_capitals(site)
  }
}

spec fn has_no_lowercase(text: [u8]) -> Bool {
  every c in text { not ('a' <= c <= 'z') }
}

spec fn is_label_in_capitals(label: Label, ordinary: Label) -> Bool {
  label.id == in_capitals(ordinary.id)
    and label.text == in_capitals(ordinary.text)
    and label.own == ordinary.own
    and label.far == ordinary.far
}

spec fn is_run_in_capitals(run: Run, ordinary: Run) -> Bool {
  is_label_in_capitals(run.first, ordinary.first)
    and is_label_in_capitals(run.last, ordinary.last)
    and run.ports == ordinary.ports
}

pub spec fn run_has_no_lowercase(run: Run) -> Bool {
  has_no_lowercase(run.first.id)
    and has_no_lowercase(run.first.text)
    and has_no_lowercase(run.last.id)
    and has_no_lowercase(run.last.text)
}

// The problem is for this run, and gives a real clash of one of its ends.
spec fn withholds_run(problem: Problem, run: Run, racks: [Rack], unread: [Text]) -> Bool {
  problem is :same_in_capitals(first, last, clash)
    and first == run.first.own
    and last == run.last.own
    and (is_clash_of(clash, first, racks, unread) or is_clash_of(clash, last, racks, unread))
}

// The plan has each of the ordinary runs in capitals, or else withholds it. It has all the ordinary
// problems and unlabeled ports, and adds only those of the runs that it withholds.
pub spec fn is_plan_in_capitals(plan: Plan, ordinary: Plan, racks: [Rack], unread: [Text]) -> Bool {
  (every run in plan.runs {
    is_unmistakable(run.first.own, racks, unread)
      and is_unmistakable(run.last.own, racks, unread)
      and any source in ordinary.runs { is_run_in_capitals(run, source) }
  })
    and (every source in ordinary.runs {
      (any run in plan.runs { is_run_in_capitals(run, source) })
        or ((any problem in plan.problems { withholds_run(problem, source, racks, unread) })
          and every port in source.ports { plan.unlabeled.has(port) })
    })
    and (every problem in ordinary.problems { plan.problems.has(problem) })
    and (every port in ordinary.unlabeled { plan.unlabeled.has(port) })
    and (every problem in plan.problems {
      ordinary.problems.has(problem)
        or any source in ordinary.runs { withholds_run(problem, source, racks, unread) }
    })
    and every port in plan.unlabeled {
      ordinary.unlabeled.has(port) or any source in ordinary.runs {
        source.ports.has(port)
          and any problem in plan.problems { withholds_run(problem, source, racks, unread) }
      }
    }
}

spec fn is_plug_label_in_capitals(label: PlugLabel, ordinary: PlugLabel) -> Bool {
  label.id == in_capitals(ordinary.id)
    and label.plug == ordinary.plug
    and label.lines.size == ordinary.lines.size
    and every i, line in label.lines { line == in_capitals(ordinary.lines[i]) }
}

spec fn is_pair_in_capitals(pair: PlugPair, ordinary: PlugPair) -> Bool {
  is_plug_label_in_capitals(pair.first, ordinary.first)
    and is_plug_label_in_capitals(pair.last, ordinary.last)
}

pub spec fn pair_has_no_lowercase(pair: PlugPair) -> Bool {
  has_no_lowercase(pair.first.id)
    and has_no_lowercase(pair.last.id)
    and (every line in pair.first.lines { has_no_lowercase(line) })
    and every line in pair.last.lines { has_no_lowercase(line) }
}

spec fn names(plug: Plug, port: Port) -> Bool {
  port == plug.own or port == plug.other or port == plug.end_beyond or port == plug.end_behind
}

// The problem is for this plug's cable, and gives a real clash of a port that its labels name.
spec fn withholds_cable(problem: Problem, plug: Plug, racks: [Rack], unread: [Text]) -> Bool {
  problem is :same_in_capitals(first, last, clash)
    and first == plug.own
    and last == plug.other
    and any port: Port {
      names(plug, port) and is_clash_of(clash, port, racks, unread)
    }
}

// This says of a plug plan what `is_plan_in_capitals` does of a run plan.
pub spec fn is_plug_plan_in_capitals(
  plan: PlugPlan,
  ordinary: PlugPlan,
  racks: [Rack],
  unread: [Text],
) -> Bool {
  (every pair in plan.pairs {
    (every port: Port {
      if names(pair.first.plug, port) { is_unmistakable(port, racks, unread) }
    }) and any source in ordinary.pairs { is_pair_in_capitals(pair, source) }
  })
    and (every source in ordinary.pairs {
      (any pair in plan.pairs { is_pair_in_capitals(pair, source) })
        or ((any problem in plan.problems {
          withholds_cable(problem, source.first.plug, racks, unread)
        })
          and plan.unlabeled.has(source.first.plug.own)
          and plan.unlabeled.has(source.first.plug.other))
    })
    and (every problem in ordinary.problems { plan.problems.has(problem) })
    and (every port in ordinary.unlabeled { plan.unlabeled.has(port) })
    and (every problem in plan.problems {
      ordinary.problems.has(problem) or any source in ordinary.pairs {
        withholds_cable(problem, source.first.plug, racks, unread)
      }
    })
    and every port in plan.unlabeled {
      ordinary.unlabeled.has(port) or any source in ordinary.pairs {
        (port == source.first.plug.own or port == source.first.plug.other)
          and any problem in plan.problems {
            withholds_cable(problem, source.first.plug, racks, unread)
          }
      }
    }
}
