// Decides which of a site's patch cables get labels for their plugs.

part plug_plan/proofs

import ./circuit { Circuit }
import ./plug { Plug, PlugLabel }
import ./plug_rules
import ./port { Port }
import ./problem { Inventory, Problem }
import ./rack { Cable, Kind, Rack }
import ./rules
import ./stock { Stock, least_width }

// The labels for the two plugs of a patch cable. The first is for its lesser port.
pub data PlugPair { first: PlugLabel, last: PlugLabel }

// The plug labels to print, and what has to be mended before the rest can be printed.
pub data PlugPlan {
  pairs: List<PlugPair> = [],
  problems: List<Problem> = [],
  // The ports that are connected to a mistake, and then those of each cable that doesn't fit.
  unlabeled: List<Port> = [],
}

// What the technician picked, which is a whole site or one of its racks.
pub data Scope { site: Str, rack: Str? }

fn Scope.has(self, port: Port) -> Bool {
  port.site == @site and (@rack is none or @rack == port.rack)
}

pub fn PlugPlan.new(racks: [Rack], scope: Scope, stock: Stock) -> PlugPlan {
  inventory = Inventory(racks)
  var plan = PlugPlan {}, plugs = List<Plug>()
  for each in circuit.trace(racks.flat_map(rack => rack.cables), scope.site) {
    if not each.ports.any(port => scope.has(port)) { continue }
    problems = problem.find(each, inventory)
    if problems.is_empty() {
      plugs.append(
        lesser_plugs(each, inventory.racks)
          .filter(plug => scope.has(plug.own) or scope.has(plug.other))
      )
    } else {
      plan.problems.append(problems)
      plan.unlabeled.extend(each.ports)
    }
  }

  // The order goes by the site, so that picking a rack never changes it.
  plugs.sort_with((a, b) => least_port_at(scope.site, a) < least_port_at(scope.site, b))
  for plug in plugs { plan.add(plug, stock) }
  plan
}

// Returns one plug for each patch cable of a run, which is the one in its lesser port.
fn lesser_plugs(run: Circuit, racks: ProofOnly<List<Rack>>) -> List<Plug> {
  spec cables = rules.cables_in(racks)
  proved require run.is_true_of(cables) and rules.has_confirmed_cables(racks, run.ports)
  claim every plug in result {
    plug_rules.is_real(racks, plug) and run.ports.has(plug.own) and run.ports.has(plug.other)
  }

  claim are_apart(result)
  claim every cable in run.cables {
    if cable.kind is :patch {
      any plug in result { plug_rules.is_plug_of(plug, cable) }
    }
  }

  :straight(ports) = run.shape else panic("any other shape is a problem")
  (first, last) = (ports[0], ports[ports.size - 1])

  // Patch cables and trunks take turns along a run, and either may come first.
  var is_patch =
    run.cables.any(cable => cable.kind is :patch and (cable.from == first or cable.to == first))
  var plugs = List<Plug>()
  prove plug_rules.is_sound_run(racks, ports)
  proof first_step_is_the_only_cable(cables, ports)
  prove is_patch == rules.connects(cables, :patch, ports[0], ports[1])
  for i in 1..ports.size {
    invariant if i < ports.size {
      is_patch == rules.connects(cables, :patch, ports[i - 1], ports[i])
    }

    invariant every plug in plugs { plug_rules.is_real(racks, plug) }
    invariant are_apart(plugs)
    invariant every plug in plugs {
      any j in 1..(if is_patch { i - 1 } else { i }) { is_step(plug, ports, j) }
    }

    invariant every j in 1..i {
      if rules.connects(cables, :patch, ports[j - 1], ports[j]) {
        any plug in plugs { is_step(plug, ports, j) }
      }
    }

    proof if i < ports.size - 1 { kinds_take_turns(cables, ports, i) }
    if is_patch {
      plug = Plug { own: ports[i - 1], other: ports[i], end_beyond: last, end_behind: first }
      plugs.push(if plug.own < plug.other { plug } else { plug.opposite() })
      prove plug_rules.is_along(plugs[plugs.size - 1], ports)
      prove plug_rules.is_real(racks, plugs[plugs.size - 1])
    }

    is_patch = not is_patch
  }

  proof cables_are_steps(cables, ports)
  plugs
}

fn least_port_at(site: Str, lesser: Plug) -> read Port {
  if lesser.own.site == site { lesser.own } else { lesser.other }
}

// Labels both plugs of a cable, or neither.
fn PlugPlan.add(edit self, lesser: Plug, stock: Stock) {
  greater = lesser.opposite()
  (first, last) = (lesser.parts(), greater.parts())
  if stock.holds(first) and stock.holds(last) {
    @pairs.push(PlugPair { first: PlugLabel(lesser, stock), last: PlugLabel(greater, stock) })
  } else {
    @problems.push(
      :stock_too_small(lesser.own, lesser.other, least_width(first, last, stock.lines))
    )
    @unlabeled.extend([lesser.own, lesser.other])
  }
}
