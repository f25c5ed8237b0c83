// Decides which of a site's patch cables get labels for their plugs.

part plug_plan/proofs

import ./circuit { Circuit }
import ./inventory { Inventory }
import ./mistakes
import ./plug { Plug, PlugLabel }
import ./plug_rules
import ./port { Port }
import ./problem { Problem }
import ./rack { Cable, Kind, Rack }
import ./rules
import ./stock { Stock, least_width }

// The labels for the two plugs of a patch cable. The first is for its lesser port.
pub data PlugPair { first: PlugLabel, last: PlugLabel }

// The plug labels to print, and what has to be mended before the rest can be printed.
pub data PlugPlan {
  pairs: List<PlugPair> = [],
  problems: List<Problem> = [],
  // The ports that are connected to a mistake, and then those of each cable that doesn't fit, or
  // can't be labeled in capitals.
  unlabeled: List<Port> = [],
}

// What the technician picked, which is a whole site or one of its racks.
pub data Scope { site: Text, rack: Text? }

fn Scope.has(self, port: Port) -> Bool {
  claim result == plug_rules.is_picked(self, port)

  port.site == @site and (@rack is none or @rack == port.rack)
}

pub fn PlugPlan.new(racks: [Rack], scope: Scope, stock: Stock) -> PlugPlan {
  claim terminates
  claim plug_rules.are_printable(result.pairs, stock)
  claim plug_rules.is_plan_for(result, racks, scope, stock)

  survey = Survey(racks, scope)
  spec found = survey
  plugs = in_order(survey.plugs, scope.site)
  var plan = PlugPlan { problems: survey.problems, unlabeled: survey.unlabeled }
  for done, plug in plugs {
    invariant plan.is_sound(racks, scope, stock)
    invariant every port in found.unlabeled { plan.unlabeled.has(port) }

    // The plan has dealt with the cables so far, and says nothing of the rest.
    invariant every i in 0..done { plan.deals_with(plugs[i].own, plugs[i].other) }
    invariant every i in done..plugs.size {
      not plan.lists(plugs[i].own) and not plan.lists(plugs[i].other)
    }

    plan.add(plug, stock, proof_only(racks), proof_only(scope))
  }

  proof ids_differ(plan.pairs, stock)
  plan
}

// What the cabling in a scope has to show, whatever the label stock.
type Survey {
  // One plug of each patch cable that's asked for, and is on a run with nothing wrong.
  plugs: List<Plug> = [],
  problems: List<Problem> = [],
  unlabeled: List<Port> = [],
}

fn Survey.new(racks: [Rack], scope: Scope) -> Survey {
  claim result.is_sound(racks, scope) and result.is_complete(racks, scope)

  inventory = Inventory(racks)
  var survey = Survey {}
  circuits = circuit.trace(racks.flat_map(rack => rack.cables), scope.site)
  for done, each in circuits {
    invariant survey.is_sound(racks, scope)

    // The survey says all that it has to of the circuits so far, and nothing of the rest.
    invariant every i in 0..done { survey.accounts_for(circuits[i], scope) }
    invariant every i in done..circuits.size {
      every port in circuits[i].ports { not survey.lists(port) }
    }

    survey.add(each, inventory, scope)
  }

  proof nothing_is_left_out(survey, circuits, racks, scope)
  survey
}

fn Survey.add(edit self, circuit: Circuit, inventory: Inventory, scope: Scope) {
  proved require circuit.is_true_of(rules.cables_in(inventory.racks))
  proved require @is_sound(inventory.racks, scope)
    and every port in circuit.ports { not @lists(port) }
  claim @is_sound(inventory.racks, scope)
  claim @accounts_for(circuit, scope)
  claim @extends(old self, circuit.ports)

  if not circuit.ports.any(port => scope.has(port)) { return }

  problems = mistakes.find(circuit, inventory)
  if problems.is_empty() {
    plugs = lesser_plugs(circuit, inventory.racks)
    asked_for = plugs.filter(plug => scope.has(plug.own) or scope.has(plug.other))
    prove are_apart(asked_for)
    @plugs.extend(asked_for)
    prove are_apart(@plugs)
  } else {
    prove rules.is_among(problems[0], circuit.ports)
    @problems.extend(problems)
    @unlabeled.extend(circuit.ports)
  }
}

// Returns one plug for each patch cable of a run, which is the one in its lesser port.
fn lesser_plugs(run: Circuit, racks: ProofOnly<List<Rack>>) -> List<Plug> {
  spec cables = rules.cables_in(racks)
  proved require run.is_true_of(cables) and rules.has_confirmed_cables(racks, run.ports)
  claim every plug in result {
    plug_rules.is_real(racks, plug) and run.ports.has(plug.own) and run.ports.has(plug.other)
  }

  claim are_apart(result)
  claim every cable in run.cables {
    if cable.kind is :patch {
      any plug in result { plug_rules.is_plug_of(plug, cable) }
    }
  }

  :straight(ports) = run.shape else panic("any other shape is a problem")
  (first, last) = (ports[0], ports[ports.size - 1])

  // Patch cables and trunks take turns along a run, and either may come first.
  var is_patch =
    run.cables.any(cable => cable.kind is :patch and (cable.from == first or cable.to == first))
  var plugs = List<Plug>()
  proof first_step_is_the_only_cable(cables, ports)
  prove is_patch == rules.connects(cables, :patch, ports[0], ports[1])
  for i in 1..ports.size {
    invariant if i < ports.size {
      is_patch == rules.connects(cables, :patch, ports[i - 1], ports[i])
    }

    // The plugs are those of the patch cables so far. A trunk lies between them and the next.
    invariant every plug in plugs {
      any j in 1..(if is_patch { i - 1 } else { i }) { is_step(plug, ports, j) }
    }

    invariant every j in 1..i {
      if rules.connects(cables, :patch, ports[j - 1], ports[j]) {
        any plug in plugs { is_step(plug, ports, j) }
      }
    }

    proof if i < ports.size - 1 { kinds_take_turns(cables, ports, i) }
    if is_patch {
      plug = Plug { own: ports[i - 1], other: ports[i], end_beyond: last, end_behind: first }
      plugs.push(if plug.own < plug.other { plug } else { plug.opposite() })
      prove plug_rules.is_along(plugs[plugs.size - 1], ports)
    }

    is_patch = not is_patch
  }

  proof cables_are_steps(cables, ports)
  plugs
}

// The order goes by the site, so that picking a rack never changes it.
fn in_order(take plugs: List<Plug>, site: Str) -> List<Plug> {
  proved require are_apart(plugs)
  claim are_apart(result) and every plug: Plug { result.has(plug) == (old plugs).has(plug) }

  plugs.sort_with((a, b) => least_port_at(site, a) < least_port_at(site, b))
  plugs
}

fn least_port_at(site: Str, lesser: Plug) -> read Port {
  if lesser.own.site == site { lesser.own } else { lesser.other }
}

// Labels both plugs of a cable, or neither.
fn PlugPlan.add(
  edit self,
  lesser: Plug,
  stock: Stock,
  racks: ProofOnly<List<Rack>>,
  scope: ProofOnly<Scope>,
) {
  proved require @is_sound(racks, scope, stock) and is_wanted(lesser, racks, scope)
  proved require lesser.own != lesser.other and not @lists(lesser.own) and not @lists(lesser.other)
  claim @is_sound(racks, scope, stock)
  claim @deals_with(lesser.own, lesser.other)
  claim @extends(old self, lesser)

  greater = lesser.opposite()
  (first, last) = (lesser.parts(), greater.parts())
  if stock.holds(first) and stock.holds(last) {
    @pairs.push(PlugPair { first: PlugLabel(lesser, stock), last: PlugLabel(greater, stock) })
  } else {
    @problems.push(
      :stock_too_small(lesser.own, lesser.other, least_width(first, last, stock.lines))
    )
    @unlabeled.extend([lesser.own, lesser.other])
  }
}
