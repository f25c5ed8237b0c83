// Puts the labels of a finished plan in capitals, so that all the rest of it goes by the names as
// they're written.

import ./capital_rules
import ./label { Label }
import ./plan { Plan, Run }
import ./plug { PlugLabel }
import ./plug_plan { PlugPair, PlugPlan }
import ./plug_rules
import ./port { Port }
import ./rules
import ./twins { Twins, capitalize }

// Withholds the labels of a run if either of its ends would read the same as another port.
pub fn of_runs(take ordinary: Plan, twins: Twins) -> Plan {
  proved require rules.has_unique_ids(ordinary.runs)
  proved require every run in ordinary.runs {
    rules.ends_agree(run)
      and rules.has_port(twins.racks, run.first.own)
      and rules.has_port(twins.racks, run.last.own)
  }

  claim capital_rules.is_plan_in_capitals(result, old ordinary, twins.racks, twins.unread)
  claim rules.has_unique_ids(result.runs)

  spec source = ordinary
  Plan { runs, problems, unlabeled } = take ordinary
  var plan = Plan { problems, unlabeled }
  for done, run in take runs {
    invariant capital_rules.is_plan_in_capitals(
      plan,
      Plan { ..source, runs: source.runs[..done] },
      twins.racks,
      twins.unread,
    )
    invariant rules.has_unique_ids(plan.runs)
    invariant every each in plan.runs {
      may_be_named(each.first.own, twins) and may_be_named(each.last.own, twins)
    }

    if twins.first_clash([run.first.own, run.last.own]) is some(clash) {
      plan.problems.push(:same_in_capitals(run.first.own, run.last.own, clash))
      plan.unlabeled.extend(run.ports)
    } else {
      plan.runs.push(Run { ..run, first: of_label(run.first), last: of_label(run.last) })
    }
  }

  plan
}

fn of_label(label: Label) -> Label {
  Label { ..label, id: capitalize(label.id), text: capitalize(label.text) }
}

// Withholds the labels of a cable if any port that they name would read the same as another.
pub fn of_plugs(take ordinary: PlugPlan, twins: Twins) -> PlugPlan {
  proved require plug_rules.has_unique_ids(ordinary.pairs)
  proved require every pair in ordinary.pairs {
    pair.first.id == rules.address(pair.first.plug.own)
      and pair.last.id == rules.address(pair.first.plug.other)
      and rules.has_port(twins.racks, pair.first.plug.own)
      and rules.has_port(twins.racks, pair.first.plug.other)
  }

  claim capital_rules.is_plug_plan_in_capitals(result, old ordinary, twins.racks, twins.unread)
  claim plug_rules.has_unique_ids(result.pairs)

  spec source = ordinary
  PlugPlan { pairs, problems, unlabeled } = take ordinary
  var plan = PlugPlan { problems, unlabeled }
  for done, pair in take pairs {
    invariant capital_rules.is_plug_plan_in_capitals(
      plan,
      PlugPlan { ..source, pairs: source.pairs[..done] },
      twins.racks,
      twins.unread,
    )
    invariant plug_rules.has_unique_ids(plan.pairs)
    invariant every each in plan.pairs {
      may_be_named(each.first.plug.own, twins) and may_be_named(each.first.plug.other, twins)
    }

    plug = pair.first.plug
    if twins.first_clash([plug.own, plug.other, plug.end_beyond, plug.end_behind]) is some(clash) {
      plan.problems.push(:same_in_capitals(plug.own, plug.other, clash))
      plan.unlabeled.extend([plug.own, plug.other])
    } else {
      plan.pairs.push(PlugPair { first: of_plug_label(pair.first), last: of_plug_label(pair.last) })
    }
  }

  plan
}

fn of_plug_label(label: PlugLabel) -> PlugLabel {
  PlugLabel { ..label, id: capitalize(label.id), lines: label.lines.map(line => capitalize(line)) }
}

// Of the ports that read the same, at most one may be named, which keeps the identifiers unique.
spec fn may_be_named(port: Port, twins: Twins) -> Bool {
  rules.has_port(twins.racks, port)
    and capital_rules.is_unmistakable(port, twins.racks, twins.unread)
}
