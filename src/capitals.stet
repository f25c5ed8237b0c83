// Puts the labels of a finished plan in capitals, so that all the rest of it goes by the names as
// they're written.

import ./label { Label }
import ./plan { Plan, Run }
import ./plug { PlugLabel }
import ./plug_plan { PlugPair, PlugPlan }
import ./twins { Twins }

// Withholds the labels of a run if either of its ends would read the same as another port.
pub fn of_runs(take ordinary: Plan, twins: Twins) -> Plan {
  Plan { runs, problems, unlabeled } = take ordinary
  var plan = Plan { problems, unlabeled }
  for run in take runs {
    if twins.first_clash([run.first.own, run.last.own]) is some(clash) {
      plan.problems.push(:same_in_capitals(run.first.own, run.last.own, clash))
      plan.unlabeled.extend(run.ports)
    } else {
      plan.runs.push(Run { ..run, first: of_label(run.first), last: of_label(run.last) })
    }
  }

  plan
}

fn of_label(label: Label) -> Label {
  Label { ..label, id: label.id.upper_ascii(), text: label.text.upper_ascii() }
}

// Withholds the labels of a cable if any port that they name would read the same as another.
pub fn of_plugs(take ordinary: PlugPlan, twins: Twins) -> PlugPlan {
  PlugPlan { pairs, problems, unlabeled } = take ordinary
  var plan = PlugPlan { problems, unlabeled }
  for pair in take pairs {
    plug = pair.first.plug
    if twins.first_clash([plug.own, plug.other, plug.end_beyond, plug.end_behind]) is some(clash) {
      plan.problems.push(:same_in_capitals(plug.own, plug.other, clash))
      plan.unlabeled.extend([plug.own, plug.other])
    } else {
      plan.pairs.push(PlugPair { first: of_plug_label(pair.first), last: of_plug_label(pair.last) })
    }
  }

  plan
}

fn of_plug_label(label: PlugLabel) -> PlugLabel {
  PlugLabel {
    ..label,
    id: label.id.upper_ascii(),
    lines: label.lines.map(line => line.upper_ascii()),
  }
}
