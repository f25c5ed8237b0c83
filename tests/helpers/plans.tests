// Asks for plans of the folder `campus`, and gives the answers as text.

import /patchlabels
import /src/plan { Plan }
import /src/plug_plan { PlugPlan }

// A plan as text, with ` / ` between the lines of a label.
pub data Printed {
  pairs: List<(Text, Text)> = [],
  problems: List<Text> = [],
  unlabeled: List<Text> = [],
}

pub fn runs(site: Str, width: Int) -> Printed {
  print_runs(patchlabels.plan_site("campus", site, width))
}

pub fn runs_in_capitals(site: Str, width: Int) -> Printed {
  print_runs(patchlabels.plan_site_in_capitals("campus", site, width))
}

pub fn plugs(site: Str, width: Int, lines: Int, rack: Str? = none) -> Printed {
  print_plugs(patchlabels.plan_plugs("campus", site, width, lines, rack))
}

pub fn plugs_in_capitals(site: Str, width: Int, lines: Int, rack: Str? = none) -> Printed {
  print_plugs(patchlabels.plan_plugs_in_capitals("campus", site, width, lines, rack))
}

fn print_runs(plan: Plan) -> Printed {
  Printed {
    pairs: plan.runs.map(run => (run.first.text, run.last.text)),
    problems: plan.problems.map(problem => "{problem}"),
    unlabeled: plan.unlabeled.map(port => port.id()),
  }
}

fn print_plugs(plan: PlugPlan) -> Printed {
  Printed {
    pairs: plan.pairs.map(pair => (pair.first.lines.join(" / "), pair.last.lines.join(" / "))),
    problems: plan.problems.map(problem => "{problem}"),
    unlabeled: plan.unlabeled.map(port => port.id()),
  }
}

// The last two are plug plans for the rack named R.
pub type PlanKind = runs | runs_in_capitals | plugs | plugs_in_capitals | rack | rack_in_capitals

// Returns why the site has no plan of this kind.
pub fn refusal(site: Str, kind: PlanKind = :runs) -> Text? {
  _ = plan_of_kind(site, kind) catch e { return "{e}" }
  none
}

fn plan_of_kind(site: Str, kind: PlanKind) -> Printed {
  match kind {
    :runs => runs(site, 40)
    :runs_in_capitals => runs_in_capitals(site, 40)
    :plugs => plugs(site, 24, 2)
    :plugs_in_capitals => plugs_in_capitals(site, 24, 2)
    :rack => plugs(site, 24, 2, rack: "R")
    :rack_in_capitals => plugs_in_capitals(site, 24, 2, rack: "R")
  }
}

pub fn misnamed_message(site: Str, file: Str) -> Text {
  "{site}/{file}: a rack's file has to be NAME.rack, with only ASCII letters, digits, - and _ in NAME"
}

pub fn stray_message(site: Str, path: Str, rack: Str) -> Text {
  "{site}/{path}: this isn't read, since rack {rack}'s file belongs at {site}/{rack}.rack"
}

pub fn empty_message(site: Str, file: Str) -> Text {
  "{site}/{file} is empty: restore it, or give it a comment if the rack has nothing in it yet"
}
