// Plans the labels for a site's cable runs, from the rack files of a campus.

// A release proves that every id finds its port, and that every index and sum is in range.
must only panic explicitly

import system
import ./src/campus
import ./src/capital_rules
import ./src/capitals
import ./src/disk { OnDisk, RackFiles }
import ./src/label { Width }
import ./src/load_error { LoadError }
import ./src/plan { Plan }
import ./src/plug_plan { PlugPlan, Scope }
import ./src/plug_rules
import ./src/rack { Rack }
import ./src/rules
import ./src/stock { LineCount, Stock }
import ./src/twins { Twins }

// Lists the sites in a campus's folder, in order.
export fn sites(folder: Str) waits -> List<Text> fails LoadError {
  with RackFiles = OnDisk {} { campus.sites(system.any_path(folder)).map(name => name) }
}

// Reads a site's rack files from a campus's folder, and returns a pair of labels for each of its
// runs, along with the problems that it found. `width` is how many characters fit on a label.
// Another site's files are read only if a run leads there.
export fn plan_site(folder: Str, site: Str, width: Width) waits -> Plan fails LoadError {
  // **Unique.**
  claim if succeeds { rules.has_unique_ids(result.runs) }

  // **Both ends agree.**
  claim if succeeds {
    every run in result.runs { rules.ends_agree(run) }
  }

  // **Every label fits.**
  claim if succeeds {
    every run in result.runs { rules.fits(run, width) }
  }

  // **True of the files.** Every good run has labels for its real ends, and any other patched port
  // is reported, going by the rack files of each site that the picked one's cables lead to.
  claim if succeeds {
    any racks: List<Rack> {
      campus.are_racks_for(system.any_path(folder), racks, site)
        and rules.is_plan_for(result, racks, site, width)
    }
  }

  loaded = with RackFiles = OnDisk {} { campus.load_racks(system.any_path(folder), site) }
  Plan(loaded.racks, site, width)
}

// Does what `plan_site` does, but with each label's text and identifier in capitals. A run is
// reported and gets no labels if one of its ends could then be taken for another port.
export fn plan_site_in_capitals(folder: Str, site: Str, width: Width) waits -> Plan
    fails LoadError {
  // **No lowercase.**
  claim if succeeds {
    every run in result.runs { capital_rules.run_has_no_lowercase(run) }
  }

  // **Unique,** even where names differ only in case.
  claim if succeeds { rules.has_unique_ids(result.runs) }

  // **Every label fits.**
  claim if succeeds {
    every run in result.runs { rules.fits(run, width) }
  }

  // **Only the case differs** from a plan that keeps all of `plan_site`'s rules, apart from the
  // runs whose ends clash.
  claim if succeeds {
    is_site_in_capitals(system.any_path(folder), result, site, width)
  }

  loaded = with RackFiles = OnDisk {} { campus.load_racks(system.any_path(folder), site) }
  capitals.of_runs(Plan(loaded.racks, site, width), Twins(loaded.racks, loaded.unread))
}

// Reads the same files as `plan_site`, and returns a pair of labels for each patch cable that has a
// plug at the site, or in `rack` if that's given, along with the problems that it found. A label
// has room for `lines` lines of `width` characters.
export fn plan_plugs(
  folder: Str,
  site: Str,
  width: Width,
  lines: LineCount,
  rack: Str?,
) waits -> PlugPlan fails LoadError {
  // **Unique.**
  claim if succeeds { plug_rules.has_unique_ids(result.pairs) }

  // **Both plugs agree.**
  claim if succeeds {
    every pair in result.pairs { plug_rules.plugs_agree(pair, width) }
  }

  // **Every label fits.**
  claim if succeeds {
    every pair in result.pairs { plug_rules.both_fit(pair, Stock { width, lines }) }
  }

  // **True of the files.** Each patch cable that's asked for has labels that name its run's real
  // ends, or is reported, going by the same rack files as the site's run plan.
  claim if succeeds {
    any racks: List<Rack> {
      campus.are_racks_for(system.any_path(folder), racks, site)
        and plug_rules.is_plan_for(result, racks, Scope { site, rack }, Stock { width, lines })
    }
  }

  scope = Scope { site, rack }
  loaded = with RackFiles = OnDisk {} { campus.load_scope(system.any_path(folder), scope) }
  PlugPlan(loaded.racks, scope, Stock { width, lines })
}

// Does what `plan_plugs` does, but with each label's lines and identifier in capitals. A cable is
// reported and gets no labels if a port that they name could then be taken for another.
export fn plan_plugs_in_capitals(
  folder: Str,
  site: Str,
  width: Width,
  lines: LineCount,
  rack: Str?,
) waits -> PlugPlan fails LoadError {
  // **No lowercase.**
  claim if succeeds {
    every pair in result.pairs { capital_rules.pair_has_no_lowercase(pair) }
  }

  // **Unique,** even where names differ only in case.
  claim if succeeds { plug_rules.has_unique_ids(result.pairs) }

  // **Every label fits.**
  claim if succeeds {
    every pair in result.pairs { plug_rules.both_fit(pair, Stock { width, lines }) }
  }

  // **Only the case differs** from a plan that keeps all of `plan_plugs`'s rules, apart from the
  // cables whose labels name a port that clashes.
  claim if succeeds {
    is_scope_in_capitals(
      system.any_path(folder),
      result,
      Scope { site, rack },
      Stock { width, lines },
    )
  }

  scope = Scope { site, rack }
  loaded = with RackFiles = OnDisk {} { campus.load_scope(system.any_path(folder), scope) }
  ordinary = PlugPlan(loaded.racks, scope, Stock { width, lines })
  capitals.of_plugs(ordinary, Twins(loaded.racks, loaded.unread))
}

// The plan is an ordinary one for the site's files, put in capitals.
spec fn is_site_in_capitals(folder: Path, plan: Plan, site: Str, width: Int) -> Bool {
  any racks: List<Rack> {
    any unread: List<Text> {
      any ordinary: Plan {
        campus.are_racks_for(folder, racks, site)
          and campus.are_unread(folder, unread, racks)
          and rules.is_plan_for(ordinary, racks, site, width)
          and (every run in ordinary.runs { rules.ends_agree(run) and rules.fits(run, width) })
          and capital_rules.is_plan_in_capitals(plan, ordinary, racks, unread)
      }
    }
  }
}

// The plug plan is an ordinary one for the site's files, put in capitals.
spec fn is_scope_in_capitals(folder: Path, plan: PlugPlan, scope: Scope, stock: Stock) -> Bool {
  any racks: List<Rack> {
    any unread: List<Text> {
      any ordinary: PlugPlan {
        campus.are_racks_for(folder, racks, scope.site)
          and campus.are_unread(folder, unread, racks)
          and plug_rules.is_plan_for(ordinary, racks, scope, stock)
          and plug_rules.are_printable(ordinary.pairs, stock)
          and capital_rules.is_plug_plan_in_capitals(plan, ordinary, racks, unread)
      }
    }
  }
}
