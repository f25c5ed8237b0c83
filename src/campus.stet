// Loads rack files from a campus's folder, where each is at SITE/RACK.rack.

part campus/reads

import ./disk { list_files, list_folders, read_file }
import ./file_role
import ./file_rules
import ./format
import ./load_error { LoadError }
import ./plug_plan { Scope }
import ./port { Name, Port }
import ./rack { Rack }
import ./reach { Reach }
import ./rules

// The racks that a plan is made from, and the campus's other sites.
pub data Loaded { racks: List<Rack>, unread: List<Name> }

pub fn sites(campus: Path) -> List<Name> fails LoadError {
  claim if succeeds {
    any list_folders(from) returned folders {
      from == campus and every name: Name { folders.has(name) == result.has(name) }
    }
  }

  list_folders(campus).filter_map(name => Name.of(name))
}

// Reads the racks for the scope's site. If a rack was picked, it has to be among them.
pub fn load_scope(campus: Path, scope: Scope) -> Loaded fails LoadError {
  loaded = load_racks(campus, scope.site)
  if scope.rack is some(name)
      and not loaded.racks.any(rack => rack.site == scope.site and rack.name == name) {
    fail :unknown_rack(scope.site, name)
  }

  loaded
}

// Reads the site's racks, and then those of each other site that its runs lead to.
pub fn load_racks(campus: Path, site: Str) -> Loaded fails LoadError {
  claim if succeeds { are_racks_for(campus, result.racks, site) }
  claim if succeeds { are_unread(campus, result.unread, result.racks) }

  // The name is looked for in the listing, since a disk that ignores case would open the folder
  // under any spelling, and each spelling would give its ports other identifiers.
  all = sites(campus)
  var wanted = all.filter(name => name == site)
  if wanted.is_empty() { fail :unknown_site(site) }

  var racks = List<Rack>(), unread = Set.of(all), reached = Reach(site)
  while not wanted.is_empty() {
    invariant every rack in racks {
      was_read(campus, rack) and has_whole_site(campus, racks, rack.site)
    }

    invariant has_whole_site(campus, racks, site) or any name in wanted { name == site }
    invariant every name in unread {
      all.has(name) and every rack in racks { rack.site != name }
    }

    invariant every name in all { unread.has(name) or has_whole_site(campus, racks, name) }
    invariant reached.site == site
      and every cable in rules.cables_in(racks) { reached.knows(cable) }
    invariant every port: Port {
      if reached.has(port) and unread.has(port.site) { wanted.has(port.site) }
    }

    loaded = load_sites(campus, wanted)
    unread.remove_all(Set.of(wanted))
    next = reached.follow(loaded)

    spec before = racks
    racks.append(loaded)
    prove every name: Text {
      if has_whole_site(campus, before, name) { has_whole_site(campus, racks, name) }
    }

    prove every name in wanted { has_whole_site(campus, racks, name) }
    wanted = next.keys().filter(name => unread.has(name)).sorted()

    // Stating this makes the proof of the last invariant much quicker.
    prove every name in next {
      if unread.has(name) { wanted.has(name) }
    }
  }

  spec cables = rules.cables_in(racks)
  prove every port: Port {
    if rules.has_cable(cables, port) and rules.is_reached(cables, site, port) { reached.has(port) }
  } by {
    reach.is_complete(reached, cables, port)
  }

  others = unread.keys()
  prove every name in others {
    all.has(name) and every rack in racks { rack.site != name }
  }

  prove every name: Name {
    if all.has(name) { others.has(name) or has_whole_site(campus, racks, name) }
  }

  prove every rack in racks { not others.has(rack.site) }
  Loaded { racks, unread: others }
}

fn load_sites(campus: Path, names: [Name]) -> List<Rack> fails LoadError {
  claim if succeeds {
    (every name in names { has_whole_site(campus, result, name) })
      and every rack in result { was_read(campus, rack) and names.has(rack.site) }
  }

  var racks = List<Rack>()
  for name in names { racks.append(load_site(campus, name)) }

  racks
}

fn load_site(campus: Path, site: Name) -> List<Rack> fails LoadError {
  claim if succeeds {
    has_whole_site(campus, result, site)
      and every rack in result { was_read(campus, rack) and rack.site == site }
  }

  paths = list_files(campus, site)
  listed = Set.of(paths)
  var racks = List<Rack>(), first_stray: LoadError? = none
  for done, path in paths {
    invariant has_each_file(racks, site, paths[..done])
    invariant first_stray is not none or has_each_rack_named(paths[..done], paths)

    match file_role.of(path, listed) {
      :rack(name) => racks.push(load_rack(campus, site, name, path))
      :misnamed => fail :bad_file_name(site, path)
      :stray(name) => if first_stray is none { first_stray = :stray_file(site, path, name) }
      :backup | :other => {}
    }
  }

  // A stray is named only if nothing is wrong with the rack files themselves.
  if first_stray is some(error) { fail error }
  racks
}

fn load_rack(campus: Path, site: Name, name: Name, file: Str) -> Rack fails LoadError {
  proved require file_rules.is_own_file(file, name)
  claim if succeeds { is_file_of(result, site, file) and was_read(campus, result) }

  // Only a comment can hold anything but ASCII, so its encoding doesn't matter.
  text = read_file(campus, site, file).utf8_lossy()
  if text.is_blank() { fail :empty_file(site, file) }
  rack.parse(text, site, name) catch e { fail :bad_line(e) }
}
