// Follows cables outward from a site while more are being read, to learn which sites they lead to.
// No cable is followed twice, however many sites are read after it.

import ./port { Name, Port }
import ./rack { Cable, Rack }
import ./rules

pub type Reach {
  pub readonly site: Text,
  // The ports at other sites that the site's cables lead to.
  ports: Set<Port> = Set(),
  // The far ends of the cables that nothing led to when they were read. A later cable may.
  far_ends: Map<Port, List<Port>> = Map(),
}
  claim every a: Port {
    every b: Port {
      if @links(a, b) and @has(a) { @has(b) }
    }
  }

pub fn Reach.new(site: Str) -> Reach {
  claim result.site == site and every port: Port { result.has(port) == (port.site == site) }

  Reach { site }
}

pub fn Reach.has(self, port: Port) -> Bool { port.site == @site or @ports.has(port) }

// Takes in the cables of more racks, and returns the sites of the ports that are newly reached.
pub fn Reach.follow(edit self, racks: [Rack]) -> Set<Name> {
  claim @site == old @site
  claim every cable: Cable {
    if (old self).knows(cable) or rules.cables_in(racks).has(cable) { @knows(cable) }
  }

  claim every port: Port {
    if @has(port) { (old self).has(port) or result.has(port.site) }
  }

  var sites = Set<Name>()
  for rack in racks {
    for cable in rack.cables { @add(cable, edit sites) }
  }

  sites
}

fn Reach.add(edit self, cable: Cable, edit sites: Set<Name>) {
  claim @site == old @site and @knows(cable)
  claim every other: Cable {
    if (old self).knows(other) { @knows(other) }
  }

  claim every name in old sites { sites.has(name) }
  claim every port: Port {
    if @has(port) { (old self).has(port) or sites.has(port.site) }
  }

  if not @has(cable.from) and not @has(cable.to) {
    @far_ends.get_or_insert(cable.from, []).push(cable.to)
    @far_ends.get_or_insert(cable.to, []).push(cable.from)
    return
  }

  var waiting = [cable.from, cable.to].filter(end => not @has(end))
  while waiting.pop() is some(port) {
    invariant every a in [cable.from, cable.to] { @has(a) or waiting.has(a) }
    invariant every a: Port {
      every b: Port {
        if @links(a, b) and @has(a) { @has(b) or waiting.has(b) }
      }
    }

    if port.site == @site or not @ports.add(port) { continue }
    sites.add(port.site)
    if @far_ends.get(port) is some(far_ends) { waiting.extend(far_ends) }
  }
}

spec fn Reach.links(self, a: Port, b: Port) -> Bool {
  @far_ends.get(a) is some(far_ends) and far_ends.has(b)
}

// The cable has been followed, or will be as soon as either end is reached.
pub spec fn Reach.knows(self, cable: Cable) -> Bool {
  (@has(cable.from) and @has(cable.to))
    or (@links(cable.from, cable.to) and @links(cable.to, cable.from))
}

// Once it knows all the cables, it has every port that they lead to from the site.
pub proof fn is_complete(reach: Reach, cables: [Cable], port: Port) {
  require every cable in cables { reach.knows(cable) }
  require rules.has_cable(cables, port), rules.is_reached(cables, reach.site, port)
  claim reach.has(port)

  // No cable leads into or out of the ports that haven't been reached.
  spec outside = reach.far_ends.keys().filter(end => not reach.has(end))
  prove rules.is_closed(cables, outside)
}
