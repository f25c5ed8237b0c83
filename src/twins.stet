// Finds the ports that couldn't be told apart if they were printed in capitals.

part twins/proofs

import ./capital_rules { id_in_capitals, in_capitals }
import ./port { Name, Port, PortNumber }
import ./rack { Rack }
import ./rules

// Why a port can't be named in capitals.
pub type Clash =
  // Both ports are there, with a cable or without, and their addresses differ only in case.
  | ports(port: Port, twin: Port)
  // The name of the port's site differs only in case from that of a site which wasn't read, and so
  // may have a port that reads the same.
  | sites(site: Text, twin: Text)

pub Clash is Shown {
  fn text(self) -> Text {
    match self {
      :ports(port, twin) => "{port.id()} would read the same as {twin.id()}"
      :sites(site, twin) => "site {site} would read the same as site {twin}"
    }
  }
}

// The panels and the unread sites, by how they read in capitals.
pub type Twins {
  panels: PanelIndex,
  unread_sites: Map<Text, Text>,
  pub readonly racks: ProofOnly<List<Rack>>,
  pub readonly unread: ProofOnly<List<Text>>,
}
  claim @panels.are_in(@racks)
  claim every rack in @racks { @panels.has_panels_of(rack) }
  claim every site in @unread {
    any key, _ in @unread_sites { key == in_capitals(site) }
  }
  claim every key, site in @unread_sites { @unread.has(site) and key == in_capitals(site) }

// The panels, by their addresses in capitals, such as HQ.R1.A.
type PanelIndex { by_capitals: Map<Text, Lookalikes> = Map() }

// The two largest of the panels that read the same. They're enough to name a twin for every port
// that has one, however many panels and ports there are.
type Lookalikes { largest: Panel, next_largest: Panel? = none }

type Panel { site: Name, rack: Name, name: Name, size: PortNumber }

fn Panel.is_panel_of(self, port: Port) -> Bool {
  @site == port.site and @rack == port.rack and @name == port.panel
}

fn Panel.is_same_as(self, other: Panel) -> Bool {
  @site == other.site and @rack == other.rack and @name == other.name
}

pub fn Twins.new(racks: [Rack], unread: [Text]) -> Twins {
  claim identical(result.racks, racks) and result.unread == unread

  var panels = PanelIndex {}
  for done, rack in racks {
    invariant panels.are_in(racks)

    for name, size in rack.panels {
      invariant every i in 0..done { panels.has_panels_of(racks[i]) }
      invariant every each, ports in rack.panels {
        _rest.has(each)
          or panels.covers(Panel { site: rack.site, rack: rack.name, name: each, size: ports })
      }

      panels.add(Panel { site: rack.site, rack: rack.name, name, size }, proof_only(racks))
    }
  }

  Twins {
    panels,
    unread_sites: Map.of(unread, site => (capitalize(site), site)),
    racks: proof_only(racks),
    unread: proof_only(unread),
  }
}

pub fn capitalize(text: Str) -> Text {
  claim result == in_capitals(text)

  text.upper_ascii()
}

fn panel_in_capitals(site: Name, rack: Name, panel: Name) -> Text {
  claim result == key_of(site, rack, panel)

  capitalize("{site}.{rack}.{panel}")
}

fn PanelIndex.add(edit self, panel: Panel, racks: ProofOnly<List<Rack>>) {
  proved require @are_in(racks) and panel.is_in(racks)
  claim @are_in(racks) and @covers(panel)
  claim every other: Panel {
    if (old self).covers(other) { @covers(other) }
  }

  key = panel_in_capitals(panel.site, panel.rack, panel.name)
  if edit @by_capitals.get(key) is some(lookalikes) {
    lookalikes.add(panel)
  } else {
    @by_capitals[key] = Lookalikes { largest: panel }
  }
}

fn Lookalikes.add(edit self, panel: Panel) {
  smaller = if panel.size > @largest.size { replace(edit @largest, panel) } else { copy panel }

  // A panel that's given twice isn't its own twin.
  if smaller.is_same_as(@largest) { return }
  if @next_largest is some(next) and next.size > smaller.size { return }
  @next_largest = smaller
}

// Returns another port that reads the same, on the largest panel that has one.
fn PanelIndex.twin_of(self, port: Port) -> Port? {
  Lookalikes { largest, next_largest } =
    try @by_capitals.get(panel_in_capitals(port.site, port.rack, port.panel))
  other = if largest.is_panel_of(port) { try next_largest } else { largest }
  if port.number > other.size { return none }
  Port { site: other.site, rack: other.rack, panel: other.name, number: port.number }
}

// Returns why the ports on a label can't all be named in capitals, or none if they can.
pub fn Twins.first_clash(self, ports: [Port]) -> Clash? {
  claim match result {
    none => every port in ports { capital_rules.is_unmistakable(port, @racks, @unread) }
    some(clash) => any port in ports { capital_rules.is_clash_of(clash, port, @racks, @unread) }
  }

  for port in ports {
    if @clash(port) is some(clash) { return clash }
  }

  none
}

// The port itself needn't be in the racks.
fn Twins.clash(self, port: Port) -> Clash? {
  claim match result {
    none => capital_rules.is_unmistakable(port, @racks, @unread)
    some(clash) => capital_rules.is_clash_of(clash, port, @racks, @unread)
  }

  if @panels.twin_of(port) is some(twin) {
    proof ids_match_by_panel_and_number(twin, port)
    return :ports(port, twin)
  }

  proof has_no_twin(@panels, @racks, port)
  if @unread_sites.get(capitalize(port.site)) is some(twin) { return :sites(port.site, twin) }
  none
}
