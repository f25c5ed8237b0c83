// The terms and lemmas that only the proofs of finding twins use.

part of twins

spec fn key_of(site: Name, rack: Name, panel: Name) -> List<u8> {
  in_capitals(site.bytes + "." + rack + "." + panel)
}

spec fn Panel.key(self) -> List<u8> { key_of(@site, @rack, @name) }

spec fn Panel.is_in(self, racks: [Rack]) -> Bool {
  any rack in racks {
    rack.site == @site and rack.name == @rack and rack.panels.get(@name) == @size
  }
}

// Each panel in the index is one of the racks', and is in its right place.
spec fn PanelIndex.are_in(self, racks: [Rack]) -> Bool {
  every key, each in @by_capitals {
    key == each.largest.key()
      and each.largest.is_in(racks)
      and if each.next_largest is some(next) {
        key == next.key()
          and next.is_in(racks)
          and not next.is_same_as(each.largest)
          and next.size <= each.largest.size
      }
  }
}

// The panel is the largest of those that read the same, or the next largest is at least its size.
spec fn PanelIndex.covers(self, panel: Panel) -> Bool {
  any key, each in @by_capitals {
    key == panel.key()
      and ((panel.is_same_as(each.largest) and panel.size <= each.largest.size)
        or (each.next_largest is some(next) and panel.size <= next.size))
  }
}

spec fn PanelIndex.has_panels_of(self, rack: Rack) -> Bool {
  every name, size in rack.panels {
    @covers(Panel { site: rack.site, rack: rack.name, name, size })
  }
}

proof fn ids_match_by_panel_and_number(a: Port, b: Port) {
  claim (id_in_capitals(a) == id_in_capitals(b))
    == (key_of(a.site, a.rack, a.panel) == key_of(b.site, b.rack, b.panel) and a.number == b.number)
}

// If the two largest panels have no twin for a port, then no panel has.
proof fn has_no_twin(panels: PanelIndex, racks: [Rack], port: Port) {
  require panels.are_in(racks), every rack in racks { panels.has_panels_of(rack) }
  require panels.twin_of(port) is none
  claim every twin: Port {
    if rules.has_port(racks, twin) and twin != port { id_in_capitals(twin) != id_in_capitals(port) }
  } by {
    ids_match_by_panel_and_number(twin, port)
  }
}
