// The cables as a graph, whose ports are linked by ids.

part of circuit

// Each cable is a link in both directions, which holds the lines that list it.
type Links = ManyToMany<Port, Port, List<Line>>

// Only ports that have a cable are kept, so a panel's size costs nothing.
type Wiring {
  ports: NamedIdMap<Port, Port>,
  patches: Links,
  trunks: Links,
  cables: ProofOnly<List<Cable>> = proof_only([]),
}
  claim @mirrors(@cables)
  claim @patches.joins(@ports.by_id, @ports.by_id) and @trunks.joins(@ports.by_id, @ports.by_id)
  claim is_mutual(@patches) and is_mutual(@trunks)
  claim is_named_by_value(@ports)

fn Wiring.of(cables: [Cable]) -> Wiring {
  claim result.cables == cables

  var wiring = Wiring { ports: NamedIdMap.new(), patches: Links.new(), trunks: Links.new() }
  for cable in cables { wiring.add(cable) }
  wiring
}

fn Wiring.add(edit self, cable: Cable) {
  claim @cables == old @cables + [cable]

  @cables = proof_only(@cables + [cable])
  from = @ports.find_or_add_by(cable.from, _ => cable.from)
  to = @ports.find_or_add_by(cable.to, _ => cable.to)
  match cable.kind {
    :patch => link(edit @patches, from, to, cable.line)
    :trunk => link(edit @trunks, from, to, cable.line)
  }
}

fn link(edit links: Links, from: Id<Port>, to: Id<Port>, line: Line) {
  claim every a: Id<Port> {
    every b: Id<Port> {
      links.has(a, b)
        == ((old links).has(a, b) or (a == from and b == to) or (a == to and b == from))
    }
  }

  _ = links.add(from, to, [])
  _ = links.add(to, from, [])
  links.at(from, to).push(line)
  if to != from { links.at(to, from).push(line) }
}

fn Wiring.links(self, kind: Kind) -> read Links {
  match kind {
    :patch => @patches
    :trunk => @trunks
  }
}

fn Wiring.far_ends(self, id: Id<Port>, kind: Kind) -> List<Id<Port>> {
  claim every far in result { @has_link(kind, id, far) }
  claim every far: Id<Port> {
    if @has_link(kind, id, far) { result.has(far) }
  }

  claim if result.size > 1 { result[0] != result[1] }

  @links(kind).rights_of(id)
}

fn Wiring.id_of(self, port: Port) -> Id<Port> {
  @ports.find(port) else panic("each end of a cable is in the wiring")
}

fn Wiring.ports_at(self, site: Str) -> List<Id<Port>> {
  claim every id in result { @ports.has(id) }
  claim every id: Id<Port> {
    if @ports.has(id) and @ports.at(id).site == site { result.has(id) }
  }

  var ids = @ports.by_id.ids().filter(id => @ports.at(id).site == site)
  ids.sort_with((a, b) => @ports.at(a) < @ports.at(b))
  ids
}
