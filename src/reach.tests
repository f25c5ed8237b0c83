import ./rack { Line }

// There are few enough ports that cables meet, and enough sites for a chain.
type Place = Int where 0 <= it < 12

fn port_at(place: Place) -> Port {
  Port { site: "S{place / 2}", rack: "R", panel: "A", number: 1 + place % 2 }
}

fn rack_with(ends: (Place, Place)) -> Rack {
  (from, to) = (port_at(ends.0), port_at(ends.1))
  cable = Cable { kind: :patch, from, to, line: Line { site: from.site, rack: "R", number: 1 } }
  Rack { site: from.site, name: "R", panels: Map(), cables: [cable] }
}

test "a reach has just the ports that cables lead to, whatever order they come in" (
  cables: List<(Place, Place)>,
) {
  var reach = Reach("S0"), expected = Set<Place>.of([0, 1])
  for i, ends in cables {
    before = copy expected
    for _ in 0..12 {
      for (a, b) in cables[..=i] {
        if expected.has(a) or expected.has(b) { expected.extend([a, b]) }
      }
    }

    sites = reach.follow([rack_with(ends)])
    expect sites == Set.of(expected.difference(before).map(place => port_at(place).site))
    for place in 0..12 { expect reach.has(port_at(place)) == expected.has(place) }
  }
}
