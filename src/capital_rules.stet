// The terms that the claims about capitals are written in. None of them calls the code that it
// judges.

import ./port { Port }
import ./rack { Rack }
import ./rules
import ./twins { Clash }

spec fn capital(c: u8) -> u8 {
  if 'a' <= c <= 'z' { c - 32 } else { c }
}

pub spec fn in_capitals(text: [u8]) -> List<u8> { text.map(c => capital(c)) }

pub spec fn id_in_capitals(port: Port) -> List<u8> { in_capitals(rules.address(port)) }

// The port is there, and has a cable.
pub spec fn is_in_use(racks: [Rack], port: Port) -> Bool {
  rules.has_cable(rules.cables_in(racks), port) and rules.has_port(racks, port)
}

// No other port that's in use reads the same in capitals, and nor could one at an unread site. A
// port that's there can only be lacking too if two racks have one name, which no folder allows.
pub spec fn is_unmistakable(port: Port, racks: [Rack], unread: [Text]) -> Bool {
  opaque
  (every site in unread { in_capitals(site) != in_capitals(port.site) }) and every twin: Port {
    if is_in_use(racks, twin) and not rules.lacks_port(racks, twin) and twin != port {
      id_in_capitals(twin) != id_in_capitals(port)
    }
  }
}

// The clash is about this port, and what it says is so.
pub spec fn is_clash_of(clash: Clash, port: Port, racks: [Rack], unread: [Text]) -> Bool {
  opaque
  match clash {
    :ports(named, twin) => named == port
      and twin != port
      and is_in_use(racks, twin)
      and id_in_capitals(twin) == id_in_capitals(port)
    :sites(site, twin) =>
      site == port.site and unread.has(twin) and in_capitals(twin) == in_capitals(site)
  }
}
