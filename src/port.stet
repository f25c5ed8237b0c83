// The address of a port on the campus, which is also the identifier on its label.

import ./format
import ./rules

// The name of a site, a rack or a panel. It's ASCII, so that each byte takes one place on a label,
// and it has no dot, so that an identifier can only be read one way.
pub type Name = Text where is_name(it)

pub type PortNumber = Int where it >= 1

// One numbered port of a panel.
pub data Port { site: Name, rack: Name, panel: Name, number: PortNumber }

pub Port is Ordered

pub fn is_name(text: Str) -> Bool {
  not text.is_empty() and text.bytes.all(c => c is 'A'..='Z' | 'a'..='z' | '0'..='9' | '-' | '_')
}

// Returns the port's identifier, such as `HQ.R1.A.7`.
export fn Port.id(self) -> Text { "{@site}.{@rack}.{@panel}.{@number}" }

// Returns the port's address for a reader at `here`. It leaves out the site if that's the same, and
// then the rack too if that is.
pub fn Port.address_from(self, here: Port) -> Text {
  if @site != here.site { return @id() }
  if @rack != here.rack { "{@rack}.{@panel}.{@number}" } else { "{@panel}.{@number}" }
}

// Reads `PANEL.PORT`, `RACK.PANEL.PORT` or `SITE.RACK.PANEL.PORT`. The parts that are left out are
// `site` and `rack`.
pub fn parse(text: Str, site: Name, rack: Name) -> Port? {
  claim if result is some(port) { format.spells(text, port, site, rack) }

  match text.split('.').list() {
    [panel, number] => from_parts(site, rack, panel, number)
    [other_rack, panel, number] => from_parts(site, other_rack, panel, number)
    [other_site, other_rack, panel, number] => from_parts(other_site, other_rack, panel, number)
    else => none
  }
}

fn from_parts(site: Str, rack: Str, panel: Str, number: Str) -> Port? {
  Port {
    site: try Name.of(site),
    rack: try Name.of(rack),
    panel: try Name.of(panel),
    number: try parse_number(number),
  }
}

pub fn parse_number(text: Str) -> PortNumber? { PortNumber.of(try text.bytes.parse_digits(10)) }

// **Unique.** Different ports have different identifiers, whichever sites they're at. That holds of
// `Port.id`, and of the claims' own term for it.
pub proof fn ids_are_unique() {
  claim every a: Port {
    every b: Port { (a.id() == b.id()) == (a == b) }
  }

  claim every a: Port {
    every b: Port { (rules.address(a) == rules.address(b)) == (a == b) }
  }
}
