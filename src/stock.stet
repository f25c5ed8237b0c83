// Lays a label's parts out on stock of several lines.

import ./label { Width }
import ./plug_rules

// How many lines fit on a label.
pub type LineCount = Int where it >= 1

pub data Stock { width: Width, lines: LineCount }

// Returns the lines that the parts take. A part goes on the current line if it fits there, and
// otherwise starts the next. It's never split, so ask `holds` first.
pub fn Stock.lay_out(self, parts: [Text]) -> List<Text> {
  claim result == plug_rules.laid_out(parts, @width)

  // **Nothing is cut or dropped.**
  claim result.flat_map(line => line.bytes) == parts.flat_map(part => part.bytes)

  var lines = List<Text>()
  for done, part in parts {
    invariant lines == plug_rules.laid_out(parts[..done], @width)
    invariant lines.flat_map(line => line.bytes) == parts[..done].flat_map(each => each.bytes)

    if edit lines.last() is some(line) and line.size + part.size <= @width {
      line.add(part)
    } else {
      lines.push(part)
    }
  }

  lines
}

// Says whether the parts fit once they're laid out. It builds no text, so that trying one width
// after another is cheap.
pub fn Stock.holds(self, parts: [Text]) -> Bool {
  claim result == plug_rules.parts_fit(parts, @width, @lines)

  var used = 0, room = 0
  for done, part in parts {
    invariant used == plug_rules.laid_out(parts[..done], @width).size
    invariant if used > 0 {
      room == @width - plug_rules.laid_out(parts[..done], @width)[used - 1].size
    }

    if part.size > @width { return false }
    if used == 0 or part.size > room { (used, room) = (used + 1, @width) }
    room -= part.size
  }

  used <= @lines
}

// Returns the least width at which both labels' parts would fit this number of lines. A label has
// at most four parts, so that width can't overflow.
pub fn least_width(first: [Text], last: [Text], lines: LineCount) -> Width {
  proved require first.size <= 4 and last.size <= 4
  claim plug_rules.is_least_width(result, first, last, lines)

  // Each label fits on one line of this width.
  spec enough = 1 + first.sum(part => part.size) + last.sum(part => part.size)
  proof all_parts_fit_one_line(first, enough)
  proof all_parts_fit_one_line(last, enough)

  var stock = Stock { width: 1, lines }
  while not (stock.holds(first) and stock.holds(last)) {
    decreases enough - stock.width
    invariant stock.lines == lines and stock.width <= enough

    // Every narrower width has been tried.
    invariant every width in 1..stock.width {
      not (plug_rules.parts_fit(first, width, lines) and plug_rules.parts_fit(last, width, lines))
    }

    stock.width += 1
  }

  stock.width
}

proof fn all_parts_fit_one_line(parts: [List<u8>], width: Int) {
  require parts.sum(part => part.size) <= width
  claim plug_rules.parts_fit(parts, width, 1)
  claim every line in plug_rules.laid_out(parts, width) {
    line.size == parts.sum(part => part.size)
  }

  if parts.size > 0 { all_parts_fit_one_line(parts[..parts.size - 1], width) }
}
