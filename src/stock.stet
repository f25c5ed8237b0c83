// Lays a label's parts out on stock of several lines.

import ./label { Width }

// How many lines fit on a label.
pub type LineCount = Int where it >= 1

pub data Stock { width: Width, lines: LineCount }

// Returns the lines that the parts take. A part goes on the current line if it fits there, and
// otherwise starts the next. It's never split, so ask `holds` first.
pub fn Stock.lay_out(self, parts: [Text]) -> List<Text> {
  var lines = List<Text>()
  for part in parts {
    if edit lines.last() is some(line) and line.size + part.size <= @width {
      line.add(part)
    } else {
      lines.push(part)
    }
  }

  lines
}

// Says whether the parts fit once they're laid out. It builds no text, so that trying one width
// after another is cheap.
pub fn Stock.holds(self, parts: [Text]) -> Bool {
  var used = 0, room = 0
  for part in parts {
    if part.size > @width { return false }
    if used == 0 or part.size > room { (used, room) = (used + 1, @width) }
    room -= part.size
  }

  used <= @lines
}

// Returns the least width at which both labels' parts would fit this number of lines.
pub fn least_width(first: [Text], last: [Text], lines: LineCount) -> Width {
  var stock = Stock { width: 1, lines }
  while not (stock.holds(first) and stock.holds(last)) { stock.width += 1 }
  stock.width
}
