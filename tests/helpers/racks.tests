// Lets a test give a whole rack on one line, with semicolons between the lines of its file.

import /src/port { Name }
import /src/rack { Rack }

pub fn file_text(lines: Str) -> Text { lines.replace(";", "\n") }

pub fn rack_at(site: Name, name: Name, lines: Str) -> Rack {
  rack.parse(file_text(lines), site, name)
}
