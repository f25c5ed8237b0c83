// What a rack's file means, in terms for the claims. None of them calls the parser.

import ./port { Port }
import ./rack { Cable, Kind, Line, Rack }

// The rack has each panel and cable that the text lists, and no others.
pub spec fn is_rack_in(rack: Rack, text: [u8]) -> Bool { is_rack_on(rack, lines_in(text)) }

pub spec fn lines_in(text: [u8]) -> List<List<u8>> {
  body = if text.starts_with("\u{feff}") { text[3..] } else { text }
  body.replace("\r\n", "\n").replace("\r", "\n").parts('\n')
}

pub spec fn is_rack_on(rack: Rack, lines: [List<u8>]) -> Bool {
  (every i, content in lines { takes_in(rack, words_in(content), i + 1) })
    and (every cable in rack.cables {
      cable.line.site == rack.site
        and cable.line.rack == rack.name
        and 1 <= cable.line.number <= lines.size
        and lists_cable(words_in(lines[cable.line.number - 1]), cable)
    })
    and every name, size in rack.panels {
      any content in lines { lists_panel(words_in(content), name, size) }
    }
}

// The line with this number is blank, or else the rack has what it lists.
pub spec fn takes_in(rack: Rack, words: [List<u8>], number: Int) -> Bool {
  words.size == 0
    or (any name, size in rack.panels { lists_panel(words, name, size) })
    or any cable in rack.cables { cable.line.number == number and lists_cable(words, cable) }
}

pub spec fn words_in(content: [u8]) -> List<List<u8>> { content.cut('#').0.word_list() }

pub spec fn lists_panel(words: [List<u8>], name: [u8], size: Int) -> Bool {
  words.size == 3 and words[0] == "panel" and words[1] == name and words[2].parse_digits(10) == size
}

pub spec fn lists_cable(words: [List<u8>], cable: Cable) -> Bool {
  words.size == 3
    and (if cable.kind is :patch { words[0] == "patch" } else { words[0] == "trunk" })
    and spells(words[1], cable.from, cable.line.site, cable.line.rack)
    and spells(words[2], cable.to, cable.line.site, cable.line.rack)
}

// The word is an address of the port, in the file of this site and rack.
pub spec fn spells(word: [u8], port: Port, site: [u8], rack: [u8]) -> Bool {
  parts = word.parts('.')
  count = parts.size
  2 <= count <= 4
    and port.site == (if count == 4 { parts[0] } else { site })
    and port.rack == (if count >= 3 { parts[count - 3] } else { rack })
    and port.panel == parts[count - 2]
    and parts[count - 1].parse_digits(10) == port.number
}
