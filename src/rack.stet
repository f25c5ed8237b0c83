// Reads the text of one rack's file.

import printf
import ./format
import ./port { Name, Port, PortNumber }

// A port has room for one cable of each kind, and a run passes through it from one to the other.
pub type Kind =
  // A patch cable, which plugs into the front of a port.
  | patch
  // Fixed cabling, which is wired to the back of a port.
  | trunk

// A line of a rack's file. The first is number 1.
pub data Line { site: Name, rack: Name, number: Int }

pub Line is Shown {
  fn text(self) -> Text { "{@site}/{@rack}{extension}:{@number}" }
}

// A cable, as one line lists it. The order of its ends means nothing.
pub data Cable { kind: Kind, from: Port, to: Port, line: Line }
  where from.site == line.site or to.site == line.site

// `panels` has the number of ports on each panel.
pub data Rack { site: Name, name: Name, panels: Map<Name, PortNumber>, cables: List<Cable> }

// What's wrong with a line of a rack's file.
pub type Mistake =
  | unknown_form
  | bad_panel_name
  | bad_port_count
  | repeated_panel
  | bad_address(Text)
  // Neither end of the cable is at the file's own site, so no plan would ever see it.
  | outside_site
  // A comment has `panel`, `patch` or `trunk` after a character that some editors show as a new
  // line.
  | break_in_comment

Mistake is Shown {
  fn text(self) -> Text {
    match self {
      :unknown_form => "expected `panel NAME PORTS`, `patch PORT PORT` or `trunk PORT PORT`"
      :bad_panel_name => "a panel's name can only have ASCII letters, digits, - and _"
      :bad_port_count => "a panel's number of ports has to be a whole number, from 1 up"
      :repeated_panel => "this rack already has a panel of that name"
      :bad_address(word) => "`{printf.replace_control_chars(word)}` isn't a port's address, such as A.7, R2.A.7 or HQ.R2.A.7"
      :outside_site => "neither end of this cable is at this site"
      :break_in_comment =>
        "this comment has an unusual line break, which could hide the next line: retype it"
    }
  }
}

// A line of a rack's file that can't be understood.
pub data BadLine { line: Line, mistake: Mistake }

pub BadLine is Shown {
  fn text(self) -> Text { "{@line}: {@mistake}" }
}

pub const extension = ".rack"

// A bad line isn't skipped, since the cable that it was meant to list could change where a run
// ends.
pub fn parse(text: Str, site: Name, name: Name) -> Rack {
  claim if succeeds {
    result.site == site and result.name == name and format.is_rack_in(result, text)
  }

  var rack = Rack { site, name, panels: Map(), cables: [] }
  for index, content in lines_of(text) {
    invariant rack.site == site and rack.name == name
    invariant format.is_rack_on(rack, format.lines_in(text)[..index])

    line = Line { site, rack: name, number: index + 1 }
    rack.add_line(content, line) catch mistake { fail BadLine { line, mistake } }
  }

  rack
}

// A CR by itself ends a line too. Otherwise a comment would hide every cable that came after it.
fn lines_of(text: Str) -> List<Text> {
  claim result == format.lines_in(text)

  body = text.trim_prefix("\u{feff}")
  body.replace("\r\n", "\n").replace("\r", "\n").split('\n').map(line => line)
}

fn Rack.add_line(edit self, content: Str, line: Line) fails Mistake {
  spec words = format.words_in(content)
  claim @site == old @site and @name == old @name
  claim if succeeds { format.takes_in(self, words, line.number) }
  claim every cable in old @cables { @cables.has(cable) }
  claim every cable in @cables {
    (old @cables).has(cable) or (cable.line == line and format.lists_cable(words, cable))
  }

  claim every name, size in old @panels { @panels.get(name) == size }
  claim every name, size in @panels {
    (old @panels).get(name) == size or format.lists_panel(words, name, size)
  }

  (code, comment) = content.cut('#')
  if comment is some(text) and may_hide_line(text) { fail :break_in_comment }
  match code.words().list() {
    [] => {}
    ["panel", name, count] => @add_panel(name, count)
    ["patch", from, to] => @cables.push(parse_cable(:patch, from, to, line))
    ["trunk", from, to] => @cables.push(parse_cable(:trunk, from, to, line))
    else => fail :unknown_form
  }
}

// Unicode's line breaks, other than CR and LF. Editors disagree on whether they end a line, so
// there's no telling whether what follows one in a comment was meant to count.
const unusual_breaks: List<Text> = ["\u{b}", "\u{c}", "\u{85}", "\u{2028}", "\u{2029}"]

const keywords: List<Text> = ["panel", "patch", "trunk"]

// A break by itself is no reason to refuse a comment, since ordinary words in another encoding can
// have the same bytes.
fn may_hide_line(comment: Str) -> Bool {
  unusual_breaks.any(mark => {
    rest = comment.cut_text(mark).1 else return false
    keywords.any(word => rest.lower_ascii().contains(word))
  })
}

fn Rack.add_panel(edit self, name: Str, count: Str) fails Mistake {
  if not port.is_name(name) { fail :bad_panel_name }
  if @panels.has(name) { fail :repeated_panel }
  @panels[name] = port.parse_number(count) else fail :bad_port_count
}

fn parse_cable(kind: Kind, first: Str, second: Str, line: Line) -> Cable fails Mistake {
  from = port.parse(first, line.site, line.rack) else fail :bad_address(first)
  to = port.parse(second, line.site, line.rack) else fail :bad_address(second)
  if from.site != line.site and to.site != line.site { fail :outside_site }
  Cable { kind, from, to, line }
}
