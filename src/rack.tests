import random
import unicode
import /tests/helpers/choices { pick }

fn listed(rack: Rack) -> List<Text> {
  rack.cables.map(cable => "{cable.line} {cable.kind} {cable.from.id()} {cable.to.id()}")
}

test "a rack's panels and cables are read, with the line of each cable" {
  text = """
    # Comms room
    panel SW 48
    patch SW.1 A.01  # A panel can be listed after its cables.

    trunk A.1 R2.B.1
    trunk LAB.R1.A.2 A.2
    panel A 24
    """

  rack = parse(text, "HQ", "R1")
  expect rack.panels.keys() == ["SW", "A"] and rack.panels.values() == [48, 24]
  expect listed(rack) == [
    "HQ/R1.rack:3 patch HQ.R1.SW.1 HQ.R1.A.1",
    "HQ/R1.rack:5 trunk HQ.R1.A.1 HQ.R2.B.1",
    "HQ/R1.rack:6 trunk LAB.R1.A.2 HQ.R1.A.2",
  ]
}

test "a file from a Windows editor is read" {
  rack = parse("\u{feff}panel\tA 2\r\n  patch A.1\tA.2\r\n", "HQ", "R1")
  expect listed(rack) == ["HQ/R1.rack:2 patch HQ.R1.A.1 HQ.R1.A.2"]
}

test "a comment ends with its line, however the line ends" {
  end = each("\n", "\r\n", "\r")
  rack = parse("# Comms room{end}{end}patch A.1 A.2{end}", "HQ", "R1")
  expect listed(rack) == ["HQ/R1.rack:3 patch HQ.R1.A.1 HQ.R1.A.2"]
}

test "a cable after a line separator isn't lost in a comment" {
  expect mistake_in("# Comms room\u{2028}patch A.1 A.2") == :break_in_comment
  expect mistake_in("# Nothing follows this one.\u{2028} ") is none
}

// Goes by Unicode's tables, and not by the parser's list: white space that isn't a gap in a line.
fn starts_new_line(c: Char) -> Bool {
  c.is_space() and c != '\t' and unicode.category(c) is not :space_separator
}

test "a comment may have any character, but never hides what looks like another line" {
  comment = each("#", "# riser")
  for code in 0..=0xffff {
    c = Char.of(u32(code)) else continue
    rack = parse("patch A.1 A.2 {comment}{c}patch A.3 A.4", "HQ", "R1") catch _ {
      expect starts_new_line(c)
      continue
    }

    expect (code, rack.cables.size) == (code, if starts_new_line(c) { 2 } else { 1 })
  }
}

const breaks: List<Text> = ["\u{b}", "\u{c}", "\u{85}", "\u{2028}", "\u{2029}"]
const lines: List<Text> = ["panel B 2", "patch A.3 A.4", "trunk A.3 A.4"]
const scraps: List<Text> = [" ", "#", "see", "pan", "el", "pat ch", "TRUN", "dis", "\u{43a}"]

// These could make a line break by chance, or swallow a part of one.
const loose_bytes: List<u8> = [0x80, 0x85, 0xa8, 0xc2, 0xe2, 0xf0]

// Makes a comment of line breaks, lines in any case of letters, scraps and any other bytes.
fn random_comment(edit rng: random.Rng) -> List<u8> {
  var comment = copy "#".bytes
  for _ in 0..rng.below(8) {
    match rng.below(8) {
      0 | 1 => comment.extend(pick(edit rng, breaks))
      2 => {
        for c in pick(edit rng, lines).bytes {
          comment.push(if rng.below(8) == 0 { c.upper_ascii() } else { c })
        }
      }
      3 | 4 => comment.extend(pick(edit rng, scraps))
      5 => comment.push(loose_bytes[rng.below(loose_bytes.size)])
      else => comment.push(u8(rng.below(256)))
    }
  }

  comment.filter(c => c is not '\n' | '\r')
}

// Goes by the file's bytes, whatever their encoding.
fn has_keyword_after_break(comment: [u8]) -> Bool {
  var is_past_break = false
  for at in 0..comment.size {
    if breaks.any(mark => comment[..at].ends_with(mark)) { is_past_break = true }
    word = comment[at..].first_items(5)
    if is_past_break and lines.any(line => word.equals_no_case_ascii(line[..5])) { return true }
  }

  false
}

test "a comment is refused exactly if a keyword comes after a line break in it" (seed: Int) {
  var rng = random.new(seed)
  for _ in 0..20 {
    comment = random_comment(edit rng)
    expected: Mistake? = if has_keyword_after_break(comment) { :break_in_comment } else { none }
    expect (comment, mistake_in("patch A.1 A.2 {comment.utf8_lossy()}")) == (comment, expected)
  }
}

test "an editor that shows unusual breaks shows no panel or cable that's passed over" (seed: Int) {
  var rng = random.new(seed)
  for _ in 0..20 {
    comment = random_comment(edit rng).utf8_lossy()
    if mistake_in(comment) is not none { continue }

    var shown = ""
    for c in comment.chars {
      shown.push_char(if starts_new_line(c) { '\n' } else { c })
    }

    for line in shown.lines() {
      rack = parse(line.cut('#').0, "HQ", "R1") catch _ { continue }
      expect rack.panels.is_empty() and rack.cables.is_empty()
    }
  }
}

expect parse("", "HQ", "R1").cables.is_empty()

fn mistake_in(content: Str) -> Mistake? {
  _ = parse("panel A 24\n{content}\n", "HQ", "R1") catch e { return e.mistake }
  none
}

test mistake_in {
  "panel B 1"                 => none
  "patch R2.A.1 R3.A.1"       => none
  "pach A.1 A.2"              => some(:unknown_form)
  "patch A.1"                 => some(:unknown_form)
  "patch A.1 A.2 A.3"         => some(:unknown_form)
  "panel B.C 24"              => some(:bad_panel_name)
  "panel B 0"                 => some(:bad_port_count)
  "panel B many"              => some(:bad_port_count)
  "panel A 24"                => some(:repeated_panel)
  "patch A.0 A.2"             => some(:bad_address("A.0"))
  "trunk A.1 R2/A/2"          => some(:bad_address("R2/A/2"))
  "trunk LAB.R1.A.1 X.R1.A.1" => some(:outside_site)
}

test "a bad line is named by its file and number" {
  _ = parse("panel A 24\n\npanel A 12", "HQ", "R1") catch e {
    expect "{e}" == "HQ/R1.rack:3: this rack already has a panel of that name"
    return
  }

  panic("the file was accepted")
}
