// Returns the lines of a label whose parts are separated by spaces, if it fits.
fn laid_out(parts: Str, width: Width, lines: LineCount) -> Text? {
  stock = Stock { width, lines }
  list: List<Text> = parts.words().map(part => part)
  if stock.holds(list) { stock.lay_out(list).join(" / ") } else { none }
}

test "a part goes on the current line if it fits, even exactly" {
  expect laid_out("aaa bb c", 6, 3) == "aaabbc"
  expect laid_out("aaa bb c", 5, 3) == "aaabb / c"
  expect laid_out("aaa bb c", 4, 3) == "aaa / bbc"
  expect laid_out("aaa bb c", Int.max_value(), Int.max_value()) == "aaabbc"
}

test "a part never goes back to an earlier line that has room" {
  expect laid_out("a bbb c", 3, 3) == "a / bbb / c"
  expect laid_out("a bbb c", 3, 2) is none
}

test "a part isn't split, however many lines there are" {
  expect laid_out(each("aaaa b", "b aaaa"), 3, 9) is none
}

test "the least width is the one that both labels fit" {
  expect least_width(["aaa", "bb", "c"], ["a"], 1) == 6
  expect least_width(["aaa", "bb", "c"], ["a"], 2) == 3
  expect least_width(["aaa", "bb", "c"], ["a", "bbb", "c"], 2) == 4
  expect least_width(["a"], ["a", "bbb", "c"], Int.max_value()) == 3
}

type Small = Int where 1 <= it <= 6

test "parts fit from their least width up, and lose nothing" (sizes: List<Small>, lines: Small) {
  parts = sizes.first_items(4).map(size => "{size}".repeat(size))
  needed = least_width(parts, parts, lines)
  for width in 1..=25 {
    stock = Stock { width, lines }
    text = stock.lay_out(parts)
    expect text.join("") == parts.join("")
    expect stock.holds(parts) == (text.size <= lines and text.all(line => line.size <= width))
    expect stock.holds(parts) == (width >= needed)
  }
}
