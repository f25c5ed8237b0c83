// The claims would let every call fail, and the model's campuses have just a few short names. So
// this draws valid files with any names and numbers that README.md allows, and expects their plan.

import random
import system { FakeDisk }
import ../patchlabels
import ./helpers/choices { pick }
import ./helpers/files { write_file }

with Fs, Disk, FileInfo, FileControl = FakeDisk.new()

const alphabet = "ABCDEFGHIJKLMNOPQRSTUVWXYZabcdefghijklmnopqrstuvwxyz0123456789-_"
const odd_names: List<Text> = ["panel", "patch", "trunk", "rack", "0", "007", "-", "_"]

fn random_name(edit rng: random.Rng) -> Text {
  if rng.below(8) == 0 { return pick(edit rng, odd_names) }
  var name = ""
  for _ in 0..=rng.below(if rng.below(8) == 0 { 200 } else { 4 }) {
    name.push(alphabet[rng.below(alphabet.size)])
  }

  name
}

fn random_size(edit rng: random.Rng) -> Int {
  [2, 48, 2 + rng.below(100_000), Int.max_value()][rng.below(4)]
}

test "valid files get their labels, whatever their names and numbers" (seed: Int) {
  var rng = random.new(seed), expected = List<Text>()
  site = random_name(edit rng)
  for rack in Set.of(List.filled_by(1 + rng.below(4), _ => random_name(edit rng))) {
    var lines = List<Text>()
    for panel in Set.of(List.filled_by(rng.below(60), _ => random_name(edit rng))) {
      size = random_size(edit rng)
      at = "{site}.{rack}.{panel}"
      lines.extend(["panel {panel} {size}", "patch {panel}.1 {at}.{size}"])
      expected.push("{at}.1>{at}.{size}")
    }

    if lines.is_empty() { lines.push("# nothing here yet") }
    rng.shuffle(edit lines)
    write_file("{site}/{rack}.rack", lines.join("\n"))
  }

  plan = patchlabels.plan_site("campus", site, Int.max_value())
  expect plan.runs.map(run => run.first.text).sorted() == expected.sorted()
  expect plan.problems.is_empty()

  plugs = patchlabels.plan_plugs("campus", site, Int.max_value(), Int.max_value(), none)
  expect plugs.pairs.map(pair => "{pair.first.id}>{pair.last.id}").sorted() == expected.sorted()
  expect plugs.problems.is_empty()
}
