import random
import ./model { named_history, pick }

// The first version of a list, which sorts the names as text.
fn plain_lines(texts: [Text]) -> List<u8> {
  var lines = List<u8>()
  for name in texts.sorted() { lines.extend("  {replace_control_chars(name)}\n") }
  lines
}

fn expect_plain_lines(texts: [Text], section_size: Size) {
  history = named_history(texts, texts.map(_ => []), 0)
  picks = history.groups.map(group => List.filled_by(group.shoppers.keys.size, at => u16(at)))
  roster = Roster.of(history, picks, section_size)
  expect List.filled_by(roster.section_count, section => roster.lines(section)).flatten()
    == plain_lines(texts)
}

const stems: List<Text> = [
  "",
  "c",
  "\u{0}",
  "~\u{7f}",
  "客",
  "\u{202e}",
  "\u{10ffff}",
  "0123456789ab",
  "\t\t\t\t\t\t\t\t\t\t\t\t",
  "0123456789abcd",
]

test "names that are alike, odd or long are listed as a plain sort lists them" (seed: u64) {
  var rng = random.new(seed), texts = Set<Text>()
  chosen = stems.filter(_ => rng.below(3) == 0) + ["z"]
  for _ in 0..rng.below(150) {
    texts.add("{pick(edit rng, chosen)}{rng.below(400)}{"\u{0}".repeat(rng.below(9) / 8)}")
  }

  expect_plain_lines(texts.keys(), 1 + rng.below(200))
}

test "any names are listed as a plain sort lists them" (texts: List<Text>) {
  expect_plain_lines(Set.of(texts).keys(), 2)
}

test "each ASCII character is printed or replaced, at either end of a name" {
  expect_plain_lines(
    List.filled_by(256, at => "{Char(u8(at / 2))}".pad_start(1 + 15 * (at % 2), 'a')),
    99,
  )
}

test "a list may span several groups" {
  expect_plain_lines(
    List.filled_by(9000, at => "{at * 7919 % 9001}".pad_start(16, '0')),
    each(8, 4096),
  )
}
