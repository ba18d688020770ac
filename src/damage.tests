import random
import ./model { pick }

// A wrong yes would only cost time, so no other test would notice it.
test "the vector code finds just the cells that it says, wherever they are" (seed: u64) {
  var rng = random.new(seed), text = "x".repeat(rng.below(64)), expected = false
  marks = ["a", "b".repeat(rng.below(150)), ",", "\"", "\n", "\r"]
  for _ in 0..rng.below(5) {
    cell = List.filled_by(rng.below(5), _ => pick(edit rng, marks)).join("")
    if cell.has('\n') and cell[0] is ',' | '\n' | '\r' { expected = true }
    text += "{pick(edit rng, [",", "\n"])}\"{cell.replace("\"", "\"\"")}\""
  }

  expect may_have_ditto(text) == expected
}

test "a cell may cross from one mask to the next at any of its bytes" {
  (cell, expected) = each(
    ("\",\"\"\n\"", true),
    ("\",{"x".repeat(130)}\n\"", true),
    ("\"a\"\",\n\"", false),
    ("\",\"\n\"a\n\"", false),
  )
  expect may_have_ditto("{"x".repeat(each(55..66))},{cell}\n") == expected
}
