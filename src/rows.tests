import random
import ./model { pick }

// Returns the header and the rows.
fn read_all(text: Str) -> List<List<Text>> {
  var rows = Rows.of(text), all: List<List<Text>> = [rows.headings]
  while rows.next() {
    all.push(List.filled_by(rows.headings.size, column => rows.cell(column)))
  }

  all
}

fn random_cell(edit rng: random.Rng) -> Text {
  marks = ["a", "a", "鮭".repeat(9), " ", ",", "\"", "\n", "\r\n", "\r"]
  List.filled_by(rng.below(4), _ => pick(edit rng, marks)).join("")
}

// The rule in README.md's words.
fn may_be_ditto(cell: Str) -> Bool {
  cell.contains("\n") and ["\n", "\r\n", ","].any(start => cell.starts_with(start))
}

test "any cells are read as they were written, up to the first that may be a ditto mark" (
  seed: u64,
) {
  var rng = random.new(seed), refused_at: Int? = none
  var text = "\u{feff}".repeat(rng.below(2))
  columns = 2 + rng.below(2)
  rows = List.filled_by(1 + rng.below(6), _ => List.filled_by(columns, _ => random_cell(edit rng)))
  for row in rows {
    text += "\n".repeat(rng.below(5) / 4)
    if refused_at is none and row.any(cell => may_be_ditto(cell)) {
      refused_at = text.count("\n") + 1
    }

    cells = row.map(cell => {
      needs_quotes = cell.find_in(ascii_set(",\"\r\n")) is not none
      if needs_quotes or rng.below(2) == 0 { "\"{cell.replace("\"", "\"\"")}\"" } else { cell }
    })

    text += cells.join(",") + pick(edit rng, ["\n", "\r\n"])
  }

  if refused_at is some(line) {
    expect read_all(text) fails BadInput { line: line, problem: :ditto_mark }
  } else {
    expect read_all(text) == rows
  }
}

test "a ditto mark is reported in its turn, at the line where its row begins" {
  (rows, line, problem) = each(
    ("\"x\ny\",\"\n1,\"\n", 2, Problem.ditto_mark),
    ("\",1\n2,\"\n", 2, Problem.ditto_mark),     // The row is also a cell short.
    ("1,\"\n2,\"3\"\n", 2, Problem.ditto_mark),  // The library would only object to line 3.
    ("1,\"\n2,\"", 2, Problem.ditto_mark),
    ("1,\"\n2,3\n", 2, Problem.not_csv(:unclosed_quote)),
    ("1\n2,\"\n3,\"\n", 2, Problem.not_csv(:wrong_cell_count)),
    ("1,2\n5\" roll,\"\n3,\"\n4,\"\n", 3, Problem.not_csv(:bare_quote)),
  )
  expect read_all("a,b\n{rows}") fails BadInput { line: line, problem: problem }
}

// The vector code takes 64 bytes at a time.
test "a ditto mark is found at any offset" {
  text = "a,b\n{"x".repeat(each(0..130))},\"\ny,\"\n{"z,z\n".repeat(each(0, 40))}"
  expect read_all(text) fails BadInput { line: 2, problem: :ditto_mark }
}

test "a zero byte is reported in its turn, at the line where its row begins" {
  (rows, line, problem) = each(
    ("1,2\n\n\u{0}", 4, Problem.zero_byte),
    ("1,\"x\ny\u{0}\"\n", 2, Problem.zero_byte),
    ("1,\"x\ny\"\u{0}\n", 2, Problem.zero_byte),
    ("\"x\ny\",\u{0},3\n", 2, Problem.zero_byte),
    ("1,2\u{0}\n3,\"\n4,\"\n", 2, Problem.zero_byte),
    ("3,\"\n4,\"\n1,2\u{0}\n", 2, Problem.ditto_mark),
    ("1\n\u{0}", 2, Problem.not_csv(:wrong_cell_count)),
    ("5\" roll,1\n\u{0}", 2, Problem.not_csv(:bare_quote)),
  )
  expect read_all("a,b\n{rows}") fails BadInput { line: line, problem: problem }
}
