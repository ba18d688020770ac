// Reads any of the CSV files a row at a time, under a header that names the columns.
//
// The CSV library doesn't notice damage, so it's only given the text before the first. Any mistake
// that it finds there comes sooner, and is reported instead. Reading on would let it blame a later
// row for the quotes that a ditto mark has put out of step.
import csv
import ./damage { first_in }
import ./input { BadInput, Problem }

// The rows below a header. The CSV library's own reader of headers would refuse any name that's
// repeated, even that of a column which isn't used.
pub type Rows {
  pub readonly headings: List<Text>,
  reader: csv.Reader,
  damage: BadInput?,  // what to report where the reader's text stops, if that isn't the end
}

// Reading will end in a mistake.
pub spec fn Rows.is_damaged(self) -> Bool { @damage is not none }

// Reads the header.
pub fn Rows.of(text: Str) -> Rows {
  claim if succeeds and text.bytes.has(0) { result.is_damaged() }

  found = first_in(text)
  damage = found?.mistake
  var reader = csv.reader(found?.before else text, ',')
  headings: List<Text> = if read_row(edit reader, damage) { reader.row } else { [] }
  reader.max_cells = headings.size
  Rows { headings, reader, damage }
}

// Returns false at the end of a text that has no damage. A text that has some stops there, and the
// library takes that for the end of the file, in one of three ways. Each is reported as the damage.
fn read_row(edit reader: csv.Reader, damage: BadInput?) -> Bool {
  has_row = reader.next() catch e {
    // It stops inside quotes, so they seem never to be closed.
    if e.kind is :unclosed_quote and damage is some(mistake) { fail mistake }
    fail not_csv(e)
  }

  mistake = damage else return has_row

  // It stops between rows, so there seem to be no more.
  if not has_row { fail mistake }

  // It stops elsewhere in a row, so the start of that row seems to be all of it.
  if reader.line >= mistake.line { fail mistake }
  true
}

fn not_csv(error: csv.ParseError) -> BadInput {
  kind = if error.kind is :too_many_cells { csv.ErrorKind.wrong_cell_count } else { error.kind }
  BadInput { line: error.line, problem: :not_csv(kind) }
}

// Moves on to the next row, or returns false if there's none.
pub fn Rows.next(edit self) -> Bool {
  claim @is_damaged() == (old self).is_damaged()
  claim if succeeds and @is_damaged() { result }

  if not read_row(edit @reader, @damage) { return false }
  if @reader.row.size != @headings.size { fail @mistake(:not_csv(:wrong_cell_count)) }
  true
}

// Returns the line where the current row begins. At first, that's the header.
pub fn Rows.line(self) -> Int { @reader.line }

// Returns the failure for a problem in the current row.
pub fn Rows.mistake(self, take problem: Problem) -> BadInput { BadInput { line: @line(), problem } }

pub fn Rows.find_column(self, name: Str) -> Int {
  if @headings.count(heading => heading == name) > 1 { fail @mistake(:repeated_column(name)) }
  @headings.find_where(heading => heading == name) else fail @mistake(:missing_column(name))
}

pub fn Rows.cell(self, column: Int) -> Str { @reader.row[column] }

// Returns a cell of the current row that names a shopper, a product or a store.
pub fn Rows.name_in(self, column: Int) -> Str {
  if @cell(column).is_blank() { fail @mistake(:blank_cell(@headings[column])) }
  @cell(column)
}
