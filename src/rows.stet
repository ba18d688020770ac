// Reads any of the CSV files a row at a time, under a header that names the columns.
import csv
import ./damage
import ./input { BadInput, Problem, byte_order_mark }

// The rows below a header. The CSV library's own reader of headers would refuse any name that's
// repeated, even that of a column which isn't used.
pub type Rows {
  pub readonly headings: List<Text>,
  reader: csv.Reader,
  cut_by: BadInput?,  // the damage that the reader's text stops at, if any
  written: Lines,
}

// Reading will end in a mistake.
pub spec fn Rows.is_damaged(self) -> Bool { @cut_by is not none }

// A text from the start of one of its lines.
type Lines { rest: [u8], line: Int = 1 }

fn Lines.skip_to(edit self, line: Int) {
  while @line < line {
    @rest = @rest.cut('\n').1 else panic("a row starts on that line")
    @line += 1
  }
}

// Reads the header.
pub fn Rows.of(text: Str) -> Rows {
  claim if succeeds and text.bytes.has(0) { result.is_damaged() }

  // Only the text before any damage is read, so that whichever mistake comes first is reported.
  found = damage.first_in(text)
  cut_by = found?.mistake
  var reader = csv.reader(found?.before else text, ',')
  headings: List<Text> = if read_row(edit reader, cut_by) { reader.row } else { [] }
  reader.max_cells = headings.size
  Rows { headings, reader, cut_by, written: Lines { rest: text } }
}

fn read_row(edit reader: csv.Reader, cut_by: BadInput?) -> Bool {
  has_row = reader.next() catch e {
    if e.kind is :unclosed_quote and cut_by is some(mistake) { fail mistake }
    kind = if e.kind is :too_many_cells { csv.ErrorKind.wrong_cell_count } else { e.kind }
    fail BadInput { line: e.line, problem: :not_csv(kind) }
  }

  if cut_by is some(mistake) and (not has_row or reader.line >= mistake.line) { fail mistake }
  has_row
}

// Moves on to the next row, or returns false if there's none.
pub fn Rows.next(edit self) -> Bool {
  claim @is_damaged() == (old self).is_damaged()
  claim if succeeds and @is_damaged() { result }

  if not read_row(edit @reader, @cut_by) { return false }
  if @reader.row.size != @headings.size { fail @mistake(:not_csv(:wrong_cell_count)) }
  true
}

// Returns the failure for a problem in the current row, or at first in the header.
pub fn Rows.mistake(self, take problem: Problem) -> BadInput {
  BadInput { line: @reader.line, problem }
}

pub fn Rows.find_column(self, name: Str) -> Int {
  if @headings.count(heading => heading == name) > 1 { fail @mistake(:repeated_column(name)) }
  @headings.find_where(heading => heading == name) else fail @mistake(:missing_column(name))
}

pub fn Rows.cell(self, column: Int) -> Str { @reader.row[column] }

// Says whether the current row has a byte-order mark before it, and not just inside its quotes.
pub fn Rows.starts_with_mark(edit self) -> Bool {
  if not @cell(0).starts_with(byte_order_mark) { return false }
  @written.skip_to(@reader.line)
  @written.rest.starts_with(byte_order_mark)
}

// Returns a cell of the current row that names a shopper, a product or a store.
pub fn Rows.name_in(self, column: Int) -> Str {
  if @cell(column).is_blank() { fail @mistake(:blank_cell(@headings[column])) }
  @cell(column)
}
