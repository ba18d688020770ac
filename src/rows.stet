// Reads any of the CSV files a row at a time, under a header that names the columns.
import csv
import ./damage
import ./input { BadInput, Problem }

// The rows below a header. The CSV library's own reader of headers would refuse any name that's
// repeated, even that of a column which isn't used.
pub type Rows {
  pub readonly headings: List<Text>,
  reader: csv.Reader,
  cut_by: BadInput?,  // the damage that the reader's text stops at, if any
}

// Reading will end in a mistake.
pub spec fn Rows.is_damaged(self) -> Bool { @cut_by is not none }

// Reads the header.
pub fn Rows.of(text: Str) -> Rows {
  claim if succeeds and text.bytes.has(0) { result.is_damaged() }

  // Only the text before any damage is read, so that whichever mistake comes first is reported.
  found = damage.first_in(text)
  cut_by = found?.mistake
  var reader = csv.reader(found?.before else text, ',')
  headings: List<Text> = if read_row(edit reader, cut_by) { reader.row } else { [] }
  reader.max_cells = headings.size
  Rows { headings, reader, cut_by }
}

fn read_row(edit reader: csv.Reader, cut_by: BadInput?) -> Bool {
  has_row = reader.next() catch e {
    if e.kind is :unclosed_quote and cut_by is some(mistake) { fail mistake }
    kind = if e.kind is :too_many_cells { csv.ErrorKind.wrong_cell_count } else { e.kind }
    fail BadInput { line: e.line, problem: :not_csv(kind) }
  }

  if cut_by is some(mistake) and (not has_row or reader.line >= mistake.line) { fail mistake }
  has_row
}

// Moves on to the next row, or returns false if there's none.
pub fn Rows.next(edit self) -> Bool {
  claim @is_damaged() == (old self).is_damaged()
  claim if succeeds and @is_damaged() { result }

  if not read_row(edit @reader, @cut_by) { return false }
  if @reader.row.size != @headings.size { fail @mistake(:not_csv(:wrong_cell_count)) }
  true
}

// Returns the line where the current row begins. At first, that's the header.
pub fn Rows.line(self) -> Int { @reader.line }

// Returns the failure for a problem in the current row.
pub fn Rows.mistake(self, take problem: Problem) -> BadInput { BadInput { line: @line(), problem } }

pub fn Rows.find_column(self, name: Str) -> Int {
  if @headings.count(heading => heading == name) > 1 { fail @mistake(:repeated_column(name)) }
  @headings.find_where(heading => heading == name) else fail @mistake(:missing_column(name))
}

pub fn Rows.cell(self, column: Int) -> Str { @reader.row[column] }

// Returns a cell of the current row that names a shopper, a product or a store.
pub fn Rows.name_in(self, column: Int) -> Str {
  if @cell(column).is_blank() { fail @mistake(:blank_cell(@headings[column])) }
  @cell(column)
}
