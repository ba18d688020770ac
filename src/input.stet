// What the two CSV files have in common: a header that names the columns, and errors with a line.
import csv

pub type Problem =
  | not_csv(csv.ErrorKind)
  | missing_column(Text)
  | blank_cell(column: Text)
  | bad_width(Text)
  | bad_required(Text)
  | repeated_product(Text)

pub data BadInput { line: Int, problem: Problem }
pub data NotUtf8 {}

pub fn Problem.message(self) -> Text {
  match self {
    :not_csv(kind) => "{kind.message()}"
    :missing_column(name) => "the header has no column named \"{name}\""
    :blank_cell(column) => "the {column} is blank"
    :bad_width(cell) => "the width \"{cell}\" isn't a whole number from 1 to {Int.max_value()}"
    :bad_required(cell) => "required is \"{cell}\", but has to be yes, no or empty"
    :repeated_product(name) => "the product \"{name}\" is listed twice"
  }
}

// Reads the header, and returns a reader of the rows below it.
pub fn open(text: Str) -> csv.Reader {
  csv.named_reader(text, ',') catch e { fail BadInput { line: e.line, problem: :not_csv(e.kind) } }
}

// Moves on to the next row, or returns false if there's none.
pub fn next_row(edit rows: csv.Reader) -> Bool {
  rows.next() catch e { fail BadInput { line: e.line, problem: :not_csv(e.kind) } }
}

pub fn find_column(rows: csv.Reader, name: Str) -> Int {
  rows.names.find_where(each => each == name)
    else fail BadInput { line: rows.line, problem: :missing_column(name) }
}

// Returns a cell of the current row that names a shopper or a product.
pub fn name_in(rows: csv.Reader, column: Int, heading: Str) -> Str {
  if rows.row[column].is_blank() {
    fail BadInput { line: rows.line, problem: :blank_cell(heading) }
  }

  rows.row[column]
}
