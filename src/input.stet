// The mistakes that any of the CSV files can have, and how they're worded.
import csv

pub type Problem =
  | not_csv(csv.ErrorKind)
  | missing_column(Text)
  | repeated_column(Text)
  | blank_cell(column: Text)
  | bad_width(Text)
  | bad_required(Text)
  | repeated_product(Text)
  | bad_size(column: Text, cell: Text)
  | repeated_store(Text)
  | moved_column(Text)
  | ditto_mark
  | zero_byte

pub data BadInput { line: Int, problem: Problem }
pub data NotUtf8 {}

pub const byte_order_mark = "\u{feff}"

pub fn Problem.message(self) -> Text {
  match self {
    :not_csv(kind) => "{kind.message()}"
    :missing_column(name) => "the header has no column named \"{name}\""
    :repeated_column(name) => "the header has more than one column named \"{name}\""
    :blank_cell(column) => "the {column} is blank"
    :bad_width(cell) => "the width \"{cell}\" isn't a whole number from 1 to {Int.max_value()}"
    :bad_required(cell) => "required is \"{cell}\", but has to be yes, no or empty"
    :repeated_product(name) => "the product \"{name}\" is listed twice"
    :bad_size(column, cell) =>
      "{column} is \"{cell}\", but has to be a whole number from 0 to {Size.largest()}"
    :repeated_store(name) => "the store \"{name}\" is listed twice"
    :moved_column(name) => "the header is repeated, but \"{name}\" isn't in the same column"
    :ditto_mark => "a quoted cell of several lines begins with a line break or a comma, as after a ditto mark (\")"
    :zero_byte => "the row has a zero byte, as a crash can leave in a file"
  }
}
