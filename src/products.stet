// Reads the file of products, which has the columns product, width and required.
import ./input { BadInput }
import ./shelf { Product, Width }

fn parse_width(cell: Str) -> Width? { Width.of(try cell.trim().to_int()) }

table parse_required(word: Str) -> Bool? {
  "yes"      => true
  "no" or "" => false
  else       => none
}

pub fn parse(text: Str) -> List<Product> {
  // A range has no position twice, so this is why it has no name twice.
  claim if succeeds {
    every i in 0..result.size {
      every j in 0..i { result[i].name != result[j].name }
    }
  }

  var rows = input.open(text)
  name_column = input.find_column(rows, "product")
  width_column = input.find_column(rows, "width")

  // This column can't be left out, or a misspelled header would make every product optional.
  required_column = input.find_column(rows, "required")

  var products = List<Product>(), names = Set<Text>()
  while input.next_row(edit rows) {
    invariant every product in products { names.has(product.name) }

    line = rows.line
    name = input.name_in(rows, name_column, "product")
    if not names.add(name) { fail BadInput { line, problem: :repeated_product(name) } }

    width = parse_width(rows.row[width_column])
      else fail BadInput { line, problem: :bad_width(rows.row[width_column]) }
    is_required = parse_required(rows.row[required_column].trim().lower_ascii())
      else fail BadInput { line, problem: :bad_required(rows.row[required_column]) }
    products.push(Product { name, width, is_required })
  }

  products
}
