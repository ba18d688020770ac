// Reads the file of products, which has the columns product, width and required.
import ./rows { Rows }
import ./shelf { Product, Width }

fn parse_width(cell: Str) -> Width? { Width.of(try cell.trim().to_int()) }

table parse_required(word: Str) -> Bool? {
  "yes"      => true
  "no" or "" => false
  else       => none
}

pub fn parse(text: Str) -> List<Product> {
  claim if succeeds { not text.bytes.has(0) }

  // A range has no position twice, so this is why it has no name twice.
  claim if succeeds {
    every i in 0..result.size {
      every j in 0..i { result[i].name != result[j].name }
    }
  }

  var rows = Rows.of(text)
  name_column = rows.find_column("product")
  width_column = rows.find_column("width")

  // This column can't be left out, or a misspelled header would make every product optional.
  required_column = rows.find_column("required")

  var products = List<Product>(), names = Set<Text>()
  while rows.next() {
    invariant every product in products { names.has(product.name) }

    name = rows.name_in(name_column)
    if not names.add(name) { fail rows.mistake(:repeated_product(name)) }

    width = parse_width(rows.cell(width_column))
      else fail rows.mistake(:bad_width(rows.cell(width_column)))
    is_required = parse_required(rows.cell(required_column).trim().lower_ascii())
      else fail rows.mistake(:bad_required(rows.cell(required_column)))
    products.push(Product { name, width, is_required })
  }

  products
}

// Why a name can't be ruled out.
pub type Refusal = not_listed(Text) | required(Text)

pub fn Refusal.message(self) -> Text {
  match self {
    :not_listed(name) => "\"{name}\" isn't a listed product"
    :required(name) => "\"{name}\" is required, so it can't be ruled out"
  }
}

// Returns the products that a file without the named ones' rows would give. A required product is
// refused, since no range may lack one.
pub fn without(listed: [Product], names: [Text]) -> List<Product> {
  claim fails
    == (names.any(name => listed.all(product => product.name != name))
      or listed.any(product => product.is_required and names.has(product.name)))
  claim if succeeds {
    result == listed.filter(product => not names.has(product.name))
  }

  // Nothing that's ruled out is left, and nothing that's required is lost.
  claim if succeeds {
    (every product in result { not names.has(product.name) }) and every product in listed {
      if product.is_required { result.has(product) }
    }
  }

  known = Set.of(listed.map(product => product.name))
  if names.first_where(name => not known.has(name)) is some(name) { fail Refusal.not_listed(name) }

  ruled_out = Set.of(names)
  if listed.first_where(product => product.is_required and ruled_out.has(product.name))
      is some(product) {
    fail Refusal.required(product.name)
  }

  listed.filter(product => not ruled_out.has(product.name))
}
