// Reads the file of stores, which has the columns store, width and kinds.
import ./rows { Rows }
import ./shelf { Shelf }

pub data Store { name: Text, shelf: Shelf }

fn parse_size(cell: Str) -> Size? { Size.of(try cell.trim().to_int()) }

fn size_in(rows: Rows, column: Int) -> Size {
  cell = rows.cell(column)
  parse_size(cell) else fail rows.mistake(:bad_size(rows.headings[column], cell))
}

pub fn parse(text: Str) -> List<Store> {
  claim if succeeds { not text.bytes.has(0) }

  // So a row of purchases belongs to one store at most.
  claim if succeeds {
    every i in 0..result.size {
      every j in 0..i { result[i].name != result[j].name }
    }
  }

  var rows = Rows.of(text)
  name_column = rows.find_column("store")
  width_column = rows.find_column("width")

  // This column can't be left out, or a misspelled header would lift every store's limit.
  kinds_column = rows.find_column("kinds")

  var stores = List<Store>(), names = Set<Text>()
  while rows.next() {
    invariant every store in stores { names.has(store.name) }

    name = rows.name_in(name_column)
    if not names.add(name) { fail rows.mistake(:repeated_store(name)) }

    width = size_in(rows, width_column)
    max_kinds: Size? = if rows.cell(kinds_column).trim().is_empty() {
      none
    } else {
      size_in(rows, kinds_column)
    }

    stores.push(Store { name, shelf: Shelf { width, max_kinds } })
  }

  stores
}
