// Reads the file of purchases, which has the columns shopper and product.
//
// Most of a run's time goes here, so it works on all cores, in two passes. The first parses each
// piece of the file, and deals its rows into shards by a hash of the shopper. The second numbers
// each shard's shoppers, in a table that's small enough to stay in the cache.
import csv
import parallel
import xxh
import csv/split
import ./bitmap { Bitmaps, Membership, capacity }
import ./history { Group, History }
import ./input { BadInput }
import ./shelf { Product }

// `unlisted` names what was bought but isn't among the products, in order of first appearance.
pub data Purchases { history: History, unlisted: List<Text> }

const shard_count = 256
const line_breaks = ascii_set("\r\n")

pub fn parse(text: Str, products: [Product], piece_bytes: Size = 4 << 20) -> Purchases {
  require piece_bytes > 0

  header = input.open(text)
  layout = Layout {
    column_count: header.names.size,
    shopper_column: input.find_column(header, "shopper"),
    product_column: input.find_column(header, "product"),
    product_names: Map.of(List.filled_by(products.size, at => at), at => (products[at].name, at)),
  }

  pieces = parallel.map(piece_bounds(text, piece_bytes), ((start, end)) => {
    parse_piece(text[start..end], start == 0, layout) catch e {
      fail BadInput { ..e, line: text[..start].count("\n") + e.line }
    }
  })

  var unlisted = Set<Text>()
  for piece in pieces { unlisted.add_all(piece.unlisted) }

  var groups = List<Group>()
  for shard in take parallel.filled_by(
    shard_count,
    shard => groups_of(pieces, shard, products.size),
  ) {
    groups.append(shard)
  }

  Purchases { history: History { product_count: products.size, groups }, unlisted: unlisted.keys() }
}

// Divides the text between rows, with the header in the first piece. Each later piece starts at the
// line break before its first row, or the CSV reader would drop a U+FEFF from that row's first
// cell.
fn piece_bounds(text: Str, piece_bytes: Size) -> List<(Int, Int)> {
  require piece_bytes > 0

  header_start = text.size - text.trim_prefix("\u{feff}").trim_start_chars(line_breaks).size
  var bounds = List<(Int, Int)>(), start = 0
  for end in split.split_offsets(text.bytes, piece_bytes) {
    if end <= header_start { continue }
    bounds.push((start, end))
    start = end - 1
  }

  bounds.push((start, text.size))
  bounds
}

type Layout {
  column_count: Int,
  shopper_column: Int,
  product_column: Int,
  product_names: Map<Text, Int>,
}

// A row's shopper is named by the bytes of its bucket's `names` that follow the previous row's.
// Every unlisted product has the number after the last listed one.
type Row { name_end: Size, product: Size }

// The rows of one piece that belong to one shard.
type Bucket { names: Text = "", rows: List<Row> = [] }

type Piece { buckets: List<Bucket>, unlisted: Set<Text> }

// A failure's line is counted from the start of the piece.
fn parse_piece(text: Str, has_header: Bool, layout: Layout) -> Piece {
  var piece = Piece { buckets: List.filled(shard_count, Bucket {}), unlisted: Set() }
  var rows = if has_header { input.open(text) } else { csv.reader(text, ',') }
  while input.next_row(edit rows) {
    if rows.row.size != layout.column_count {
      fail BadInput { line: rows.line, problem: :not_csv(:wrong_cell_count) }
    }

    shopper = input.name_in(rows, layout.shopper_column, "shopper")
    name = input.name_in(rows, layout.product_column, "product")
    product = layout.product_names.get(name) else layout.product_names.size
    if product == layout.product_names.size { piece.unlisted.add(name) }

    edit bucket = piece.buckets[Int(xxh.xxh64(shopper) % shard_count)]
    bucket.names.add(shopper)
    bucket.rows.push(Row { name_end: bucket.names.size, product })
  }

  piece
}

fn groups_of(pieces: [Piece], shard: Int, product_count: Size) -> List<Group> {
  var numbers = Map<Text, Size>(), by_group = List<List<Membership>>()
  for piece in pieces {
    bucket = piece.buckets[shard]
    var name_start = 0
    for row in bucket.rows {
      shopper = numbers.get_or_insert(bucket.names[name_start..row.name_end], numbers.size)
      by_group.grow_to(shopper / capacity + 1, [])
      by_group[shopper / capacity].push(Membership {
        bitmap: u32(row.product),
        member: u16(shopper % capacity),
      })

      name_start = row.name_end
    }
  }

  names = numbers.keys()
  List.filled_by(by_group.size, at => {
    by_group[at].sort_by_int(each => each.member)
    Group {
      shoppers: names.chunk_up_to(at, capacity),
      // The last is for the unlisted products.
      buyers: Bitmaps.of(product_count + 1, by_group[at]),
    }
  })
}
