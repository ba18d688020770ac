// Words the results for a merchandiser. Names come from the files, so control characters in them
// are replaced.
import parallel
import printf { replace_control_chars }
import unicode
import ./coverage { Coverage }
import ./history { History }
import ./roster { Roster, usual_section_size }
import ./shelf { Conflict, Product, Range }

// A product of the range. Its dependents are the shoppers who have no other choice in it.
type Entry { member: Size, product: Product, buyers: Int, dependents: Int }

spec fn Entry.is_of(self, history: History, range: Range) -> Bool {
  range.members.count_of(@member) == 1
    and range.products.get(@member) == @product
    and @buyers == history.plain_count((group, shopper) => group.buyers.has(@member, shopper))
    and @dependents == history.plain_dependents(@member, range.members)
}

// There's an entry for each member, and no other.
spec fn are_entries_of(entries: [Entry], history: History, range: Range) -> Bool {
  entries.size == range.members.size
    and (every member in range.members {
      any entry in entries { entry.member == member }
    })
    and every entry in entries { entry.is_of(history, range) }
}

// Prints a range. If `lists_shoppers` is true, it also names the shoppers who depend on each
// product. Tests use smaller sections, so that a short list takes several stretches.
pub fn print_range(
  history: History,
  range: Range,
  lists_shoppers: Bool,
  print: nonblocking fn([u8]),
  section_size: Size = usual_section_size,
) {
  proved require range.products.size == history.product_count

  // The numbers that get worded are the plain counts.
  claim summary called
  claim before summary(reach, shoppers, shown) {
    reach == history.plain_reach(range.members)
      and shoppers == history.plain_shopper_count()
      and shown == range
  }

  claim before product_table(entries) { are_entries_of(entries, history, range) }
  claim before list_heading(entry) { entry.is_of(history, range) }

  coverage = Coverage.of(history, range.members)
  entries = ranked_entries(coverage, range)
  print(summary(coverage.reach(), history.shopper_count(), range))
  if not entries.is_empty() { print("\n{product_table(entries)}") }
  if not lists_shoppers { return }

  // The lists are long, so each stretch is printed while the next is prepared.
  var ready = List<List<u8>>()
  for entry in entries {
    (_, roster) = parallel.both_complete(
      () => print_all(ready.take(), print),
      () => roster_of(coverage, entry.member, section_size),
    )

    ready.push("\n{list_heading(entry)}".bytes)
    for first in 0..roster.section_count by sections_per_stretch {
      count = min(roster.section_count - first, sections_per_stretch)
      (_, next) = parallel.both_complete(
        () => print_all(ready.take(), print),
        () => parallel.filled_by(count, offset => roster.lines(first + offset)),
      )

      ready = next
    }
  }

  print_all(ready, print)
}

fn roster_of(coverage: Coverage, member: Size, section_size: Size) -> Roster {
  proved require coverage.members.count_of(member) == 1

  // The shoppers who get sorted for a product's list are those who depend on it.
  claim before Roster.of(history, picks, _) {
    identical(history, coverage.history) and history.are_dependents(picks, member, coverage.members)
  }

  Roster.of(coverage.history, coverage.dependents(member), section_size)
}

const sections_per_stretch = 64

fn print_all(texts: [List<u8>], print: nonblocking fn([u8])) {
  for text in texts { print(text) }
}

// The product that would be missed most comes first, and ties are in the order of the file.
fn ranked_entries(coverage: Coverage, range: Range) -> List<Entry> {
  proved require coverage.members == range.members
  claim are_entries_of(result, coverage.history, range)

  var entries = parallel.map(range.members.sorted(), member => entry_for(coverage, range, member))
  entries.sort_by_int(entry => -entry.dependents)
  entries
}

fn entry_for(coverage: Coverage, range: Range, member: Size) -> Entry {
  proved require coverage.members == range.members and range.members.has(member)
  claim result.member == member and result.is_of(coverage.history, range)

  Entry {
    member,
    product: range.products[member],
    buyers: coverage.history.buyer_count(member),
    dependents: coverage.count_dependents(member),
  }
}

fn summary(reach: Int, shoppers: Int, range: Range) -> Text {
  limit = if range.shelf.max_kinds is some(kinds) { " of {kinds}" } else { "" }
  """
    Reach: {describe_reach(reach, shoppers)}
    Width: {range.shelf.width - range.spare_width} of {range.shelf.width}
    Kinds: {range.members.size}{limit}

    """
}

pub fn describe_reach(reach: Int, shoppers: Int) -> Text {
  share = if shoppers > 0 { " ({percentage(reach, shoppers)})" } else { "" }
  "{reach} of {shoppers} shoppers{share}"
}

// Rounds down, so that 100.0% means everyone.
fn percentage(part: Int, whole: Int) -> Text {
  tenths = 1000 * part / whole
  "{tenths / 10}.{tenths % 10}%"
}

fn product_table(entries: [Entry]) -> Text {
  var rows: List<List<Text>> = [["Product", "Width", "Buyers", "Only choice of", "Required"]]
  for entry in entries {
    product = entry.product
    var row: List<Text> = [product.name, "{product.width}", "{entry.buyers}", "{entry.dependents}"]
    if product.is_required { row.push("yes") }
    rows.push(row)
  }

  unicode.format_table(rows, [:left, :right, :right, :right])
}

fn list_heading(entry: Entry) -> Text {
  product = replace_control_chars(entry.product.name)
  match entry.dependents {
    0 => "Without {product}, nobody would lose their only choice.\n"
    1 => "Without {product}, 1 shopper would lose their only choice:\n"
    else => "Without {product}, {entry.dependents} shoppers would lose their only choice:\n"
  }
}

// Says which of the shelf's limits the required products break, and lists them.
pub fn describe_conflict(conflict: Conflict) -> Text {
  shelf = conflict.shelf
  var width = i128(0)
  for product in conflict.required { width += product.width }

  var text = "the required products don't fit the shelf"
  if width > shelf.width {
    text.add("\nThey need a width of {width}, and it has {shelf.width}.")
  }

  if shelf.max_kinds is some(limit) and conflict.required.size > limit {
    text.add("\nThey number {conflict.required.size}, and the limit on kinds is {limit}.")
  }

  for product in conflict.required {
    text.add("\n  {replace_control_chars(product.name)} (width {product.width})")
  }

  text
}
