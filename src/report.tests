import random
import ./model { Basket, history_of, named_history, plain_losers, plain_reach, random_baskets }
import ./shelf { Shelf }

fn required(name: Str, width: Int) -> Product { Product { name, width, is_required: true } }

fn describe_range(
  history: History,
  range: Range,
  lists_shoppers: Bool,
  section_size: Size = usual_section_size,
) -> Text {
  var printed = List<u8>()
  print_range(history, range, lists_shoppers, bytes => printed.extend(bytes), section_size)
  printed.into_text() else panic("the report isn't UTF-8")
}

test "a range is shown with the shoppers who depend on each product" {
  products = [
    required("plum", 70),
    required("鮭", 80),
    Product { name: "tuna", width: 5, is_required: false },
    required("kelp", 1),
    required("egg", 1),
  ]
  var range = Range.of_required(products, Shelf { width: 200, max_kinds: 12 })
  range.apply(:add(2))
  history = history_of([[1], [0, 1], [1, 1], [2], [3, 0], [4], []], products.size)
  expect describe_range(history, range, true) == """
    Reach: 6 of 7 shoppers (85.7%)
    Width: 157 of 200
    Kinds: 5 of 12

    Product  Width  Buyers  Only choice of  Required
    鮭          80       3               2  yes
    tuna         5       1               1
    egg          1       1               1  yes
    plum        70       2               0  yes
    kelp         1       1               0  yes

    Without 鮭, 2 shoppers would lose their only choice:
      s0
      s2

    Without tuna, 1 shopper would lose their only choice:
      s3

    Without egg, 1 shopper would lose their only choice:
      s5

    Without plum, nobody would lose their only choice.

    Without kelp, nobody would lose their only choice.

    """
}

// The lists that end a report, for a range of all the products, each of which is named by its
// number.
fn plain_lists(texts: [Text], baskets: [Basket], members: [Size]) -> Text {
  lists = members.map(member => {
    (member, plain_losers(baskets, members, member).map(shopper => texts[shopper]).sorted())
  })

  var text = ""
  for (member, losers) in lists.sorted_by(list => -list.1.size) {
    text.add(match losers.size {
      0 => "\nWithout {member}, nobody would lose their only choice.\n"
      1 => "\nWithout {member}, 1 shopper would lose their only choice:\n"
      else => "\nWithout {member}, {losers.size} shoppers would lose their only choice:\n"
    })

    for name in losers { text.add("  {name}\n") }
  }

  text
}

fn expect_plain_report(
  seed: u64,
  shoppers: Size,
  kinds: Size,
  group_size: Size,
  section_size: Size,
) {
  var rng = random.new(seed)
  baskets = random_baskets(edit rng, shoppers, kinds + 1)
  var texts =
    List.filled_by(shoppers, at => "{at}".pad_start(if at % 9 == 0 { 20 } else { 0 }, '0'))
  rng.shuffle(edit texts)

  range =
    Range.of_required(List.filled_by(kinds, at => required("{at}", 1)), Shelf { width: kinds })
  history = named_history(texts, baskets, kinds + 1, group_size)
  text = describe_range(history, range, true, section_size)
  expect text.starts_with("Reach: {plain_reach(baskets, range.members)} of {shoppers} shoppers")
  expect text == describe_range(history, range, false) + plain_lists(texts, baskets, range.members)
}

test "the lists are the plain ones, however they're divided into groups and sections" (seed: u64) {
  var rng = random.new(seed)
  expect_plain_report(seed, rng.below(60), rng.below(5), 1 + rng.below(9), 1 + rng.below(9))
}

test "long lists take several stretches, and come from several parts" {
  expect_plain_report(1, 900, 2, group_size: 15, section_size: each(1, 2, 3))
}

test "an empty range and no shoppers" {
  range = Range.of_required([], Shelf { width: 5 })
  expect describe_range(history_of([], 0), range, true)
    == "Reach: 0 of 0 shoppers\nWidth: 0 of 5\nKinds: 0\n"
}

test "a name can't forge a line or drive the terminal" {
  history = named_history(["a\n  b"], [[0]], 1)
  range = Range.of_required([required("\u{1b}[2J", 1)], Shelf { width: 1 })
  text = describe_range(history, range, true)
  expect text.ends_with("\n  a\u{fffd}  b\n") and not text.contains("\u{1b}")
}

expect percentage(9999, 10_000) == "99.9%" and percentage(3, 3) == "100.0%"

test "a conflict names only the limits that are broken" {
  both = [required("a", 4), required("b", 6)]
  expect describe_conflict(Conflict { required: both, shelf: Shelf { width: 9, max_kinds: 2 } })
    == """
      the required products don't fit the shelf
      They need a width of 10, and it has 9.
        a (width 4)
        b (width 6)
      """
  expect describe_conflict(Conflict { required: both, shelf: Shelf { width: 10, max_kinds: 1 } })
    == """
      the required products don't fit the shelf
      They number 2, and the limit on kinds is 1.
        a (width 4)
        b (width 6)
      """
}

test "a conflict's total width may be more than an Int holds" {
  huge = required("a", Int.max_value())
  text = describe_conflict(Conflict { required: [huge, huge], shelf: Shelf { width: 1 } })
  expect text.contains("a width of 18446744073709551614,")
}
