import ./model { history_of, named_history }
import ./shelf { Shelf }

fn required(name: Str, width: Int) -> Product { Product { name, width, is_required: true } }

fn describe_range(history: History, range: Range, lists_shoppers: Bool) -> Text {
  var printed = List<u8>()
  print_range(history, range, lists_shoppers, bytes => printed.extend(bytes))
  printed.into_text() else panic("the report isn't UTF-8")
}

test "a range is shown with the shoppers who depend on each product" {
  products = [
    required("plum", 70),
    required("鮭", 80),
    Product { name: "tuna", width: 5, is_required: false },
    required("kelp", 1),
    required("egg", 1),
  ]
  var range = Range.of_required(products, Shelf { width: 200, max_kinds: 12 })
  range.apply(:add(2))
  history = history_of([[1], [0, 1], [1, 1], [2], [3, 0], [4], []], products.size)
  expect describe_range(history, range, true) == """
    Reach: 6 of 7 shoppers (85.7%)
    Width: 157 of 200
    Kinds: 5 of 12

    Product  Width  Buyers  Only choice of  Required
    鮭          80       3               2  yes
    tuna         5       1               1
    egg          1       1               1  yes
    plum        70       2               0  yes
    kelp         1       1               0  yes

    Without 鮭, 2 shoppers would lose their only choice:
      s0
      s2

    Without tuna, 1 shopper would lose their only choice:
      s3

    Without egg, 1 shopper would lose their only choice:
      s5

    Without plum, nobody would lose their only choice.

    Without kelp, nobody would lose their only choice.

    """
}

test "an empty range and no shoppers" {
  range = Range.of_required([], Shelf { width: 5 })
  expect describe_range(history_of([], 0), range, true)
    == "Reach: 0 of 0 shoppers\nWidth: 0 of 5\nKinds: 0\n"
}

test "a name can't forge a line or drive the terminal" {
  history = named_history(["a\n  b"], [[0]], 1)
  range = Range.of_required([required("\u{1b}[2J", 1)], Shelf { width: 1 })
  text = describe_range(history, range, true)
  expect text.ends_with("\n  a\u{fffd}  b\n") and not text.contains("\u{1b}")
}

expect percentage(9999, 10_000) == "99.9%" and percentage(3, 3) == "100.0%"

test "a conflict names only the limits that are broken" {
  both = [required("a", 4), required("b", 6)]
  expect describe_conflict(Conflict { required: both, shelf: Shelf { width: 9, max_kinds: 2 } })
    == """
      the required products don't fit the shelf
      They need a width of 10, and it has 9.
        a (width 4)
        b (width 6)
      """
  expect describe_conflict(Conflict { required: both, shelf: Shelf { width: 10, max_kinds: 1 } })
    == """
      the required products don't fit the shelf
      They number 2, and the limit on kinds is 1.
        a (width 4)
        b (width 6)
      """
}

test "a conflict's total width may be more than an Int holds" {
  huge = required("a", Int.max_value())
  text = describe_conflict(Conflict { required: [huge, huge], shelf: Shelf { width: 1 } })
  expect text.contains("a width of 18446744073709551614,")
}
