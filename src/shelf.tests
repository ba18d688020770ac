fn optional(width: Width) -> Product { Product { name: "optional", width, is_required: false } }

fn required(width: Width) -> Product { Product { name: "required", width, is_required: true } }

test "required products may fill the shelf exactly" {
  products = [required(4), optional(1), required(6)]
  range = Range.of_required(products, Shelf { width: 10, max_kinds: 2 })
  expect range.members == [0, 2] and range.spare_width == 0
}

test "required products that are too wide or too many are a conflict" {
  shelf = each(Shelf { width: 9 }, Shelf { width: 10, max_kinds: 1 })
  expect Range.of_required([required(4), optional(1), required(6)], shelf) fails Conflict {
    required: [_, _],
    ..,
  }
}

test "widths that add up to more than an Int holds are a conflict" {
  products = [required(1), required(Int.max_value()), required(Int.max_value())]
  expect Range.of_required(products, Shelf { width: 10 }) fails Conflict { .. }
}

test "a swap may use the width that it frees, but not remove a required product" {
  var range = Range.of_required(
    [required(4), optional(3), optional(6), optional(7), optional(1)],
    Shelf { width: 10, max_kinds: 2 },
  )

  range.apply(:add(1))
  expect not range.permits(:add(4))  // It's narrow enough, but would be a third kind.
  expect not range.permits(:remove(0)) and not range.permits(:swap(0, 4))
  expect not range.permits(:swap(1, 3)) and not range.permits(:swap(1, 0))

  range.apply(:swap(1, 2))
  expect range.members == [0, 2] and range.spare_width == 0

  range.apply(:remove(1))
  expect range.members == [0] and range.spare_width == 6
}
