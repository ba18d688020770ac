import ./input { BadInput }

const header = "product,width,required\n"

test "columns are found by name, in a file as a spreadsheet saves it" {
  text =
    "\u{feff}required,price,width,product\r\nYes,150,80,鮭\r\n,130, 75 ,\"tuna, mayo\"\r\nno,1,1,x"
  expect parse(text) == [
    Product { name: "鮭", width: 80, is_required: true },
    Product { name: "tuna, mayo", width: 75, is_required: false },
    Product { name: "x", width: 1, is_required: false },
  ]
}

test "a width is a positive whole number" {
  width = each("", "0", "-3", "7.5", "80mm", "9223372036854775808")
  expect parse("{header}a,1,\nb,{width},\n") fails BadInput { line: 3, problem: :bad_width(_) }
}

test "other mistakes are reported with their lines" {
  expect parse("") fails BadInput { line: 1, problem: :missing_column("product") }
  expect parse("product,width,Required\na,1,yes\n") fails BadInput {
    line: 1,
    problem: :missing_column("required"),
  }

  expect parse("{header}a,1,maybe\n") fails BadInput { line: 2, problem: :bad_required("maybe") }
  expect parse("{header} ,1,\n") fails BadInput { line: 2, problem: :blank_cell("product") }
  expect parse("{header}a,1,\n\na,2,\n") fails BadInput { line: 4, problem: :repeated_product("a") }
  expect parse("{header}a,1\n") fails BadInput { line: 2, problem: :not_csv(:wrong_cell_count) }
}

const rice_balls = "{header}salmon,80,\ntuna,80,\nplum,75,yes\nkelp,75,\n"

test "ruling products out is like deleting their rows, however often they're named" {
  listed = parse(rice_balls)
  expect without(listed, []) == listed
  expect without(listed, ["kelp", "salmon", "kelp"]) == parse("{header}tuna,80,\nplum,75,yes\n")
}

test "the first name that isn't exactly a listed one is refused, even after a required one" {
  name: Text = each("Salmon", "salmon ", "salmo", "ｓalmon", "salmon,tuna", "")
  expect without(parse(rice_balls), ["kelp", "plum", name, "eel"]) fails Refusal.not_listed(name)
}

test "a required product can't be ruled out" {
  expect without(parse(rice_balls), ["kelp", "plum"]) fails Refusal.required("plum")
}
