import ./input { BadInput }

const header = "store,width,kinds\n"

test "columns are found by name, and an empty kinds is no limit" {
  text = "\u{feff}kinds,region,width,store\r\n 12 ,x, 240 ,新宿\r\n,y,0,\"Ueno, east\"\r\n ,,1,a\r\n0,,1,A"
  expect parse(text) == [
    Store { name: "新宿", shelf: Shelf { width: 240, max_kinds: 12 } },
    Store { name: "Ueno, east", shelf: Shelf { width: 0 } },
    Store { name: "a", shelf: Shelf { width: 1 } },
    Store { name: "A", shelf: Shelf { width: 1, max_kinds: 0 } },
  ]
}

test "the numbers go from 0 to 2^56, as the options do" {
  most = 1 << 56
  expect parse("{header}a,{most},{most}\n")[0].shelf == Shelf { width: most, max_kinds: most }

  bad = each("-1", "7.5", "80mm", "72057594037927937", "9223372036854775808")
  expect parse("{header}a,1,\nb,{bad},\n") fails BadInput {
    line: 3,
    problem: :bad_size("width", _),
  }

  expect parse("{header}a,1,\nb,1,{bad}\n") fails BadInput {
    line: 3,
    problem: :bad_size("kinds", _),
  }
}

test "other mistakes are reported with their lines" {
  expect parse("") fails BadInput { line: 1, problem: :missing_column("store") }
  expect parse("store,width\na,1\n") fails BadInput { line: 1, problem: :missing_column("kinds") }
  expect parse("{header}a,,1\n") fails BadInput { line: 2, problem: :bad_size("width", "") }
  expect parse("{header} ,1,\n") fails BadInput { line: 2, problem: :blank_cell("store") }
  expect parse("{header}a,1,\n\na,2,\n") fails BadInput { line: 4, problem: :repeated_store("a") }
  expect parse("{header}a,1\n") fails BadInput { line: 2, problem: :not_csv(:wrong_cell_count) }
}
