fn catalog_of(texts: [Text], ruled_out: [Text] = []) -> Catalog {
  Catalog.of(texts.map(name => Product { name, width: 1, is_required: false }), ruled_out)
}

// Looks one name up with the vector code, in a block where other bytes follow it.
fn find_one(catalog: Catalog, name: Str) -> (u32, u32) {
  block = "x,{name}\n{"y".repeat(longest_name)}"
  (codes, odd_bytes) = catalog.find_all(block, [2; lanes], [u32(name.size); lanes])
  (codes[lanes - 1], odd_bytes[lanes - 1])
}

test "the vector code finds every one of a few hundred products" {
  texts = List.filled_by(300, at => "手巻おにぎり {at} (大盛り)")
  catalog = catalog_of(texts)
  for at, name in texts { expect find_one(catalog, name) == (u32(at + 1), 27) }
}

test "the vector code finds the names that are ruled out, and gives them the unlisted code" {
  catalog = catalog_of(["a", "b"], ["c", "鮭", "c", "longer than any product"])
  expect find_one(catalog, "b") == (2, 0) and catalog.unlisted_code == 3
  for name in ["c", "鮭", "longer than any product"] {
    expect find_one(catalog, name) == (3, u32(name.bytes.count(is_odd))) and catalog.find(name) == 3
  }

  expect find_one(catalog, "d").0 == 0 and catalog.find("d") is none
}

test "where products share a slot, it finds the right one or none" {
  texts = List.filled_by(3000, at => "{u64(at) *% 0x9e37_79b9_7f4a_7c15}")
  catalog = catalog_of(texts)
  expect catalog.slots.losers > 0
  for name in texts {
    code = find_one(catalog, name).0
    expect catalog.find(name) is some(listed) and (code == listed or code == 0)
  }
}

test "a name that's a byte shorter, longer or different isn't found" {
  name = "a".repeat(each(1, 7, 8, 9, 16, 63, 64))
  catalog = catalog_of([name])
  expect find_one(catalog, name).0 == 1
  for other in [name[1..] + "", name + "a", name + "\u{0}", name[1..] + "b", "b" + name[1..]] {
    expect find_one(catalog, other).0 == 0
  }
}
