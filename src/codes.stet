// The numbers by which the table of shoppers knows what was bought, and in a chain, where.

// For one shelf, it's a product's position, plus one so that it's never 0. All products that are
// unlisted or ruled out share the code after the last of the others.
pub type Code = u32

// One table of shoppers serves the whole chain, so that nobody is in it twice. To that table, the
// same product in two stores is two products. This is how many it then has, counting the unlisted
// ones as one in each store.
pub fn chain_code_count(store_count: Size, product_count: Size) -> Size {
  store_count * (product_count + 1)
}

// A code has 32 bits, and the table keeps one spare. That allows 20,000 stores of 200,000 products.
pub fn has_codes_for(store_count: Size, product_count: Size) -> Bool {
  i128(store_count) * (product_count + 1) < u32.max_value()
}

// Returns the table's code for a product in a store.
pub fn code_in_store(store: Size, product_code: Code, product_count: Size) -> Code {
  // No other store or product has it.
  claim if 1 <= product_code <= product_count + 1 {
    store_and_product(result, product_count) == (store, product_code - 1)
  }

  u32(store * (product_count + 1) + product_code)
}

// Returns the positions of the store and the product that a code stands for.
pub fn store_and_product(code: Code, product_count: Size) -> (Int, Int) {
  ((Int(code) - 1) / (product_count + 1), (Int(code) - 1) % (product_count + 1))
}
