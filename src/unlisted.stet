// The names that purchases have but the other files don't list, which are kept for the warnings.
import ./catalog { Catalog }
import ./codes { Code }
import ./layout { StoreColumn }

// Each is in order of first appearance.
pub data Unlisted { products: Set<Text> = Set(), stores: Set<Text> = Set() }

pub fn Unlisted.append(edit self, take later: Unlisted) {
  @products.add_all(later.products)
  @stores.add_all(later.stores)
}

// Returns a product's code, and notes its name if it's unlisted.
pub fn Unlisted.code_of(edit self, catalog: Catalog, product: Str) -> Code {
  if catalog.find(product) is some(code) { return code }
  @products.add(product)
  catalog.unlisted_code
}

// Returns a store's position, or else notes its name.
pub fn Unlisted.position_of(edit self, stores: StoreColumn, store: Str) -> Size? {
  if stores.positions.get(store) is some(position) { return position }
  @stores.add(store)
  none
}
