// Words the results for a chain: its own numbers, and then each store's report.
import parallel
import printf { replace_control_chars }
import unicode
import ./chain { Chain }
import ./plans { Plan }
import ./report { describe_reach, print_range }
import ./shelf { Product }
import ./store_history { history_in }
import ./stores { Store }
import ./totals { Totals, plain_dependents, plain_reach }

const stores_per_stretch = 256

pub fn print_chain(
  chain: Chain,
  products: [Product],
  stores: [Store],
  plans: [Plan],
  lists_shoppers: Bool,
  print: nonblocking fn([u8]),
) {
  // The numbers that get worded are the plain counts.
  claim summary called
  claim before summary(reach, shoppers, with_range, store_count) {
    reach == plain_reach(chain, plans)
      and shoppers == chain.shoppers.keys.size
      and with_range == plans.count(plan => plan is :range(_))
      and store_count == stores.size
  }

  claim before product_table(entries) {
    every entry in entries {
      entry.dependents == plain_dependents(chain, plans, entry.product)
    }
  }

  claim before product_table(entries) { are_entries_of(entries, products, plans) }

  totals = Totals.of(chain, plans)
  print(summary(totals.reach, chain.shoppers.keys.size, plans.count(Plan.has_range), stores.size))
  entries = ranked_entries(products, plans, totals)
  if not entries.is_empty() { print("\n{product_table(entries)}") }

  for first in 0..stores.size by stores_per_stretch {
    count = min(stores.size - first, stores_per_stretch)
    reports = parallel.filled_by(count, offset => {
      store_report(chain, first + offset, plans, lists_shoppers)
    })

    for offset, text in reports {
      print("\nStore: {replace_control_chars(stores[first + offset].name)}\n")
      print(text)
    }
  }
}

fn summary(reach: Int, shoppers: Int, with_range: Int, stores: Int) -> Text {
  """
    Chain reach: {describe_reach(reach, shoppers)}
    Stores with a range: {with_range} of {stores}

    """
}

// A product that's in some range.
type Entry { product: Size, name: Text, stores: Int, dependents: Int }

spec fn stores_with(plans: [Plan], product: Size) -> Int {
  plans.count(plan => plan is :range(range) and range.stocked.has(product))
}

spec fn Entry.is_of(self, products: [Product], plans: [Plan]) -> Bool {
  @product < products.size
    and @name == products[@product].name
    and @stores == stores_with(plans, @product)
    and @stores > 0
}

// There's an entry for each product that's stocked, and no other.
spec fn are_entries_of(entries: [Entry], products: [Product], plans: [Plan]) -> Bool {
  (every entry in entries { entry.is_of(products, plans) }) and every product in 0..products.size {
    stores_with(plans, product) == 0 or any entry in entries { entry.product == product }
  }
}

// The product that would be missed most comes first, and ties are in the order of the file.
fn ranked_entries(products: [Product], plans: [Plan], totals: Totals) -> List<Entry> {
  claim are_entries_of(result, products, plans)
  claim every entry in result { totals.dependents.get(entry.product) == entry.dependents }

  var entries = List<Entry>()
  store_counts = count_stores(plans, products.size)
  for at, product in products {
    invariant are_entries_of(entries, products[..at], plans)

    stores = store_counts[at]
    if stores > 0 {
      entries.push(Entry {
        product: at,
        name: product.name,
        stores,
        dependents: totals.dependents[at],
      })
    }
  }

  entries.sort_by_int(entry => -entry.dependents)
  entries
}

// Returns how many stores stock each product.
fn count_stores(plans: [Plan], product_count: Size) -> List<Int> {
  claim result.size == product_count
  claim every product, count in result { count == stores_with(plans, product) }

  var counts = List.filled(product_count, 0)
  for plan in plans {
    :range(range) = plan else continue
    for product in range.stocked { counts[product] += 1 }
  }

  counts
}

fn product_table(entries: [Entry]) -> Text {
  var rows: List<List<Text>> = [["Product", "Stores", "Only choice of"]]
  for entry in entries {
    rows.push([entry.name, "{entry.stores}", "{entry.dependents}"])
  }

  unicode.format_table(rows, [:left, :right, :right])
}

// The store's history is built again, since keeping them all would hold each name once for every
// store that the shopper uses.
fn store_report(chain: Chain, store: Size, plans: [Plan], lists_shoppers: Bool) -> List<u8> {
  require store < plans.size

  // It's worded by the code that a run for one shelf uses, from this store's history and range.
  claim (print_range called) == (plans[store] is :range(_))
  claim before print_range(history, shown, lists, _, _) {
    plans[store] is :range(range)
      and shown == range.chosen
      and lists == lists_shoppers
      and identical(history, history_in(chain, store, range.candidates))
  }

  var text = List<u8>()
  match plans[store] {
    :range(range) => {
      history = history_in(chain, store, range.candidates)
      print_range(history, range.chosen, lists_shoppers, bytes => text.extend(bytes))
    }
    :conflict(_) => text.extend("No range: the required products don't fit.\n")
  }

  text
}
