import cores
import random
import ./model { Basket, buyer_names, named_history, shopper_names }

// Names that are alike in all the ways that packing could confuse.
fn name_of(number: Int) -> Text {
  match number % 6 {
    0 => "{number / 6}"
    1 => "{number / 6}\u{0}"
    2 => "{number / 6}".pad_start(16, '0')
    3 => "{number / 6}".pad_start(17, '0')
    4 => "\u{10ffff}{number / 6}\u{10ffff}"
    else => "お客様番号その{number / 6}"
  }
}

fn random_purchases(seed: u64, count: Size, shoppers: Size, products: Size) -> List<(Text, Size)> {
  var rng = random.new(seed)
  List.filled_by(count, _ => (name_of(rng.below(shoppers)), rng.below(products + 1)))
}

// Several cores add the purchases at once. The product after the last stands for unlisted ones.
fn filled_history(purchases: [(Text, Size)], products: Size, per_core: Size) -> History {
  var table = Table.new(products, 0)
  with Shards = edit table.shards {
    _ = cores.map(purchases.chunks(per_core).list(), part => {
      var batches = Batches.new()
      for (shopper, product) in part { batches.add(shopper, u32(product + 1)) }
      batches.flush()
      0
    })
  }

  table.into_history()
}

fn expect_plain_history(history: History, purchases: [(Text, Size)]) {
  var baskets = Map<Text, Basket>()
  for (shopper, product) in purchases { baskets.get_or_insert(shopper, []).push(product) }

  plain = named_history(baskets.keys(), baskets.values(), history.product_count + 1)
  expect shopper_names(history) == baskets.keys().sorted()
  for product in 0..history.product_count {
    expect buyer_names(history, product) == buyer_names(plain, product)
  }
}

test "the table holds what a Map would, however full the baskets" (seed: u64, shoppers: u8) {
  products = Int(seed % 70)
  purchases = random_purchases(seed, 300, 1 + Int(shoppers) / 4, products)
  expect_plain_history(filled_history(purchases, products, 50), purchases)
}

test "a core's batches are used again after they're flushed" {
  purchases = random_purchases(3, 600, 200, 5)
  var table = Table.new(5, 0), batches = Batches.new()
  with Shards = edit table.shards {
    for (shopper, product) in purchases {
      batches.add(shopper, u32(product + 1))
      batches.flush(least_rows: 3)
    }

    batches.flush()
  }

  expect batches.by_shard.all(batch => batch == Batch {})
  expect_plain_history(table.into_history(), purchases)
}

test "cores that add the same shoppers at the same time count each once" {
  purchases = random_purchases(1, 40, 6, 3)
  simulate(() => expect_plain_history(filled_history(purchases, 3, 10), purchases))
}

test "a shard may outgrow its index, its buckets and its first group" {
  set_time_limit(120s)
  purchases = random_purchases(2, 30_000, 12_000, 2)
  var table = Table.new(2, 0), scratch = Guesses {}
  with Shards = edit table.shards {
    for part in purchases.chunks(3000) {
      var batches = Batches.new()
      for (shopper, product) in part { batches.add(shopper, u32(product + 1)) }
      for batch in batches.by_shard { Shards.add(0, batch, edit scratch) }
    }
  }

  history = table.into_history()
  expect history.groups.size == 2
  expect_plain_history(history, purchases)
}

test "shoppers whose hashes are the same stay apart" {
  var batch = Batch {}, table = Table.new(1, 0), scratch = Guesses {}
  purchases: List<(Text, Size)> = List.filled_by(120, number => (name_of(number), number % 2))
  for (name, product) in purchases {
    (hash, code) = (u32.max_value(), u32(product + 1))
    if name.size <= short_size {
      batch.rows.push(Row { key: Key.of_short(name), hash, code })
    } else {
      batch.long_rows.push(Row { key: batch.long_names.add(name, 7), hash, code })
    }
  }

  with Shards = edit table.shards {
    for _ in 0..2 { Shards.add(0, batch, edit scratch) }
  }

  expect_plain_history(table.into_history(), purchases)
}
