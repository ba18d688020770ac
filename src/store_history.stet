// Builds one store's history from a chain's purchases, so that the search and the report can treat
// that store as they do a single shelf.
import ./bitmap { Builder, capacity }
import ./candidates { Candidates }
import ./chain { Chain, Purchase }
import ./history { Group, History }
import ./names { Names }

// Returns the history that a file of just this store's rows would give, if just the candidates were
// listed.
pub fn history_in(chain: Chain, store: Size, candidates: Candidates) -> History {
  claim result.product_count == candidates.count()

  // It's made from that store's purchases and no others, with one share of them for each shopper.
  claim store < chain.by_store.size and any split_by_shopper(_) returned shares {
    are_shares_of(shares, renumbered(chain.by_store[store], candidates))
      and result.groups.size == shares.size.ceil_div(capacity)
      and every at, group in result.groups {
        is_group_of(
          chain,
          group,
          shares[at * capacity..min((at + 1) * capacity, shares.size)],
          candidates.count(),
        )
      }
  }

  var purchases = renumbered(chain.by_store[store], candidates)
  purchases.sort_by_int(purchase => purchase.shopper)
  shares = split_by_shopper(purchases)

  groups = List.filled_by(
    shares.size.ceil_div(capacity),
    at => group_of(chain, shares.chunk_up_to(at, capacity), candidates.count()),
  )
  History { product_count: candidates.count(), groups }
}

// Returns the same purchases, with each product's number among the candidates.
fn renumbered(purchases: [Purchase], candidates: Candidates) -> List<Purchase> {
  claim result.size == purchases.size and every at, purchase in purchases {
    result[at].shopper == purchase.shopper
      and result[at].product == candidates.number_of(purchase.product)
  }

  purchases.map(purchase => {
    Purchase { ..purchase, product: u32(candidates.number_of(purchase.product)) }
  })
}

// A share is all of one shopper's purchases and nobody else's. Each shopper has one.
spec fn are_shares_of(shares: [[Purchase]], purchases: [Purchase]) -> Bool {
  (every share in shares {
    share.size > 0 and every purchase in share {
      purchase.shopper == share[0].shopper and purchases.has(purchase)
    }
  })
    and (every j in 0..shares.size {
      every i in 0..j { shares[i][0].shopper < shares[j][0].shopper }
    })
    and every purchase in purchases {
      any share in shares { share.has(purchase) }
    }
}

fn split_by_shopper(purchases: [Purchase]) -> List<[Purchase]> {
  proved require every j in 0..purchases.size {
    every i in 0..j { purchases[i].shopper <= purchases[j].shopper }
  }

  claim are_shares_of(result, purchases)

  var shares = List<[Purchase]>(), start = 0
  while start < purchases.size {
    // What's before `start` is done, and the order means that none of its shoppers comes again.
    invariant 0 <= start <= purchases.size and are_shares_of(shares, purchases[..start])
    invariant start == purchases.size
      or every share in shares { share[0].shopper < purchases[start].shopper }

    var end = start + 1
    while end < purchases.size and purchases[end].shopper == purchases[start].shopper { end += 1 }
    shares.push(purchases[start..end])
    start = end
  }

  shares
}

fn group_of(chain: Chain, shares: [[Purchase]], candidate_count: Size) -> Group {
  claim is_group_of(chain, result, shares, candidate_count)

  var shoppers = Names.new(), buyers = Builder.new(candidate_count + 1)
  for number, share in shares {
    invariant are_names_of(chain, shoppers, shares[..number])
      and buyers.size() == candidate_count + 1

    shoppers.push(chain.shoppers.keys[share[0].shopper], chain.shoppers.long_names)
    for done, purchase in share {
      invariant every product in 0..candidate_count {
        every each in 0..capacity {
          buyers.has(product, each)
            == (is_in_share(shares[..number], each, product)
              or (each == number and any seen in share[..done] { seen.product == product }))
        }
      }

      buyers.add(purchase.product, number)
    }
  }

  Group.new(shoppers, buyers.take_packed(0, candidate_count))
}

// The group has each share's shopper, who is a buyer of just what's in it.
spec fn is_group_of(
  chain: Chain,
  group: Group,
  shares: [[Purchase]],
  candidate_count: Size,
) -> Bool {
  are_names_of(chain, group.shoppers, shares) and every product in 0..candidate_count {
    every number in 0..capacity {
      group.buyers.has(product, number) == is_in_share(shares, number, product)
    }
  }
}

spec fn is_in_share(shares: [[Purchase]], number: Int, product: Int) -> Bool {
  0 <= number < shares.size and any purchase in shares[number] { purchase.product == product }
}

spec fn are_names_of(chain: Chain, names: Names, shares: [[Purchase]]) -> Bool {
  names.keys.size == shares.size
    and if chain.shoppers.are_known() {
      names.are_known() and every number, share in shares {
        share.size > 0
          and share[0].shopper < chain.shoppers.keys.size
          and names.name(number) == chain.shoppers.name(share[0].shopper)
      }
    } else {
      true
    }
}
