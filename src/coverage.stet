// Measures whom a range reaches, and what each move would do to that.
import ./bitmap { Bitmap, count_overlaps }
import ./history { History }
import ./shelf { Move }

// Returns the shoppers who bought none of these products.
pub fn missed_by(history: History, members: [Size]) -> Bitmap {
  var missed = Bitmap.full(history.shoppers.size)
  for member in members { missed.remove_all(history.buyers[member]) }
  missed
}

// Returns the number of different shoppers who bought any of these products.
pub fn reach(history: History, members: [Size]) -> Int {
  history.shoppers.size - missed_by(history, members).count()
}

// Returns the dependents of each member, who are the shoppers that bought it and no other member.
pub fn dependents(history: History, members: [Size]) -> List<Bitmap> {
  var by_slot = members.map(member => history.buyers[member])

  var missed_by_earlier = Bitmap.full(history.shoppers.size)
  for slot, member in members {
    by_slot[slot].retain_all(missed_by_earlier)
    missed_by_earlier.remove_all(history.buyers[member])
  }

  var missed_by_later = Bitmap.full(history.shoppers.size)
  for slot, member in reverse members {
    by_slot[slot].retain_all(missed_by_later)
    missed_by_later.remove_all(history.buyers[member])
  }

  by_slot
}

// Returns how many shoppers each product would add to those that the members reach.
pub fn count_newcomers(history: History, members: [Size]) -> List<Int> {
  count_overlaps(history.buyers, [missed_by(history, members)]).map(row => row[0])
}

// The counts from which the effect of any move on one range follows.
pub type Forecast {
  newcomers: List<Int>,      // by product
  lost: List<Int>,           // by slot: the number of its dependents
  rescued: List<List<Int>>,  // by product and then slot: the slot's dependents who buy the product
}

pub fn Forecast.of(history: History, members: [Size]) -> Forecast {
  by_slot = dependents(history, members)
  Forecast {
    newcomers: count_newcomers(history, members),
    lost: by_slot.map(shoppers => shoppers.count()),
    rescued: count_overlaps(history.buyers, by_slot),
  }
}

// Returns the change in reach that a move would make.
pub fn Forecast.gain(self, move: Move) -> Int {
  match move {
    :add(product) => @newcomers[product]
    :remove(slot) => -@lost[slot]
    :swap(slot, product) => @newcomers[product] + @rescued[product][slot] - @lost[slot]
  }
}
