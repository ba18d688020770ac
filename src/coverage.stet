// Measures whom a range reaches, and what each move would do to that.
part proofs/coverage

import parallel
import ./bitmap { Band, Bitmap, band_size, capacity, numbers, widened }
import ./history { Group, History }
import ./shelf { Move }

const most_parts = 16  // The groups are counted in parts, each of which has totals of its own.

// The shoppers of one group who bought at least one member of a range, and at least two.
type Choices { any: Bitmap, several: Bitmap }

spec fn Choices.are_of(self, group: Group, members: [Size]) -> Bool {
  every shopper in 0..capacity {
    spec bought = members.count(member => group.buyers.has(member, shopper))
    @any.has(shopper) == (bought >= 1) and @several.has(shopper) == (bought >= 2)
  }
}

fn Choices.add(edit self, group: Group, product: Size) {
  claim every members: List<Size> {
    if (old self).are_of(group, members) { @are_of(group, members + [product]) }
  }

  @any.add_all(group.buyers.at(product), edit @several)
}

// Who has a choice in a range, for each group of a history.
pub type Coverage {
  pub readonly history: read History,
  pub readonly members: List<Size>,
  by_group: List<Choices>,
}
  claim @by_group.size == @history.groups.size
  claim every at, choices in @by_group { choices.are_of(@history.groups[at], @members) }

pub fn Coverage.of(history: History, members: [Size]) -> Coverage {
  claim identical(result.history, history) and result.members == members

  nobody = Choices { any: Bitmap.empty(), several: Bitmap.empty() }
  var coverage = Coverage {
    history,
    members: [],
    by_group: List.filled(history.groups.size, nobody),
  }

  coverage.add(members)
  coverage
}

pub fn Coverage.add(edit self, products: [Size]) {
  claim identical(@history, old @history) and @members == old @members + products

  (groups, members) = (@history.groups, @members)
  @by_group.parallel_each((at, edit choices) => {
    invariant every done in 0..at { @by_group[done].are_of(groups[done], members + products) }
    invariant every later in at..groups.size { @by_group[later].are_of(groups[later], members) }

    for added, product in products {
      invariant choices.are_of(groups[at], members + products[..added])

      choices.add(groups[at], product)
    }
  })

  @members.extend(products)
}

// Returns the number of different shoppers who bought any member.
pub fn Coverage.reach(self) -> Int {
  claim result == @history.plain_reach(@members)

  var reach = 0
  for at, choices in @by_group {
    invariant reach == @history.groups[..at].sum(
      group => numbers().count(shopper => group.has_choice(shopper, @members))
    )

    proof reached_are(choices, @history.groups[at], @members)
    reach += choices.any.count()
  }

  reach
}

// Returns a member's dependents in each group, who are the shoppers that bought it and no other.
pub fn Coverage.dependents(self, member: Size) -> List<List<u16>> {
  proved require @members.count_of(member) == 1
  claim result.size == @history.groups.size
  claim every at, group in @history.groups {
    widened(result[at]) == numbers().filter(shopper => group.depends_on(shopper, member, @members))
  } by {
    dependents_are(@by_group[at], group, @members, member)
  }

  parallel.filled_by(@by_group.size, at => {
    @history.groups[at].buyers.at(member).list_outside(@by_group[at].several)
  })
}

pub fn Coverage.count_dependents(self, member: Size) -> Int {
  proved require @members.count_of(member) == 1
  claim result == @history.plain_dependents(member, @members)

  var count = 0
  for at, group in @history.groups {
    invariant count == @history.groups[..at].sum(
      each => numbers().count(shopper => each.depends_on(shopper, member, @members))
    )

    proof dependents_are(@by_group[at], group, @members, member)
    count += group.buyers.at(member).count_outside(@by_group[at].several)
  }

  count
}

// Returns how many shoppers each of these products would add to the reach.
pub fn Coverage.count_newcomers(self, products: [Size]) -> List<Int> {
  parallel.fold(
    @by_group.size,
    most_parts,
    List.filled(products.size, 0),
    (edit counts, group) => {
      (buyers, reached) = (@history.groups[group].buyers, @by_group[group].any)
      for at, product in products { counts[at] += buyers.at(product).count_outside(reached) }
    },
    (edit counts, take more) => {
      for at, count in more { counts[at] += count }
    },
  )
}

// The counts from which the effect of any move on one range follows. For each product, they say how
// many of its buyers are in each column. Column 0 is the shoppers that the range misses, and column
// 1 + slot is that slot's dependents.
pub type Forecast {
  members: List<Size>,
  bands: List<List<[Int; band_size]>>,  // by band of columns, then product, then lane
}

pub fn Forecast.of(history: History, members: [Size]) -> Forecast {
  coverage = Coverage.of(history, members)
  band_count = (1 + members.size).ceil_div(band_size)
  bands = parallel.filled_by(band_count, band => {
    parallel.fold(
      history.groups.size,
      most_parts,
      List.filled(history.product_count, [0; band_size]),
      (edit counts, at) => {
        count_band(history.groups[at], coverage.by_group[at], members, band, edit counts)
      },
      (edit counts, take more) => {
        for product, row in more {
          for lane in 0..band_size { counts[product][lane] += row[lane] }
        }
      },
    )
  })

  Forecast { members, bands }
}

fn count_band(
  group: Group,
  choices: Choices,
  members: [Size],
  band_number: Int,
  edit counts: [[Int; band_size]],
) {
  var band = Band.empty()
  for lane in 0..band_size {
    column = band_number * band_size + lane
    if column == 0 {
      band.set_outside(lane, choices.any)
    } else if members.get(column - 1) is some(member) {
      band.set_difference(lane, group.buyers.at(member), choices.several)
    }
  }

  group.buyers.count_overlaps(band, edit counts)
}

fn Forecast.count(self, product: Size, column: Int) -> Int {
  @bands[column / band_size][product][column % band_size]
}

// Returns the change in reach that a move would make.
pub fn Forecast.gain(self, move: Move) -> Int {
  match move {
    :add(product) => @count(product, 0)
    :remove(slot) => -@count(@members[slot], 1 + slot)
    :swap(slot, product) =>
      @count(product, 0) + @count(product, 1 + slot) - @count(@members[slot], 1 + slot)
  }
}
