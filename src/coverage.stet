// Measures whom a range reaches, and what each move would do to that.
part proofs/coverage

import parallel
import ./bitmap { Band, Bitmap, are_small, band_size, capacity, numbers }
import ./history { Group, History }
import ./shelf { Move, has_no_repeats, moved }

const most_parts = 16

// The shoppers of one group who bought at least one member of a range, and at least two.
type Choices { any: Bitmap, several: Bitmap }

spec fn Choices.are_of(self, group: Group, members: [Size]) -> Bool {
  every shopper in 0..capacity {
    spec bought = members.count(member => group.buyers.has(member, shopper))
    @any.has(shopper) == (bought >= 1) and @several.has(shopper) == (bought >= 2)
  }
}

fn Choices.add(edit self, group: Group, product: Size) {
  proved require product < group.buyers.size()
  claim never panics
  claim every members: List<Size> {
    if (old self).are_of(group, members) { @are_of(group, members + [product]) }
  }

  @any.add_all(group.buyers.at(product), edit @several)
}

// Who has a choice in a range, for each group of a history.
pub type Coverage {
  pub readonly history: read History,
  pub readonly members: List<Size>,
  by_group: List<Choices>,
}
  claim @by_group.size == @history.groups.size and @history.has_products(@members)
  claim every at, choices in @by_group { choices.are_of(@history.groups[at], @members) }

pub fn Coverage.of(history: History, members: [Size]) -> Coverage {
  proved require history.has_products(members)
  claim never panics
  claim identical(result.history, history) and result.members == members

  nobody = Choices { any: Bitmap.empty(), several: Bitmap.empty() }
  var coverage = Coverage {
    history,
    members: [],
    by_group: List.filled(history.groups.size, nobody),
  }

  coverage.add(members)
  coverage
}

pub fn Coverage.add(edit self, products: [Size]) {
  proved require @history.has_products(products)
  claim never panics
  claim identical(@history, old @history) and @members == old @members + products

  (groups, members) = (@history.groups, @members)
  @by_group.parallel_each((at, edit choices) => {
    invariant every done in 0..at { @by_group[done].are_of(groups[done], members + products) }

    for added, product in products {
      invariant choices.are_of(groups[at], members + products[..added])

      choices.add(groups[at], product)
    }
  })

  @members.extend(products)
}

// Returns the number of different shoppers who bought any member.
pub fn Coverage.reach(self) -> Int {
  claim result == @history.plain_reach(@members)

  var reach = 0
  for at, choices in @by_group {
    proof reached_are(choices, @history.groups[at], @members)
    reach += choices.any.count()
  }

  reach
}

// Returns a member's dependents in each group, who are the shoppers that bought it and no other.
pub fn Coverage.dependents(self, member: Size) -> List<List<u16>> {
  proved require @members.count_of(member) == 1
  claim @history.are_dependents(result, member, @members)

  prove every at, group in @history.groups {
    numbers().filter(
      shopper => group.buyers.has(member, shopper) and not @by_group[at].several.has(shopper)
    ) == numbers().filter(shopper => group.depends_on(shopper, member, @members))
  } by {
    dependents_are(@by_group[at], group, @members, member)
  }

  parallel.filled_by(@by_group.size, at => {
    @history.groups[at].buyers.at(member).list_outside(@by_group[at].several)
  })
}

pub fn Coverage.count_dependents(self, member: Size) -> Int {
  proved require @members.count_of(member) == 1
  claim result == @history.plain_dependents(member, @members)

  var count = 0
  for at, group in @history.groups {
    invariant count == @history.groups[..at].sum(
      each => numbers().count(shopper => each.depends_on(shopper, member, @members))
    )

    proof dependents_are(@by_group[at], group, @members, member)
    count += group.buyers.at(member).count_outside(@by_group[at].several)
  }

  count
}

// Returns how many shoppers each of these products would add to the reach.
pub fn Coverage.count_newcomers(self, products: [Size]) -> List<Int> {
  proved require @history.has_products(products)
  claim never panics
  claim are_newcomers(result, @history.groups, @members, products)

  parts = parallel.filled_by(@part_count(), part => @count_newcomers_in(part, products))
  var counts = List.filled(products.size, 0)
  for part, more in parts {
    invariant are_newcomers(counts, @history.groups[..@part_start(part)], @members, products)

    spec (first, end) = (@part_start(part), @part_start(part + 1))
    prove are_newcomers(more, @history.groups[first..end], @members, products)
    spec before = counts
    for at, count in more {
      invariant every n in 0..products.size {
        counts[n] == before[n] + if n < at { more[n] } else { 0 }
      }

      counts[at] += count
    }
  }

  counts
}

spec fn are_newcomers(counts: [Int], groups: [Group], members: [Size], products: [Size]) -> Bool {
  counts.size == products.size
    and every at, product in products { counts[at] == column_total(groups, product, members, 0) }
}

fn Coverage.count_newcomers_in(self, part: Size, products: [Size]) -> List<Int> {
  proved require part < @part_count() and @history.has_products(products)
  claim never panics
  claim are_newcomers(
    result,
    @history.groups[@part_start(part)..@part_start(part + 1)],
    @members,
    products,
  )

  var counts = List.filled(products.size, 0)
  first = @part_start(part)
  for group in first..@part_start(part + 1) {
    invariant are_newcomers(counts, @history.groups[first..group], @members, products)

    (buyers, reached) = (@history.groups[group].buyers, @by_group[group].any)
    proof reached_are(@by_group[group], @history.groups[group], @members)
    for at, product in products {
      invariant every n in 0..products.size {
        counts[n] == column_total(
          @history.groups[first..if n < at { group + 1 } else { group }],
          products[n],
          @members,
          0,
        )
      }

      count = buyers.at(product).count_outside(reached)
      prove count == buyers_in_column(@history.groups[group], product, @members, 0)
      counts[at] += count
    }
  }

  counts
}

// The groups are counted in parts, each of which has totals of its own.
fn Coverage.part_count(self) -> Size { min(@history.groups.size, most_parts) }

fn Coverage.part_start(self, part: Size) -> Size {
  require part <= @part_count()

  part * @history.groups.size / max(@part_count(), 1)
}

// The counts from which the effect of any move on one range follows. For each product, they say how
// many of its buyers are in each column. Column 0 is the shoppers that the range misses, and column
// 1 + slot is that slot's dependents.
pub type Forecast {
  pub readonly history: read History,
  pub readonly members: List<Size>,
  bands: List<BandCounts>,
}
  claim has_no_repeats(@members) and @history.has_products(@members)
  claim @bands.size * band_size > @members.size
  claim every band, counts in @bands {
    counts.size == @history.product_count and are_counts_of(counts, @history.groups, @members, band)
  }

// The counts for one band of columns, by product and then by lane.
type BandCounts = List<[Int; band_size]>

spec fn is_in_column(group: Group, shopper: Int, members: [Size], column: Int) -> Bool {
  if column == 0 {
    not group.has_choice(shopper, members)
  } else {
    1 <= column <= members.size and group.depends_on(shopper, members[column - 1], members)
  }
}

spec fn buyers_in_column(group: Group, product: Int, members: [Size], column: Int) -> Int {
  opaque

  claim 0 <= result <= capacity

  numbers().count(
    shopper => group.buyers.has(product, shopper) and is_in_column(group, shopper, members, column)
  )
}

spec fn column_total(groups: [Group], product: Int, members: [Size], column: Int) -> Int {
  claim 0 <= result <= groups.size * capacity

  groups.sum(group => buyers_in_column(group, product, members, column))
}

spec fn are_counts_of(counts: BandCounts, groups: [Group], members: [Size], band: Int) -> Bool {
  every product in 0..counts.size {
    every lane in 0..band_size {
      counts[product][lane] == column_total(groups, product, members, band * band_size + lane)
    }
  }
}

pub fn Forecast.of(history: History, members: [Size]) -> Forecast {
  proved require has_no_repeats(members) and history.has_products(members)
  claim never panics
  claim identical(result.history, history) and result.members == members

  coverage = Coverage.of(history, members)
  band_count = (1 + members.size).ceil_div(band_size)
  Forecast {
    history,
    members,
    bands: parallel.filled_by(band_count, band => coverage.count_band(band)),
  }
}

fn Coverage.count_band(self, band: Size) -> BandCounts {
  proved require has_no_repeats(@members)
  claim never panics
  claim result.size == @history.product_count
    and are_counts_of(result, @history.groups, @members, band)

  parts = parallel.filled_by(@part_count(), part => @count_band_in(part, band))
  var counts = List.filled(@history.product_count, [0; band_size])
  for part, more in parts {
    invariant are_counts_of(counts, @history.groups[..@part_start(part)], @members, band)

    spec (first, end) = (@part_start(part), @part_start(part + 1))
    prove more.size == counts.size
      and are_counts_of(more, @history.groups[first..end], @members, band)
    add_counts(edit counts, more)
  }

  counts
}

fn add_counts(edit counts: [[Int; band_size]], more: [[Int; band_size]]) {
  proved require counts.size == more.size and are_small(counts) and are_small(more)
  claim never panics
  claim every product in 0..counts.size {
    every lane in 0..band_size {
      counts[product][lane] == (old counts)[product][lane] + more[product][lane]
    }
  }

  for product, row in more {
    for lane in 0..band_size { counts[product][lane] += row[lane] }
  }
}

fn Coverage.count_band_in(self, part: Size, band: Size) -> BandCounts {
  proved require part < @part_count() and has_no_repeats(@members)
  claim never panics
  claim result.size == @history.product_count
  claim are_counts_of(
    result,
    @history.groups[@part_start(part)..@part_start(part + 1)],
    @members,
    band,
  )

  var counts = List.filled(@history.product_count, [0; band_size])
  first = @part_start(part)
  for at in first..@part_start(part + 1) {
    invariant are_counts_of(counts, @history.groups[first..at], @members, band)

    count_group(@history.groups[at], @by_group[at], @members, band, edit counts)
  }

  counts
}

fn count_group(
  group: Group,
  choices: Choices,
  members: [Size],
  band_number: Size,
  edit counts: [[Int; band_size]],
) {
  proved require choices.are_of(group, members) and has_no_repeats(members)
  proved require counts.size == group.buyers.size() and are_small(counts)
  proved require every member in members { member < counts.size }
  claim never panics
  claim every product in 0..counts.size {
    every lane in 0..band_size {
      counts[product][lane]
        == (old counts)[product][lane]
          + buyers_in_column(group, product, members, band_number * band_size + lane)
    }
  }

  var band = Band.empty()
  for lane in 0..band_size {
    invariant every later in lane..band_size { band.is_unused(later) }
    invariant every done in 0..lane {
      every shopper in 0..capacity {
        band.has(done, shopper)
          == is_in_column(group, shopper, members, band_number * band_size + done)
      }
    }

    column = band_number * band_size + lane
    if column == 0 {
      proof reached_are(choices, group, members)
      band.set_outside(lane, choices.any)
    } else if members.get(column - 1) is some(member) {
      proof dependents_are(choices, group, members, member)
      band.set_difference(lane, group.buyers.at(member), choices.several)
    }
  }

  prove every product in 0..counts.size {
    every lane in 0..band_size {
      group.buyers.overlap(product, band, lane)
        == buyers_in_column(group, product, members, band_number * band_size + lane)
    }
  }

  group.buyers.count_overlaps(band, edit counts)
}

fn Forecast.count(self, product: Size, column: Size) -> Int {
  claim result == column_total(@history.groups, product, @members, column)

  @bands[column / band_size][product][column % band_size]
}

// Returns the change in reach that a move would make.
pub fn Forecast.gain(self, move: Move) -> Int {
  claim result == @history.plain_reach(moved(@members, move)) - @history.plain_reach(@members)

  proof gain_in_history(@history, @members, move)
  match move {
    :add(product) => @count(product, 0)
    :remove(slot) => -@count(@members[slot], 1 + slot)
    :swap(slot, product) =>
      @count(product, 0) + @count(product, 1 + slot) - @count(@members[slot], 1 + slot)
  }
}
