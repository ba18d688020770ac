// The table of shoppers and what each has bought, which all cores fill at once.
//
// It's far larger than the cache, so waiting for memory is most of its cost. Purchases are dealt
// into batches, one for each shard of the table. A batch takes its shard's lock once, and asks for
// each row's memory well before it's needed.
import masks
import parallel
import cpu/simd512
import ./bitmap { Bitmaps, Membership, capacity }
import ./history { Group, History }
import ./names { Key, LongNames, Names, long_hash, short_size }

const shard_count = 32

// A product's position, plus one so that it's never 0. All unlisted products share the code after
// the last listed one's.
pub type Code = u32

// How a basket, which is a u64, holds as many codes as fit. The latest is in the lowest field.
type Packing {
  bits: Int where 1 <= it <= 32,
  ones: u64,       // the lowest bit of each field
  highs: u64,      // the highest bit of each field
  full_from: u64,  // the least basket that has no free field
}

fn Packing.of(product_count: Size) -> Packing {
  bits = (product_count + 1).bit_width()
  var ones: u64 = 0
  for field in 0..64 / bits { ones |= u64(1) << (field * bits) }
  Packing { bits, ones, highs: ones << (bits - 1), full_from: u64(1) << ((64 / bits - 1) * bits) }
}

inline fn Packing.has(self, basket: u64, code: Code) -> Bool {
  differences = basket ^ (@ones *% code)
  ((differences -% @ones) & ~differences & @highs) != 0
}

type Entry { key: Key, basket: u64 }

// A shopper whose basket is full gets a new one, and the old one is set aside.
type Spill { shopper: u16, basket: u64 }

// The shoppers who will make up one group. Pages never move, however the table grows.
type Page { entries: List<Entry>, spills: List<Spill>, long_names: LongNames }

type Row { key: Key, hash: u32, code: Code }

pub type Batch {
  rows: List<Row> = [],
  long_rows: List<Row> = [],
  long_names: LongNames = LongNames.new(),
}

// One cache line of slots, which are filled in order. A slot is 0, or else holds a shopper's number
// in its low bits and a tag from their hash in the rest.
type Bucket = [u32; 16]

// Finds a shopper's number. If their bucket was full, they're in the next one that wasn't.
type Index { buckets: List<Bucket>, number_bits: Int where 0 <= it < 32, room: Size }

fn Index.new(room: Size) -> Index {
  buckets = List.filled(room / 13 + 1, [u32(0); 16])
  Index { buckets, number_bits: room.bit_width(), room }
}

inline fn Index.home(self, hash: u32) -> Int { Int((u64(hash) *% u64(@buckets.size)) >> 32) }

inline fn Index.tag(self, hash: u32) -> u32 { (hash <<% @number_bits) | (1 << 31) }

inline fn Index.number_mask(self) -> u32 { (u32(1) << @number_bits) - 1 }

inline fn matches(bucket: Bucket, tag: u32, number_mask: u32) -> u16 {
  masks.bitmask_x16(k => (bucket[k] & ~number_mask) == tag)
}

// Returns the number that a known shopper with this hash nearly always has, or else another or 0.
inline fn Index.guess(self, hash: u32) -> Int {
  bucket = @buckets[@home(hash)]
  lane = (matches(bucket, @tag(hash), @number_mask()) | 0x8000).trailing_zeros()
  Int(bucket[lane] & @number_mask())
}

// Returns the number that `is_wanted` accepts. If there's none, it adds and returns `new_number`.
inline fn Index.find_or_add(
  edit self,
  hash: u32,
  new_number: Int,
  is_wanted: fn(Int) -> Bool,
) -> Int {
  (tag, number_mask) = (@tag(hash), @number_mask())
  var at = @home(hash)
  loop {
    edit bucket = @buckets[at]
    var candidates = matches(bucket, tag, number_mask)
    while candidates != 0 {
      number = Int(bucket[candidates.trailing_zeros()] & number_mask)
      if is_wanted(number) { return number }
      candidates &= candidates - 1
    }

    free = masks.bitmask_x16(k => bucket[k] == 0)
    if free != 0 {
      bucket[free.trailing_zeros()] = tag | u32(new_number)
      return new_number
    }

    at = if at + 1 < @buckets.size { at + 1 } else { 0 }
  }
}

type Shard { packing: Packing, index: Index, pages: List<Page> = [], size: Size = 0 }

// Makes room in the index for this many more shoppers.
simd fn Shard.reserve(edit self, more: Size) {
  simd512.enable()

  if @size + more <= @index.room { return }
  @index = Index.new(2 * (@size + more))
  for at, page in @pages {
    for shopper, entry in page.entries {
      _ = @index.find_or_add(u32.wrap(entry.key.hash()), at * capacity + shopper, _ => false)
    }
  }
}

// Adds any purchase. If the shopper is new, `new_key` returns their key in their page.
inline fn Shard.add_row(
  edit self,
  row: Row,
  is_wanted: fn(Key, LongNames) -> Bool,
  new_key: fn(edit LongNames) -> Key,
) {
  number = @index.find_or_add(row.hash, @size, candidate => {
    page = @pages[candidate / capacity]
    is_wanted(page.entries[candidate % capacity].key, page.long_names)
  })

  if number == @pages.size * capacity { @add_page() }
  edit page = @pages[number / capacity]
  if number == @size {
    page.entries.push(Entry { key: new_key(edit page.long_names), basket: row.code })
    @size += 1
    return
  }

  edit basket = page.entries[number % capacity].basket
  if @packing.has(basket, row.code) { return }
  if basket >= @packing.full_from {
    page.spills.push(Spill { shopper: u16(number % capacity), basket })
    basket = 0
  }

  basket = (basket << @packing.bits) | row.code
}

fn Shard.add_page(edit self) {
  var entries = List<Entry>()
  if not @pages.is_empty() { entries.reserve_exact(capacity) }
  @pages.push(Page { entries, spills: [], long_names: LongNames.new() })
}

const lead = 16  // How many rows ahead to ask for memory.
const most_rows = 1024

// Adds the rows of known shoppers with no branch that depends on them, and the others afterward.
simd fn Shard.add_short(edit self, rows: [Row]) {
  require rows.size <= most_rows

  simd512.enable()

  packing = @packing
  var guesses = [u32(0); 2 * lead], others = [u16(0); most_rows + 1], other_count = 0
  for step in 0..rows.size + 2 * lead {
    if step < rows.size { @index.buckets.prefetch(@index.home(rows[step].hash)) }

    if lead <= step < rows.size + lead {
      guess = @index.guess(rows[step - lead].hash)
      guesses[(step - lead) % (2 * lead)] = u32(guess)
      if @pages.get(guess / capacity) is some(page) { page.entries.prefetch(guess % capacity) }
    }

    if step < 2 * lead { continue }
    at = step - 2 * lead
    row = rows[at]
    others[other_count] = u16(at)
    guess = Int(guesses[at % (2 * lead)])
    if edit @pages.get(guess / capacity) is some(page) {
      edit entry = page.entries[guess % capacity]
      basket = entry.basket
      is_same = ((entry.key.low ^ row.key.low) | (entry.key.high ^ row.key.high)) == 0
      is_done = is_same & (basket < packing.full_from)
      is_new = is_done & (not packing.has(basket, row.code))
      changes = basket ^ ((basket <<% packing.bits) | row.code)
      entry.basket = basket ^ (changes & (0 -% u64(is_new)))
      other_count += Int(not is_done)
    } else {
      other_count += 1
    }
  }

  for at in others[..other_count] {
    row = rows[at]
    @add_row(row, (key, _) => key == row.key, (edit _) => row.key)
  }
}

simd fn Shard.add_long(edit self, rows: [Row], long_names: LongNames) {
  simd512.enable()

  // These loops only ask for memory: the buckets, then the entries, and then the names.
  if @size > 0 {
    for row in rows { @index.buckets.prefetch(@index.home(row.hash)) }
    guesses = rows.map(row => @index.guess(row.hash))
    for guess in guesses { @pages[guess / capacity].entries.prefetch(guess % capacity) }
    for guess in guesses {
      page = @pages[guess / capacity]
      page.long_names.prefetch(page.entries[guess % capacity].key)
    }
  }

  for row in rows {
    name = long_names.get(row.key)
    @add_row(
      row,
      (key, known) => key.low == row.key.low and key.is_long() and known.get(key) == name,
      (edit known) => known.add(name, row.key.low),
    )
  }
}

// The first argument picks a shard.
pub port Shards {
  add(shard: Int, batch: Batch)
}

pub locked type LockedShard { shard: Shard }

pub LockedShard is Shards {
  fn add(edit self, _shard: Int, batch: Batch) {
    @shard.reserve(batch.rows.size + batch.long_rows.size)
    for rows in batch.rows.chunks(most_rows) { @shard.add_short(rows) }
    for rows in batch.long_rows.chunks(128) { @shard.add_long(rows, batch.long_names) }
  }
}

// Purchases that one core hasn't yet added to the table. Shoppers' names have to be UTF-8.
pub type Batches { by_shard: [Batch; shard_count] }

pub fn Batches.new() -> Batches { Batches { by_shard: [Batch {}; shard_count] } }

inline fn shard_of(hash: u64) -> Int { Int((hash >> 32) % shard_count) }

pub inline fn Batches.add_short(edit self, key: Key, code: Code) {
  hash = key.hash()
  @by_shard[shard_of(hash)].rows.push(Row { key, hash: u32.wrap(hash), code })
}

pub fn Batches.add(edit self, shopper: [u8], code: Code) {
  if shopper.size <= short_size { return @add_short(Key.of_short(shopper), code) }

  name_hash = long_hash(shopper)
  hash = Key { low: name_hash, high: 0 }.hash()
  edit batch = @by_shard[shard_of(hash)]
  key = batch.long_names.add(shopper, name_hash)
  batch.long_rows.push(Row { key, hash: u32.wrap(hash), code })
}

// Adds each batch that has at least this many rows to the table.
pub fn Batches.flush(edit self, least_rows: Size = 1) {
  for shard in 0..shard_count {
    edit batch = @by_shard[shard]
    if batch.rows.size + batch.long_rows.size < least_rows { continue }
    Shards.add(shard, batch)
    batch.rows.clear()
    batch.long_rows.clear()
    batch.long_names.clear()
  }
}

pub type Table { product_count: Size, pub shards: List<LockedShard> }

// The table starts with room for `expected` shoppers, and grows if there are more.
pub fn Table.new(product_count: Size, expected: Size) -> Table {
  shards = List.filled_by(shard_count, _ => LockedShard {
    shard: Shard { packing: Packing.of(product_count), index: Index.new(expected / shard_count) },
  })

  Table { product_count, shards }
}

pub fn Table.into_history(take self) -> History {
  var pages = List<Page>()
  for edit each in @shards { pages.append(each.shard.pages.take()) }
  @shards.clear()

  // Each page is freed as its group is made, so that the two aren't both in memory.
  (product_count, packing) = (@product_count, Packing.of(@product_count))
  var groups = List.filled_by(pages.size, _ => List<Group>())
  parallel.each_index(pages.size, at => {
    groups[at].push(
      group_of(
        replace(edit pages[at], Page { entries: [], spills: [], long_names: LongNames.new() }),
        packing,
        product_count,
      )
    )
  })

  var all = List<Group>()
  for each in take groups { all.append(each) }
  History { product_count, groups: all }
}

fn group_of(take page: Page, packing: Packing, product_count: Size) -> Group {
  page.spills.sort_by_int(spill => spill.shopper)
  var memberships = List<Membership>(), next_spill = 0
  for shopper, entry in page.entries {
    packing.unpack(entry.basket, u16(shopper), edit memberships)
    while page.spills.get(next_spill) is some(spill) and spill.shopper == shopper {
      packing.unpack(spill.basket, spill.shopper, edit memberships)
      next_spill += 1
    }
  }

  Group {
    buyers: Bitmaps.of(product_count + 1, memberships),  // The last is for the unlisted products.
    shoppers: Names {
      keys: page.entries.map(entry => entry.key),
      long_names: take page.long_names,
    },
  }
}

fn Packing.unpack(self, basket: u64, shopper: u16, edit memberships: List<Membership>) {
  var rest = basket
  while rest != 0 {
    memberships.push(Membership {
      bitmap: u32(rest & ((u64(1) << @bits) - 1)) - 1,
      member: shopper,
    })

    rest >>= @bits
  }
}
