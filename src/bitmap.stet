// Sets of shoppers, as one bit for each, and the vector code that counts them.
part proofs/bitmap

import masks
import cpu/simd
import cpu/simd512

// A bitmap covers one group of shoppers, and is small enough for the first-level cache.
pub const capacity = 8192
const word_count = capacity / 32

// Every number that a bitmap could hold. A plain count tries each of them in turn.
pub spec fn numbers() -> List<Int> { range_list(0, capacity) }

// Bit b of word w stands for shopper 32 * w + b. The words are 32 bits wide because AVX2 has no
// vector bit count for wider ones.
pub type Bitmap { words: [u32; word_count] }

pub spec fn Bitmap.has(self, number: Int) -> Bool {
  0 <= number < capacity and has_bit32(@words[number / 32], number % 32)
}

pub fn Bitmap.empty() -> Bitmap {
  claim every number in 0..capacity { not result.has(number) }

  Bitmap { words: [0; word_count] }
}

pub simd fn Bitmap.count(self) -> Int {
  claim never panics
  claim result == numbers().count(number => @has(number))

  proof count_by_words(@words, number => @has(number))

  var total: u32 = 0
  for at, word in @words {
    invariant total == ones_in(@words[..at])

    total += u32(word.count_ones())
  }

  total
}

// Adds the members of `other`, and adds those that it already had to `repeats`.
pub simd fn Bitmap.add_all(edit self, other: Packed, edit repeats: Bitmap) {
  claim never panics
  claim every number in 0..capacity {
    @has(number) == ((old self).has(number) or other.has(number))
  }

  claim every number in 0..capacity {
    repeats.has(number)
      == ((old repeats).has(number) or ((old self).has(number) and other.has(number)))
  }

  // The best sellers have no empty word, which makes this a vector loop.
  if other.words.size == word_count {
    proof full_positions(other.positions)
    for position, word in other.words {
      invariant has_added(other, position, old self, self, old repeats, repeats)

      repeats.words[position] |= word & @words[position]
      @words[position] |= word
    }

    proof added_all(other, old self, self, old repeats, repeats)
    return
  }

  for at, word in other.words {
    invariant has_added(other, other.start_of(at), old self, self, old repeats, repeats)

    position = other.positions[at]
    repeats.words[position] |= word & @words[position]
    @words[position] |= word
  }

  proof added_all(other, old self, self, old repeats, repeats)
}

// A bitmap without its empty words, which for most products are most of them. `positions` ascends,
// and says where each word belongs.
pub type Packed { positions: [u8], words: [u32] } where positions.size == words.size <= word_count
  claim ascends(@positions)

spec fn ascends(positions: [u8]) -> Bool {
  every j in 0..positions.size {
    every i in 0..j { positions[i] < positions[j] }
  }
}

spec fn word_at(positions: [u8], words: [u32], position: Int) -> u32 {
  opaque

  require positions.size == words.size
  claim if ascends(positions) {
    every at in 0..positions.size {
      if positions[at] == position { result == words[at] }
    }
  }

  claim result == 0 or any at in 0..positions.size { positions[at] == position }

  if positions.find_where(each => each == position) is some(at) { words[at] } else { 0 }
}

spec fn is_packed_in(positions: [u8], words: [u32], number: Int) -> Bool {
  require positions.size == words.size

  0 <= number < capacity and has_bit32(word_at(positions, words, number / 32), number % 32)
}

pub spec fn Packed.has(self, number: Int) -> Bool { is_packed_in(@positions, @words, number) }

pub simd fn Packed.count(self) -> Int {
  claim result == numbers().count(number => @has(number))

  simd512.enable()
  proof count_by_packed_words(self, @words, number => @has(number))

  var total: u32 = 0
  for word in @words { total += u32(word.count_ones()) }
  total
}

// Counts the members that aren't in `other`.
pub simd fn Packed.count_outside(self, other: Bitmap) -> Int {
  claim never panics
  claim result == numbers().count(number => @has(number) and not other.has(number))

  simd512.enable()
  simd.enable_gathers()

  spec kept = @words_outside(other)
  proof count_by_packed_words(self, kept, number => @has(number) and not other.has(number))

  var counts = [u32(0); 16], at = 0
  while at + 16 <= @words.size {
    invariant at <= @words.size and counts.sum() == ones_in(kept[..at])

    for k in 0..16 {
      invariant counts.sum() == ones_in(kept[..at + k])

      counts[k] += u32((@words[at + k] & ~other.words[@positions[at + k]]).count_ones())
    }

    at += 16
  }

  var total: u32 = 0
  for k in 0..16 { total += counts[k] }
  for i in at..@words.size {
    invariant total == ones_in(kept[..i])

    total += u32((@words[i] & ~other.words[@positions[i]]).count_ones())
  }

  total
}

// Returns the members that aren't in `other`, in ascending order.
pub simd fn Packed.list_outside(self, other: Bitmap) -> List<u16> {
  claim widened(result) == numbers().filter(number => @has(number) and not other.has(number))

  var listed = List.filled(@count_outside(other) + 4, u16(0)), size: Size = 0
  for at, word in @words {
    invariant size <= listed.size
      and widened(listed[..size]) == @outside_below(other, 32 * @start_of(at))

    position = @positions[at]
    count = list_bits(word & ~other.words[position], position, edit listed[size..])
    proof list_one_word(self, other, at)
    size += count
  }

  proof skip_gap(self, other, @words.size, word_count)
  listed.truncate(size)
  listed
}

pub spec fn widened(members: [u16]) -> List<Int> { members.map(member => Int(member)) }

// Writes the members that one word stands for, and returns how many there are. It may overwrite
// four items after them.
inline fn list_bits(word: u32, position: u8, edit listed: [u16]) -> Size {
  claim result <= listed.size and widened(listed[..result]) == set_bits(word, 32 * position)

  var rest = word, size: Size = 0

  // Writing four, however many there are, saves a branch that would be hard to predict.
  loop {
    invariant size <= listed.size
    invariant widened(listed[..size]) + set_bits(rest, 32 * position)
      == set_bits(word, 32 * position)

    spec before = listed[..size]
    count = take_four_bits(edit rest, position, edit listed[size..size + 4])
    prove widened(listed[..size + count]) == widened(before) + widened(listed[size..size + count])
    size += count
    if rest == 0 { return size }
  }
}

inline fn take_four_bits(edit rest: u32, position: u8, edit four: [u16]) -> Size {
  require four.size == 4
  claim result <= 4
    and widened(four[..result]) + set_bits(rest, 32 * position) == set_bits(old rest, 32 * position)

  count = min(rest.count_ones(), 4)
  spec all = set_bits(rest, 32 * position)
  for k in 0..4 {
    invariant set_bits(rest, 32 * position) == all[min(k, count)..]
    invariant every done in 0..min(k, count) { four[done] == all[done] }

    four[k] = u16(32 * Int(position) + rest.trailing_zeros())
    rest &= rest -% 1
  }

  count
}

// Several bitmaps, interleaved so that one vector holds the same word of each.
pub const band_size = 16
pub type Band { words: [[u32; band_size]; word_count] }
pub type Lane = Int where 0 <= it < band_size

pub spec fn Band.has(self, lane: Int, number: Int) -> Bool {
  0 <= lane < band_size
    and 0 <= number < capacity
    and has_bit32(@words[number / 32][lane], number % 32)
}

// A lane's words are all 0.
pub spec fn Band.is_unused(self, lane: Lane) -> Bool {
  every position in 0..word_count { @words[position][lane] == 0 }
}

// The two bands differ only in this lane.
pub spec fn Band.is_same_except(self, other: Band, lane: Lane) -> Bool {
  every position in 0..word_count {
    every each in 0..band_size {
      each == lane or @words[position][each] == other.words[position][each]
    }
  }
}

pub fn Band.empty() -> Band {
  claim every lane in 0..band_size { result.is_unused(lane) }

  Band { words: [[0; band_size]; word_count] }
}

// Makes a lane hold everyone who isn't in `other`.
pub fn Band.set_outside(edit self, lane: Lane, other: Bitmap) {
  claim every number in 0..capacity { @has(lane, number) == not other.has(number) }
  claim @is_same_except(old self, lane)

  for position, word in other.words { @words[position][lane] = ~word }
}

// Makes an empty lane hold the members of `kept` that aren't in `removed`.
pub fn Band.set_difference(edit self, lane: Lane, kept: Packed, removed: Bitmap) {
  proved require @is_unused(lane)
  claim every number in 0..capacity {
    @has(lane, number) == (kept.has(number) and not removed.has(number))
  }

  claim @is_same_except(old self, lane)

  for at, word in kept.words {
    invariant every each in 0..word_count {
      @words[each][lane]
        == if each < kept.start_of(at) { kept.word(each) & ~removed.words[each] } else { 0 }
    }

    position = kept.positions[at]
    @words[position][lane] = word & ~removed.words[position]
  }
}

// Packed bitmaps, end to end. Bitmap n has the words from `starts[n]` up to `starts[n + 1]`.
pub type Bitmaps { starts: List<Size>, positions: List<u8>, words: List<u32> }
  claim @positions.size == @words.size
  claim every index in 0..@starts.size - 1 {
    @starts[index] <= @starts[index + 1] <= @words.size
      and @starts[index + 1] - @starts[index] <= word_count
      and ascends(@positions[@starts[index]..@starts[index + 1]])
  }

pub inline fn Bitmaps.size(self) -> Int { @starts.size - 1 }

pub spec fn Bitmaps.has(self, index: Int, number: Int) -> Bool {
  opaque

  claim if result { 0 <= index < @size() and 0 <= number < capacity }

  0 <= index < @size()
    and is_packed_in(
      @positions[@starts[index]..@starts[index + 1]],
      @words[@starts[index]..@starts[index + 1]],
      number,
    )
}

// Whole bitmaps, to add members to in any order before they're packed.
pub type Builder { bitmaps: List<Bitmap> }

pub type Member = Int where 0 <= it < capacity

pub spec fn Builder.size(self) -> Int { @bitmaps.size }

pub spec fn Builder.has(self, index: Int, number: Int) -> Bool {
  0 <= index < @bitmaps.size and @bitmaps[index].has(number)
}

pub fn Builder.new(count: Size) -> Builder {
  claim result.size() == count
  claim every index in 0..count {
    every number in 0..capacity { not result.has(index, number) }
  }

  Builder { bitmaps: List.filled(count, Bitmap.empty()) }
}

pub inline fn Builder.add(edit self, bitmap: Int, member: Member) {
  claim @size() == (old self).size()
  claim every index in 0..@size() {
    every number in 0..capacity {
      @has(index, number)
        == ((old self).has(index, number) or (index == bitmap and number == member))
    }
  }

  @bitmaps[bitmap].words[member / 32] |= u32(1) << (member % 32)
}

// Packs the bitmaps from `first` up to `end`, and leaves them empty.
pub simd fn Builder.take_packed(edit self, first: Size, end: Size) -> Bitmaps {
  require first <= end <= @bitmaps.size
  claim result.size() == end - first and @size() == (old self).size()
  claim every index in 0..end - first {
    every number in 0..capacity {
      result.has(index, number) == (old self).has(first + index, number)
    }
  }

  claim every index in first..end {
    every number in 0..capacity { not @has(index, number) }
  }

  simd512.enable()

  var occupied = List<Occupied>(), size: Size = 0
  occupied.reserve_exact(end - first)
  for index in 0..end - first {
    invariant occupied.size == index
    invariant every n in 0..index { marks_words(occupied[n], @bitmaps[first + n]) }

    marks = @bitmaps[first + index].occupied()
    occupied.push(marks)
    for mask in marks { size += mask.count_ones() }
  }

  var positions = List.filled(size, u8(0)), words = List.filled(size, u32(0))
  var starts: List<Size> = [0], next: Size = 0
  starts.reserve_exact(end - first)
  for index, marks in occupied {
    invariant starts.size == index + 1 and starts[index] == next and next <= size
    invariant every n in 0..index {
      starts[n] <= starts[n + 1] <= next
        and packs(
          positions[starts[n]..starts[n + 1]],
          words[starts[n]..starts[n + 1]],
          (old @bitmaps)[first + n],
        )
    }

    count = @bitmaps[first + index].move_words(marks, edit positions[next..], edit words[next..])
    next += count
    starts.push(next)
  }

  Bitmaps { starts, positions, words }
}

// Each mask says which of 64 words of a bitmap aren't empty.
type Occupied = [u64; word_count / 64]

inline fn Bitmap.occupied(self) -> Occupied {
  claim marks_words(result, self)

  var marks = [u64(0); word_count / 64]
  for block in 0..marks.size {
    marks[block] = masks.bitmask_x64(k => @words[64 * block + k] != 0)
  }

  marks
}

// Moves the words that aren't empty to the start of `words`, and returns how many there are.
inline fn Bitmap.move_words(
  edit self,
  marks: Occupied,
  edit positions: [u8],
  edit words: [u32],
) -> Size {
  proved require marks_words(marks, self)
  claim result <= positions.size and result <= words.size
  claim packs(positions[..result], words[..result], old self) and @is_zero()

  var next: Size = 0
  for block, mask in marks {
    var rest = mask
    spec var from = 0
    while rest != 0 {
      invariant 0 <= from <= 64 and next <= positions.size and next <= words.size
      invariant every k in 0..64 {
        has_bit(rest, k) == (k >= from and (old self).words[64 * block + k] != 0)
      }

      invariant has_moved(old self, self, positions[..next], words[..next], 64 * block + from)

      position = u8(64 * block + masks.first_set_bit(rest))
      (positions[next], words[next]) = (position, replace(edit @words[position], 0))
      next += 1
      spec from = masks.first_set_bit(rest) + 1
      rest = masks.clear_first_set_bit(rest)
    }
  }

  next
}

pub inline fn Bitmaps.at(self, index: Int) -> Packed {
  claim every number in 0..capacity { result.has(number) == @has(index, number) }

  (start, end) = (@starts[index], @starts[index + 1])
  Packed { positions: @positions[start..end], words: @words[start..end] }
}

// Adds to `totals[n][lane]` the number of members that bitmap n shares with that lane of the band.
pub simd fn Bitmaps.count_overlaps(self, band: Band, edit totals: [[Int; band_size]]) {
  proved require totals.size <= @size() and are_small(totals)
  claim never panics
  claim every index in 0..totals.size {
    every lane in 0..band_size {
      totals[index][lane] == (old totals)[index][lane] + @overlap(index, band, lane)
    }
  }

  simd512.enable()

  for index in 0..totals.size {
    invariant every n in index..totals.size { totals[n] == (old totals)[n] }

    counts = @at(index).count_in_lanes(band)
    edit total = totals[index]
    for lane in 0..band_size { total[lane] += counts[lane] }
  }
}

// Adding two such totals can't overflow.
pub spec fn are_small(totals: [[Int; band_size]]) -> Bool {
  every index in 0..totals.size {
    every lane in 0..band_size { 0 <= totals[index][lane] <= 1 << 61 }
  }
}

pub spec fn Bitmaps.overlap(self, index: Int, band: Band, lane: Int) -> Int {
  numbers().count(number => @has(index, number) and band.has(lane, number))
}

inline fn Packed.count_in_lanes(self, band: Band) -> [u32; band_size] {
  claim never panics
  claim every lane in 0..band_size {
    result[lane] == numbers().count(number => @has(number) and band.has(lane, number))
  } by {
    count_by_packed_words(
      self,
      @words_in_lane(band, lane),
      number => @has(number) and band.has(lane, number),
    )
  }

  var counts = [u32(0); band_size]
  for at, word in @words {
    invariant every lane in 0..band_size {
      counts[lane] == ones_in(@words_in_lane(band, lane)[..at])
    }

    position = @positions[at]
    for lane in 0..band_size {
      counts[lane] += u32((word & band.words[position][lane]).count_ones())
    }
  }

  counts
}
