// Sets of shoppers, as one bit for each, and the vector code that counts them.
import cpu/simd
import cpu/simd512

// A bitmap covers one group of shoppers, and is small enough for the first-level cache.
pub const capacity = 8192
const word_count = capacity / 32

// Bit b of word w stands for shopper 32 * w + b. The words are 32 bits wide because AVX2 has no
// vector bit count for wider ones.
pub type Bitmap { words: [u32; word_count] }

pub fn Bitmap.empty() -> Bitmap { Bitmap { words: [0; word_count] } }

pub simd fn Bitmap.count(self) -> Int {
  var total: u32 = 0
  for word in @words { total += u32(word.count_ones()) }
  total
}

pub fn Bitmap.add_all(edit self, other: Packed) {
  for at, word in other.words { @words[other.positions[at]] |= word }
}

// Adds the members that `a` and `b` share.
pub fn Bitmap.add_shared(edit self, a: Bitmap, b: Packed) {
  for at, word in b.words {
    position = b.positions[at]
    @words[position] |= word & a.words[position]
  }
}

// A bitmap without its empty words, which for most products are most of them. `positions` ascends,
// and says where each word belongs.
pub type Packed { positions: [u8], words: [u32] } where positions.size == words.size <= word_count

pub simd fn Packed.count(self) -> Int {
  simd512.enable()

  var total: u32 = 0
  for word in @words { total += u32(word.count_ones()) }
  total
}

// Counts the members that aren't in `other`.
pub simd fn Packed.count_outside(self, other: Bitmap) -> Int {
  simd512.enable()
  simd.enable_gathers()

  var counts = [u32(0); 16], at = 0
  while at + 16 <= @words.size {
    for k in 0..16 {
      counts[k] += u32((@words[at + k] & ~other.words[@positions[at + k]]).count_ones())
    }

    at += 16
  }

  var total: u32 = 0
  for k in 0..16 { total += counts[k] }
  for i in at..@words.size {
    total += u32((@words[i] & ~other.words[@positions[i]]).count_ones())
  }

  total
}

// Returns the members that aren't in `other`, in ascending order.
pub fn Packed.list_outside(self, other: Bitmap) -> List<u16> {
  var numbers = List<u16>()
  for at, word in @words {
    position = @positions[at]
    var rest = word & ~other.words[position]
    while rest != 0 {
      numbers.push(u16(32 * Int(position) + rest.trailing_zeros()))
      rest &= rest - 1
    }
  }

  numbers
}

// Several bitmaps, interleaved so that one vector holds the same word of each.
pub const band_size = 16
pub type Band { words: [[u32; band_size]; word_count] }
pub type Lane = Int where 0 <= it < band_size

pub fn Band.empty() -> Band { Band { words: [[0; band_size]; word_count] } }

// Makes a lane hold everyone who isn't in `other`.
pub fn Band.set_outside(edit self, lane: Lane, other: Bitmap) {
  for position, word in other.words { @words[position][lane] = ~word }
}

// Makes an empty lane hold the members of `kept` that aren't in `removed`.
pub fn Band.set_difference(edit self, lane: Lane, kept: Packed, removed: Bitmap) {
  for at, word in kept.words {
    position = kept.positions[at]
    @words[position][lane] = word & ~removed.words[position]
  }
}

// Packed bitmaps, end to end. Bitmap n has the words from `starts[n]` up to `starts[n + 1]`.
pub type Bitmaps { starts: List<Size>, positions: List<u8>, words: List<u32> }

// Says that the bitmap with this index has this member.
pub data Membership { bitmap: u32, member: u16 }

// Makes `count` bitmaps. The memberships have to be in order of member, and may repeat.
pub fn Bitmaps.of(count: Size, memberships: [Membership]) -> Bitmaps {
  // A membership starts a new word unless its bitmap's previous one was in the same word.
  var cursors = List.filled(count, Cursor { end: 0, position: -1 })
  for each in memberships { _ = cursors[each.bitmap].advance(each.member / 32) }

  var starts: List<Size> = [0], size: Size = 0
  for edit cursor in cursors {
    start = size
    size += cursor.end
    starts.push(size)
    cursor = Cursor { end: start, position: -1 }
  }

  var positions = List.filled(size, u8(0)), words = List.filled(size, u32(0))
  for each in memberships {
    at = cursors[each.bitmap].advance(each.member / 32)
    positions[at] = u8(each.member / 32)
    words[at] |= u32(1) << (each.member % 32)
  }

  Bitmaps { starts, positions, words }
}

// Where a bitmap's words end so far, and the position of the last one.
type Cursor { end: Int, position: Int }

// Returns the index of the word with this position.
inline fn Cursor.advance(edit self, position: Int) -> Int {
  @end += Int(position != @position)
  @position = position
  @end - 1
}

pub inline fn Bitmaps.at(self, index: Int) -> Packed {
  (start, end) = (@starts[index], @starts[index + 1])
  Packed { positions: @positions[start..end], words: @words[start..end] }
}

// Adds to `totals[n][lane]` the number of members that bitmap n shares with that lane of the band.
pub simd fn Bitmaps.count_overlaps(self, band: Band, edit totals: [[Int; band_size]]) {
  simd512.enable()

  for index in 0..totals.size {
    bitmap = @at(index)
    var counts = [u32(0); band_size]
    for at, word in bitmap.words {
      position = bitmap.positions[at]
      for lane in 0..band_size {
        counts[lane] += u32((word & band.words[position][lane]).count_ones())
      }
    }

    edit total = totals[index]
    for lane in 0..band_size { total[lane] += counts[lane] }
  }
}
