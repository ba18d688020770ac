// Sets of shoppers, as one bit for each, and the vector code that counts them.
import masks
import cpu/simd
import cpu/simd512

// A bitmap covers one group of shoppers, and is small enough for the first-level cache.
pub const capacity = 8192
const word_count = capacity / 32

// Bit b of word w stands for shopper 32 * w + b. The words are 32 bits wide because AVX2 has no
// vector bit count for wider ones.
pub type Bitmap { words: [u32; word_count] }

pub fn Bitmap.empty() -> Bitmap { Bitmap { words: [0; word_count] } }

pub simd fn Bitmap.count(self) -> Int {
  var total: u32 = 0
  for word in @words { total += u32(word.count_ones()) }
  total
}

// Adds the members of `other`, and adds those that it already had to `repeats`.
pub simd fn Bitmap.add_all(edit self, other: Packed, edit repeats: Bitmap) {
  // The best sellers have no empty word, which makes this a vector loop.
  if other.words.size == word_count {
    for position, word in other.words {
      repeats.words[position] |= word & @words[position]
      @words[position] |= word
    }

    return
  }

  for at, word in other.words {
    position = other.positions[at]
    repeats.words[position] |= word & @words[position]
    @words[position] |= word
  }
}

// A bitmap without its empty words, which for most products are most of them. `positions` ascends,
// and says where each word belongs.
pub type Packed { positions: [u8], words: [u32] } where positions.size == words.size <= word_count

pub simd fn Packed.count(self) -> Int {
  simd512.enable()

  var total: u32 = 0
  for word in @words { total += u32(word.count_ones()) }
  total
}

// Counts the members that aren't in `other`.
pub simd fn Packed.count_outside(self, other: Bitmap) -> Int {
  simd512.enable()
  simd.enable_gathers()

  var counts = [u32(0); 16], at = 0
  while at + 16 <= @words.size {
    for k in 0..16 {
      counts[k] += u32((@words[at + k] & ~other.words[@positions[at + k]]).count_ones())
    }

    at += 16
  }

  var total: u32 = 0
  for k in 0..16 { total += counts[k] }
  for i in at..@words.size {
    total += u32((@words[i] & ~other.words[@positions[i]]).count_ones())
  }

  total
}

// Returns the members that aren't in `other`, in ascending order.
pub simd fn Packed.list_outside(self, other: Bitmap) -> List<u16> {
  var numbers = List.filled(@count_outside(other) + 4, u16(0)), size = 0
  for at, word in @words {
    position = @positions[at]
    var rest = word & ~other.words[position]

    // Writing four, however many there are, saves a branch that would be hard to predict.
    loop {
      edit four = numbers[size..size + 4]
      size += min(rest.count_ones(), 4)
      for k in 0..4 {
        four[k] = u16(32 * Int(position) + rest.trailing_zeros())
        rest &= rest -% 1
      }

      if rest == 0 { break }
    }
  }

  numbers.truncate(size)
  numbers
}

// Several bitmaps, interleaved so that one vector holds the same word of each.
pub const band_size = 16
pub type Band { words: [[u32; band_size]; word_count] }
pub type Lane = Int where 0 <= it < band_size

pub fn Band.empty() -> Band { Band { words: [[0; band_size]; word_count] } }

// Makes a lane hold everyone who isn't in `other`.
pub fn Band.set_outside(edit self, lane: Lane, other: Bitmap) {
  for position, word in other.words { @words[position][lane] = ~word }
}

// Makes an empty lane hold the members of `kept` that aren't in `removed`.
pub fn Band.set_difference(edit self, lane: Lane, kept: Packed, removed: Bitmap) {
  for at, word in kept.words {
    position = kept.positions[at]
    @words[position][lane] = word & ~removed.words[position]
  }
}

// Packed bitmaps, end to end. Bitmap n has the words from `starts[n]` up to `starts[n + 1]`.
pub type Bitmaps { starts: List<Size>, positions: List<u8>, words: List<u32> }

// Whole bitmaps, to add members to in any order before they're packed.
pub type Builder { bitmaps: List<Bitmap> }

pub type Member = Int where 0 <= it < capacity

pub fn Builder.new(count: Size) -> Builder {
  Builder { bitmaps: List.filled(count, Bitmap.empty()) }
}

pub inline fn Builder.add(edit self, bitmap: Int, member: Member) {
  @bitmaps[bitmap].words[member / 32] |= u32(1) << (member % 32)
}

// Packs the bitmaps from `first` up to `end`, and leaves them empty.
pub simd fn Builder.take_packed(edit self, first: Size, end: Size) -> Bitmaps {
  simd512.enable()

  // Each mask says which of 64 words aren't empty.
  masks_per_bitmap = word_count / 64
  var occupied = List<u64>(), starts: List<Size> = [0], size: Size = 0
  occupied.reserve_exact((end - first) * masks_per_bitmap)
  starts.reserve_exact(end - first)
  for bitmap in @bitmaps[first..end] {
    for block in 0..masks_per_bitmap {
      mask = masks.bitmask_x64(k => bitmap.words[64 * block + k] != 0)
      occupied.push(mask)
      size += mask.count_ones()
    }

    starts.push(size)
  }

  var positions = List.filled(size, u8(0)), words = List.filled(size, u32(0)), next = 0
  for at, mask in occupied {
    edit bitmap = @bitmaps[first + at / masks_per_bitmap]
    var rest = mask
    while rest != 0 {
      position = u8.wrap(64 * at + rest.trailing_zeros())
      (positions[next], words[next]) = (position, replace(edit bitmap.words[position], 0))
      next += 1
      rest &= rest - 1
    }
  }

  Bitmaps { starts, positions, words }
}

pub inline fn Bitmaps.at(self, index: Int) -> Packed {
  (start, end) = (@starts[index], @starts[index + 1])
  Packed { positions: @positions[start..end], words: @words[start..end] }
}

// Adds to `totals[n][lane]` the number of members that bitmap n shares with that lane of the band.
pub simd fn Bitmaps.count_overlaps(self, band: Band, edit totals: [[Int; band_size]]) {
  simd512.enable()

  for index in 0..totals.size {
    bitmap = @at(index)
    var counts = [u32(0); band_size]
    for at, word in bitmap.words {
      position = bitmap.positions[at]
      for lane in 0..band_size {
        counts[lane] += u32((word & band.words[position][lane]).count_ones())
      }
    }

    edit total = totals[index]
    for lane in 0..band_size { total[lane] += counts[lane] }
  }
}
