// Why counting the bits of words gives a plain count of members.
part of bitmap

spec fn ones_in(words: [u32]) -> Int { words.sum(word => word.count_ones()) }

spec fn Packed.words_outside(self, other: Bitmap) -> List<u32> {
  claim result.size == @words.size
  claim every at in 0..@words.size { result[at] == @words[at] & ~other.words[@positions[at]] }

  range_list(0, @words.size).map(at => @words[at] & ~other.words[@positions[at]])
}

proof fn count_in_word(word: u32, first: Int, size: Int, is_member: fn(Int) -> Bool) {
  require 0 <= size <= 32
  require every number in first..first + 32 { is_member(number) == has_bit32(word, number - first) }
  claim range_list(first, first + size).count(is_member) + (u64(word) >> size).count_ones()
    == word.count_ones()

  if size > 0 {
    count_in_word(word, first, size - 1, is_member)
    prove (u64(word) >> (size - 1)).count_ones()
      == Int(has_bit32(word, size - 1)) + (u64(word) >> size).count_ones() by bits
  }
}

proof fn count_by_words(words: [u32], is_member: fn(Int) -> Bool) {
  require every number in 0..32 * words.size {
    is_member(number) == has_bit32(words[number / 32], number % 32)
  }

  claim range_list(0, 32 * words.size).count(is_member) == ones_in(words)
  decreases words.size

  if words.size > 0 {
    last = words.size - 1
    count_by_words(words[..last], is_member)
    count_in_word(words[last], 32 * last, 32, is_member)
  }
}

// The words at `positions`, with zeros between them, up to `size`.
proof fn ones_without_gaps(whole: [u32], positions: [u8], words: [u32]) {
  require positions.size == words.size, ascends(positions)
  require every at in 0..positions.size {
    positions[at] < whole.size and whole[positions[at]] == words[at]
  }

  require every position in 0..whole.size {
    whole[position] == 0 or any at in 0..positions.size { positions[at] == position }
  }

  claim ones_in(whole) == ones_in(words)
  decreases whole.size

  if whole.size > 0 {
    last = whole.size - 1
    if positions.size > 0 and positions[positions.size - 1] == last {
      ones_without_gaps(whole[..last], positions[..positions.size - 1], words[..words.size - 1])
    } else {
      ones_without_gaps(whole[..last], positions, words)
    }
  }
}

// `kept` has, for each word of a packed bitmap, the bits of it that pass the test.
proof fn count_by_packed_words(packed: Packed, kept: [u32], is_member: fn(Int) -> Bool) {
  require kept.size == packed.words.size
  require every number in 0..capacity {
    if is_member(number) { packed.has(number) }
  }

  require every at in 0..kept.size {
    every number in 0..capacity {
      if number / 32 == packed.positions[at] {
        is_member(number) == has_bit32(kept[at], number % 32)
      }
    }
  }

  claim numbers().count(is_member) == ones_in(kept)

  whole = range_list(0, word_count)
    .map(position => if packed.positions.find_where(each => each == position) is some(at) {
      kept[at]
    } else {
      u32(0)
    })

  count_by_words(whole, is_member)
  ones_without_gaps(whole, packed.positions, kept)
}

spec fn Bitmap.is_zero(self) -> Bool {
  every position in 0..word_count { @words[position] == 0 }
}

spec fn marks_words(marks: Occupied, bitmap: Bitmap) -> Bool {
  every position in 0..word_count {
    has_bit(marks[position / 64], position % 64) == (bitmap.words[position] != 0)
  }
}

// These are a bitmap's words, packed.
spec fn packs(positions: [u8], words: [u32], bitmap: Bitmap) -> Bool {
  positions.size == words.size <= word_count
    and ascends(positions)
    and every position in 0..word_count {
      word_at(positions, words, position) == bitmap.words[position]
    }
}

// The words before `end` have been packed and cleared, and the rest are as they were.
spec fn has_moved(before: Bitmap, now: Bitmap, positions: [u8], words: [u32], end: Int) -> Bool {
  positions.size == words.size <= end
    and ascends(positions)
    and (every at in 0..positions.size {
      positions[at] < end and words[at] == before.words[positions[at]]
    })
    and (every position in 0..word_count {
      if position < end {
        now.words[position] == 0
          and (before.words[position] == 0
            or any at in 0..positions.size { positions[at] == position })
      } else {
        now.words[position] == before.words[position]
      }
    })
}

spec fn Packed.words_in_lane(self, band: Band, lane: Int) -> List<u32> {
  opaque

  require 0 <= lane < band_size
  claim result.size == @words.size
  claim every at in 0..@words.size { result[at] == @words[at] & band.words[@positions[at]][lane] }

  range_list(0, @words.size).map(at => @words[at] & band.words[@positions[at]][lane])
}

spec fn Packed.word(self, position: Int) -> u32 { word_at(@positions, @words, position) }

// The position after the first `count` words that aren't empty.
spec fn Packed.start_of(self, count: Int) -> Int {
  if 0 < count <= @positions.size { @positions[count - 1] + 1 } else { 0 }
}

proof fn room_between(positions: [u8], i: Int, j: Int) {
  require ascends(positions), 0 <= i <= j < positions.size
  claim positions[j] - positions[i] >= j - i
  decreases j

  if i < j { room_between(positions, i, j - 1) }
}

proof fn full_positions(positions: [u8]) {
  require ascends(positions), positions.size == word_count
  claim every at in 0..word_count { positions[at] == at } by { room_between(positions, 0, at) }
}

// `add_all` has done the words before `end`, and no others.
spec fn has_added(
  other: Packed,
  end: Int,
  before: Bitmap,
  now: Bitmap,
  repeats_before: Bitmap,
  repeats: Bitmap,
) -> Bool {
  every position in 0..word_count {
    if position < end {
      now.words[position] == before.words[position] | other.word(position)
        and repeats.words[position]
          == repeats_before.words[position] | (other.word(position) & before.words[position])
    } else {
      now.words[position] == before.words[position]
        and repeats.words[position] == repeats_before.words[position]
    }
  }
}

proof fn added_all(
  other: Packed,
  before: Bitmap,
  now: Bitmap,
  repeats_before: Bitmap,
  repeats: Bitmap,
) {
  require has_added(other, word_count, before, now, repeats_before, repeats)
  claim every number in 0..capacity { now.has(number) == (before.has(number) or other.has(number)) }
  claim every number in 0..capacity {
    repeats.has(number)
      == (repeats_before.has(number) or (before.has(number) and other.has(number)))
  }
}

// The members that a word stands for, in the order that its bits are taken.
spec fn set_bits(word: u32, first: Int) -> List<Int> {
  decreases word
  claim result.size == word.count_ones()

  if word == 0 {
    []
  } else {
    [first + word.trailing_zeros()] + set_bits(word & (word -% 1), first)
  }
}

proof fn none_pass(from: Int, to: Int, is_member: fn(Int) -> Bool) {
  require every number in from..to { not is_member(number) }
  claim range_list(from, to).filter(is_member).is_empty()
}

proof fn set_bits_are_members(word: u32, first: Int, from: Int, is_member: fn(Int) -> Bool) {
  require 0 <= from <= word.trailing_zeros()
  require every number in first + from..first + 32 {
    is_member(number) == has_bit32(word, number - first)
  }

  claim set_bits(word, first) == range_list(first + from, first + 32).filter(is_member)
  decreases word

  lowest = word.trailing_zeros()
  prove every k in 0..32 { k >= lowest or not has_bit32(word, k) } by bits
  none_pass(first + from, first + lowest, is_member)
  if word != 0 {
    rest = word & (word -% 1)
    prove has_bit32(word, lowest) and lowest < rest.trailing_zeros() by bits
    prove every k in 0..32 { k <= lowest or has_bit32(rest, k) == has_bit32(word, k) } by bits
    set_bits_are_members(rest, first, lowest + 1, is_member)
    range_list_join(first + from, first + lowest, first + lowest + 1)
    range_list_join(first + from, first + lowest + 1, first + 32)
  }
}

spec fn Packed.outside_below(self, other: Bitmap, end: Int) -> List<Int> {
  range_list(0, end).filter(number => @has(number) and not other.has(number))
}

proof fn skip_gap(packed: Packed, other: Bitmap, at: Int, end: Int) {
  require 0 <= at <= packed.words.size
  require end == if at < packed.words.size { Int(packed.positions[at]) } else { word_count }
  claim packed.outside_below(other, 32 * end)
    == packed.outside_below(other, 32 * packed.start_of(at))

  none_pass(
    32 * packed.start_of(at),
    32 * end,
    number => packed.has(number) and not other.has(number),
  )
  range_list_join(0, 32 * packed.start_of(at), 32 * end)
}

proof fn list_one_word(packed: Packed, other: Bitmap, at: Int) {
  require 0 <= at < packed.words.size

  spec position = packed.positions[at]
  spec word = packed.words[at] & ~other.words[position]
  claim packed.outside_below(other, 32 * packed.start_of(at + 1))
    == packed.outside_below(other, 32 * packed.start_of(at)) + set_bits(word, 32 * position)

  skip_gap(packed, other, at, position)
  set_bits_are_members(
    word,
    32 * position,
    0,
    number => packed.has(number) and not other.has(number),
  )
  range_list_join(0, 32 * position, 32 * position + 32)
}
