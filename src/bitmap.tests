import random

fn bitmap_of(capacity: Size, numbers: [Size]) -> Bitmap {
  var bitmap = Bitmap.empty(capacity)
  for number in numbers { bitmap.add(number) }
  bitmap
}

fn plain_count(a: [u32], b: [u32]) -> Int {
  var total = 0
  for i in 0..a.size {
    for bit in 0..32 { total += Int((a[i] >> bit) & (b[i] >> bit) & 1) }
  }

  total
}

test "a bitmap holds each number once" (numbers: List<u8>) {
  bitmap = bitmap_of(256, numbers.map(number => Int(number)))
  distinct = Set.of(numbers).keys().sorted()
  expect bitmap.list() == distinct.map(number => Int(number))
  expect bitmap.count() == distinct.size
}

test "a full bitmap has nothing past its capacity" (capacity: u8) {
  expect Bitmap.full(capacity).list() == List.filled_by(capacity, number => number)
}

test "the vector count matches a count of single bits, around each block's edge" {
  size = each(0, 1, 63, 64, 65, 127, 128, 200, 1023, 1024)
  var rng = random.new(u64(size))
  a = List.filled_by(size, _ => u32(rng.below(1 << 32)))
  b = List.filled_by(size, _ => u32(rng.below(1 << 32)))
  full = List.filled(size, u32.max_value())
  expect count_tile(a, b) == plain_count(a, b)
  expect count_tile(a, full) == plain_count(a, full)
  expect count_tile(full, full) == 32 * size
}

test "overlaps are counted across tiles and bands" {
  capacity = 2 * 32 * tile_words + 77
  multiples_of = List.filled_by(band_rows + 2, k => {
    bitmap_of(capacity, List.filled_by(capacity.ceil_div(k + 2), i => i * (k + 2)))
  })

  counts = count_overlaps(multiples_of, multiples_of[..3])
  for row, bitmap in multiples_of {
    expect bitmap.count() == capacity.ceil_div(row + 2)
    for column in 0..3 {
      common_step = (row + 2) * (column + 2) / (row + 2).gcd(column + 2)
      expect counts[row][column] == capacity.ceil_div(common_step)
    }
  }
}

test "there may be no shoppers, rows or columns" {
  nobody = Bitmap.empty(0)
  expect count_overlaps([nobody], [nobody]) == [[0]]
  expect count_overlaps([], [nobody]).is_empty()
  expect count_overlaps([nobody], [])[0].is_empty()
}
