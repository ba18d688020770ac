import random

// Makes a bitmap of each list, whose numbers may repeat and be in any order.
fn bitmaps_of(lists: [List<u16>]) -> Bitmaps {
  var builder = Builder.new(lists.size)
  for bitmap, members in lists {
    for member in members { builder.add(bitmap, member) }
  }

  bitmaps = builder.take_packed(0, lists.size)
  expect builder.take_packed(0, lists.size).words.is_empty()
  bitmaps
}

fn unpacked(packed: Packed) -> Bitmap {
  var bitmap = Bitmap.empty(), repeats = Bitmap.empty()
  bitmap.add_all(packed, edit repeats)
  expect repeats.count() == 0
  bitmap
}

fn plain_count(a: [u16], b: [u16]) -> Int { Set.of(a).intersection(Set.of(b)).size }

test "a bitmap holds each number once" (numbers: List<u16>) {
  members = numbers.map(number => number % capacity)
  bitmaps = bitmaps_of([[], members + members, [capacity - 1]])
  distinct = Set.of(members).keys().sorted()
  expect bitmaps.at(1).list_outside(Bitmap.empty()) == distinct
  expect bitmaps.at(1).count() == distinct.size and unpacked(bitmaps.at(1)).count() == distinct.size
  expect bitmaps.at(0).count() == 0 and bitmaps.at(2).count() == 1
}

test "the vector counts match counts of single members, around each vector's edge" {
  size = 32 * each(0, 1, 15, 16, 17, 63, 64, 65, 200, word_count)
  var rng = random.new(u64(size))
  everyone = List.filled_by(size, member => u16(member))
  lists = [
    everyone,
    everyone.filter(_ => rng.below(2) == 0),
    everyone.filter(_ => rng.below(2) == 0),
    everyone.filter(_ => rng.below(99) == 0),
  ]
  bitmaps = bitmaps_of(lists)

  var band = Band.empty(), totals = List.filled(lists.size, [1; band_size])
  for index in 0..lists.size {
    band.set_difference(5 * index, bitmaps.at(index), Bitmap.empty())
  }

  bitmaps.count_overlaps(band, edit totals)

  for row, members in lists {
    expect bitmaps.at(row).count() == members.size and totals[row][1] == 1
    for column, others in lists {
      shared_count = plain_count(members, others)
      expect totals[row][5 * column] == 1 + shared_count
      expect bitmaps.at(row).count_outside(unpacked(bitmaps.at(column)))
        == members.size - shared_count
    }
  }
}

test "there may be no shoppers or bitmaps" {
  var totals = [[0; band_size]], band = Band.empty()
  band.set_outside(0, Bitmap.empty())
  bitmaps_of([[]]).count_overlaps(band, edit totals)
  bitmaps_of([]).count_overlaps(band, edit totals[..0])
  expect totals == [[0; band_size]]
}
