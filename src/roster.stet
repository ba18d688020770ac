// Sorts a long list of shoppers by name, and prints it.
//
// It's a sample sort. A few names are picked to divide the rest into sections. All cores deal the
// names into those, and then each section is sorted and worded while it's in one core's cache.
import parallel
import printf { replace_control_chars }
import sorted/numbers
import ./history { History }
import ./names { Rank }

pub const usual_section_size = 4096
const most_levels = 8  // A section's number fits in a byte.
const samples_per_section = 8
const groups_per_part = 24
const lead = 48  // How many names ahead to ask for memory.

// The names that divide the sections, as a complete binary tree whose root is at 1.
type Dividers { levels: Int where 0 <= it <= most_levels, tree: [Rank; 1 << most_levels] }

fn Dividers.of(history: History, picks: [List<u16>], section_size: Size) -> Dividers {
  count = picks.sum(shoppers => shoppers.size)
  levels = min((count / section_size).bit_width(), most_levels)
  var tree = [i128(0); 1 << most_levels]
  if levels == 0 { return Dividers { levels, tree } }

  step = max(count / (samples_per_section << levels), 1)
  var samples = List<Rank>(), next = 0
  for group, shoppers in picks {
    while next < shoppers.size {
      samples.push(history.groups[group].shoppers.rank(shoppers[next]))
      next += step
    }

    next -= shoppers.size
  }

  samples.sort()
  for level in 0..levels {
    for node in 0..1 << level {
      tree[(1 << level) + node] = samples[((2 * node + 1) * samples.size) >> (level + 1)]
    }
  }

  Dividers { levels, tree }
}

// Goes a level at a time, so that no comparison waits for the one before it.
fn Dividers.sections_of(self, ranks: [Rank]) -> List<u8> {
  var sections = List.filled(ranks.size, u8(0))
  for level in 0..@levels {
    nodes = @tree[1 << level..]
    for at, rank in ranks {
      sections[at] = 2 * sections[at] + u8(rank >= nodes[sections[at]])
    }
  }

  sections
}

// The names from some of the groups, by section. A short name is kept as just its rank.
type Part { starts: List<Size>, ranks: List<Rank>, long_names: List<List<Text>> }

fn Part.of(history: History, picks: [List<u16>], first_group: Int, dividers: Dividers) -> Part {
  section_count = 1 << dividers.levels
  var ranks = List<Rank>(), long_names = List.filled(section_count, List<Text>())
  ranks.reserve_exact(picks.sum(shoppers => shoppers.size))
  for offset, shoppers in picks {
    known = history.groups[first_group + offset].shoppers
    for shopper in shoppers.first_items(lead) { known.keys.prefetch(shopper) }
    for at, shopper in shoppers {
      if at + lead < shoppers.size { known.keys.prefetch(shoppers[at + lead]) }
      key = known.keys[shopper]
      if key.is_long() {
        long_names[dividers.sections_of([known.rank(shopper)])[0]].push(known.text(shopper))
      } else {
        ranks.push(key.short_rank())
      }
    }
  }

  sections = dividers.sections_of(ranks)
  var starts: List<Size> = List.filled(section_count + 1, 0)
  for section in sections { starts[Int(section) + 1] += 1 }
  for section in 0..section_count { starts[section + 1] += starts[section] }

  var ends = copy starts, dealt = List.filled(ranks.size, i128(0))
  for at, rank in ranks {
    edit end = ends[sections[at]]
    dealt[end] = rank
    end += 1
  }

  Part { starts, ranks: dealt, long_names }
}

// Some shoppers, dealt into sections whose names come in order.
pub type Roster { pub readonly section_count: Size, parts: List<Part> }

// `picks` has the positions of the shoppers in each group.
pub fn Roster.of(history: History, picks: [List<u16>], section_size: Size) -> Roster {
  dividers = Dividers.of(history, picks, section_size)
  parts = parallel.filled_by(picks.size.ceil_div(groups_per_part), part => {
    Part.of(history, picks.chunk_up_to(part, groups_per_part), part * groups_per_part, dividers)
  })

  Roster { section_count: 1 << dividers.levels, parts }
}

// Returns an indented line for each name of a section, in the byte order of the names.
pub fn Roster.lines(self, section: Int) -> List<u8> {
  var ranks = List<Rank>(), texts = List<Str>()
  ranks.reserve_exact(@parts.sum(part => part.starts[section + 1] - part.starts[section]))
  for part in @parts {
    ranks.extend(part.ranks[part.starts[section]..part.starts[section + 1]])
    for name in part.long_names[section] { texts.push(name) }
  }

  if texts.is_empty() { return short_lines(sorted_ranks(ranks)) }

  short_texts = ranks.map(names.text_of)
  for name in short_texts { texts.push(name) }
  texts.sort_by(name => name)
  var lines = List<u8>()
  for name in texts { lines.extend(line_of(name)) }
  lines
}

fn line_of(name: Str) -> Text { "  {replace_control_chars(name)}\n" }

fn short_lines(ranks: [Rank]) -> List<u8> {
  usual_line = 3 + names.short_size
  var lines = List.filled(ranks.size * usual_line, u8(' ')), end = 0
  for rank in ranks {
    edit line = lines[end..end + usual_line]
    if names.store_if_printable(rank, edit line[2..2 + names.short_size]) is some(size) {
      line.store_le16(0, 0x2020)
      line[2 + size] = '\n'
      end += 3 + size
    } else {
      text = line_of(names.text_of(rank))
      lines.grow_by(max(text.size - usual_line, 0), 0)
      lines[end..end + text.size].copy_from(text)
      end += text.size
    }
  }

  lines.truncate(end)
  lines
}

// Flipping this bit puts ranks in order as unsigned numbers.
const rank_sign = i128(-1) << 127

// Sorts different ranks. Each is cut down to its leading bits that vary, beside its position, and
// those numbers are sorted with vector code. Any that tie are then sorted among themselves.
fn sorted_ranks(ranks: [Rank]) -> List<Rank> {
  if ranks.size <= 8 { return ranks.sorted() }

  var varying: i128 = 0
  for rank in ranks { varying |= rank ^ ranks[0] }
  position_bits = ranks.size.bit_width()
  dropped_bits = max(bit_width(varying) + position_bits - 64, 0)

  var packed = List.filled_by(
    ranks.size,
    at => (u64.wrap((ranks[at] ^ rank_sign) >> dropped_bits) <<% position_bits) | u64(at),
  )
  numbers.sort_u64s(edit packed)

  position_mask = (u64(1) << position_bits) - 1
  var sorted = packed.map(number => ranks[Int(number & position_mask)]), start = 0
  for at in 1..=packed.size {
    if at < packed.size and (packed[at] ^ packed[start]) <= position_mask { continue }
    if at - start > 1 and dropped_bits > 0 {
      tied = sorted_ranks(sorted[start..at])
      sorted[start..at].copy_from(tied)
    }

    start = at
  }

  sorted
}

fn bit_width(bits: i128) -> Int {
  high = u64.wrap(bits >> 64)
  if high != 0 { 64 + high.bit_width() } else { u64.wrap(bits).bit_width() }
}
