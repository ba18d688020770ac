test "cells are found as a loop over the bytes finds them" (bytes: List<u8>, offset: u16) {
  window = bytes.repeat(5)
    .first_items(window_size)
    .map(byte => if byte == '"' or byte % 3 == 0 { u8(',') } else { byte })
  var expected = List<u32>(), starts = List.filled(window_size + 64, u32(0))
  for at, byte in window {
    if byte is ',' | '\n' { expected.push(u32(at + 1) + offset) }
  }

  found = find_cells(window, offset, edit starts) else panic("there's no quote")
  expect starts[..found.cells] == expected and found.odd_bytes == window.count(is_odd)
}

fn plain_first_set_bits(all_masks: WindowMasks) -> [u8; window_size / 8] {
  var positions = [u8(64); window_size / 8]
  for at, mask in all_masks {
    set_bits = List.filled_by(64, bit => u8(bit)).filter(bit => (mask >> bit) % 2 == 1)
    for k, bit in set_bits.first_items(8) { positions[8 * at + k] = bit }
  }

  positions
}

test "the first set bits are found in dense and in sparse masks" (a: u64, b: u64, c: u64) {
  var all_masks = [u64(0); window_size / 64]
  for at in 0..all_masks.size {
    all_masks[at] = (a.rotate_left(at) & b & (c >> at)) | u64(at % 2)
  }

  expect first_set_bits(all_masks) == plain_first_set_bits(all_masks)
}
