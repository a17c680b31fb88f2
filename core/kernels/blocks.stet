// What the loops over a row have in common.
//
// Each works through a row in blocks, and keeps a block's sums in vector registers while it visits
// the sectors, so that a byte is loaded once. Smaller blocks finish a sector of an odd size.
//
// A helper that several loops share has a plain `require` (RELEASING.md, rule 2).

import ../format { is_same_outside }

// The largest row that's fetched whole while the one before it is summed. A larger one would push
// the current row out of the cache, so there each sector is fetched a little way ahead instead.
const max_prefetched_row = 256 * 1024
const prefetch_within_sector = 1024

internal inline fn prefetch_distance(row_size: Size) -> Size {
  if row_size <= max_prefetched_row { row_size } else { prefetch_within_sector }
}

internal inline fn load_block<n>(bytes: [u8], start: Size) -> [u8; n] {
  require start + n <= bytes.size
  claim every k in 0..n { result[k] == bytes[start + k] }

  var block = [u8(0); n]
  for k in 0..n { block[k] = bytes[start + k] }
  block
}

internal inline fn add_block<n>(edit sum: [u8; n], block: [u8]) {
  require block.size == n
  claim every k in 0..n { sum[k] == (old sum)[k] ^ block[k] }

  for k in 0..n { sum[k] ^= block[k] }
}

internal inline fn store_block<n>(edit bytes: [u8], start: Size, block: [u8; n]) {
  require start + n <= bytes.size
  claim is_same_outside(bytes, old bytes, start, start + n)
  claim every at in start..start + n { bytes[at] == block[at - start] }

  edit stored = bytes[start..start + n]
  for k in 0..n { stored[k] = block[k] }
}
