// The loops that touch sectors' bytes.
//
// Each works through a row in blocks, and keeps a block's sums in vector registers while it visits
// the sectors, so that a byte is loaded once. Smaller blocks finish a sector of an odd size.

// Sets the sector at offset `target` to the XOR of the row's other sectors.
pub simd fn restore_parity(edit row: [u8], sector_size: Size, target: Size) {
  require sector_size > 0

  var done = restore_blocks<256>(edit row, sector_size, target, 0)
  done = restore_blocks<16>(edit row, sector_size, target, done)
  _ = restore_blocks<1>(edit row, sector_size, target, done)
}

// Does as many whole blocks of n bytes as fit after `start`, and returns where they end.
inline fn restore_blocks<n>(edit row: [u8], sector_size: Size, target: Size, start: Size) -> Size {
  require sector_size > 0

  var at = start
  while at + n <= sector_size {
    var parity = [u8(0); n]
    for offset in 0..row.size by sector_size {
      if offset == target { continue }
      block = row[offset + at..offset + at + n]
      for k in 0..n { parity[k] ^= block[k] }
    }

    edit restored = row[target + at..target + at + n]
    for k in 0..n { restored[k] = parity[k] }
    at += n
  }

  at
}
