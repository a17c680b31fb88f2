// The loop that rebuilds a row's only lost sector.

import ../format { byte, is_same_outside, rest_of_row, row_sum }
import ../layout { Layout, Position }
import ./blocks { add_block, store_block }

// Whether the lost drive's first `done` bytes are now the XOR of the rest of the row, and nothing
// else has changed.
pub spec fn is_restored(layout: Layout, row: [u8], before: [u8], lost: Int, done: Int) -> Bool {
  require 0 <= lost < layout.drives

  start = lost * layout.sector_size
  is_same_outside(row, before, start, start + done) and every at in start..start + done {
    row.get(at) == rest_of_row(layout, before, Position { row: 0, drive: lost }, at - start)
  }
}

// Sets the sector on the lost drive to the XOR of the row's other sectors.
pub simd fn restore_parity(layout: Layout, edit row: [u8], lost: Size) {
  require row.size == layout.row_size(), lost < layout.drives
  claim is_restored(layout, row, old row, lost, layout.sector_size)

  before: ProofOnly<List<u8>> = proof_only(row)
  var done = restore_blocks<256>(layout, edit row, lost, 0, before)
  done = restore_blocks<16>(layout, edit row, lost, done, before)
  _ = restore_blocks<1>(layout, edit row, lost, done, before)
}

// Does as many whole blocks of n bytes as fit after `start`, and returns where they end.
inline fn restore_blocks<n>(
  layout: Layout,
  edit row: [u8],
  lost: Size,
  start: Size,
  before: ProofOnly<List<u8>>,
) -> Size {
  proved require row.size == layout.row_size(), lost < layout.drives, start <= layout.sector_size
  proved require is_restored(layout, row, before, lost, start)
  claim is_restored(layout, row, before, lost, result)
  claim result <= layout.sector_size < result + n

  target = lost * layout.sector_size
  var at = start
  while at + n <= layout.sector_size {
    invariant at <= layout.sector_size, is_restored(layout, row, before, lost, at)

    var parity = [u8(0); n]
    for drive in 0..layout.drives {
      invariant every k in 0..n {
        parity[k] == parity_so_far(layout, before, lost, at + k, drive)
      }

      if drive == lost { continue }
      offset = drive * layout.sector_size
      block = row[offset + at..offset + at + n]
      prove offset + layout.sector_size <= target or target + layout.sector_size <= offset
      prove every k in 0..n {
        block[k] == byte(layout, before, Position { row: 0, drive }, at + k)
      }

      add_block(edit parity, block)
    }

    store_block(edit row, target + at, parity)
    at += n
  }

  at
}

// The rest of this file is for its proofs.

// The XOR of byte `i` of the first `count` sectors, leaving out the lost one.
spec fn parity_so_far(layout: Layout, row: [u8], lost: Size, i: Int, count: Int) -> u8 {
  require 0 <= count <= layout.drives, lost < layout.drives
  claim result
    == row_sum(layout, row, 0, i, count)
      ^ (if lost < count { byte(layout, row, Position { row: 0, drive: lost }, i) } else { 0 })

  if count == 0 { return 0 }
  earlier = parity_so_far(layout, row, lost, i, count - 1)
  if count - 1 == lost {
    earlier
  } else {
    earlier ^ byte(layout, row, Position { row: 0, drive: count - 1 }, i)
  }
}
