// What the kernels' proofs need, and their callers' don't.

part of kernels

// The build tries every factor on every byte.
const are_multipliers_right: Bool = check_multipliers()

fn check_multipliers() -> Bool {
  every factor in 0..256 {
    every value in 0..256 { is_right_for(u8(factor), u8(value)) }
  }
}

fn is_right_for(factor: u8, value: u8) -> Bool {
  multipliers[factor].low[value & 15] ^ multipliers[factor].high[value >> 4]
    == field.multiply(factor, value)
}

proof fn multiplier_was_checked(factor: u8) {
  claim multipliers[factor].multiplies_by(factor)
  claim multipliers[factor].low[1] == factor

  prove are_multipliers_right
  prove is_right_for(factor, 1), is_right_for(factor, 0)
}

proof fn next_term(terms: [Term], done: Int, row: [u8], i: Int) {
  spec term = terms[done]
  spec value = row[term.offset + i]

  require 0 <= done < terms.size, 0 <= term.offset + i < row.size

  claim parity_of(terms[..done + 1], row, i) == parity_of(terms[..done], row, i) ^ value
  claim sums_of(terms[..done + 1], row, i)
    == sums_of(terms[..done], row, i).plus(term.factors().scaled(value))
}

// The XOR of byte `i` of the first `count` sectors, leaving out the lost one.
spec fn parity_so_far(layout: Layout, row: [u8], lost: Size, i: Int, count: Int) -> u8 {
  require 0 <= count <= layout.drives, lost < layout.drives
  claim result
    == row_sum(layout, row, 0, i, count)
      ^ (if lost < count { byte(layout, row, Position { row: 0, drive: lost }, i) } else { 0 })

  if count == 0 { return 0 }
  earlier = parity_so_far(layout, row, lost, i, count - 1)
  if count - 1 == lost {
    earlier
  } else {
    earlier ^ byte(layout, row, Position { row: 0, drive: count - 1 }, i)
  }
}

proof fn Strip.next_sector(self, drive: Int, k: Int, value: u8) {
  spec sector = Position { row: @row, drive }

  require @has_weights(), 0 <= drive < @layout.drives, 0 <= k, @start + k < @layout.sector_size
  require @group.get(@layout.offset(sector) + @start + k) == value

  claim @parity(k, drive + 1) == @parity(k, drive) ^ value
  claim @sums(k, drive + 1) == @sums(k, drive).plus(@weights[drive].minus(@base).scaled(value))

  prove byte(@layout, @group, sector, @start + k) == value
}
