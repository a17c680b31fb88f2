import random
import sdcode { Code, Layout, Position, Scrub, Verdict }
import ./plain
import ./groups { at, code_like, encoded, overwrite, sector }

// Compares a scrub, and a heal's unchecked list, with what Gaussian elimination gives.
fn expect_plain_scrub(code: Code, group: [u8], lost: [Int]) {
  (drives, rows, all) = (code.layout.drives, code.layout.rows, code.layout.positions())
  totals = plain.sums(drives, rows, group)
  verdict: Verdict = if plain.can_be_sound(drives, rows, totals, lost) {
    :clean
  } else if plain.explanations(drives, rows, totals, lost) is [wrong] {
    :located(wrong.map(i => all[i]))
  } else {
    :damaged
  }

  unchecked = plain.unchecked(drives, rows, lost).map(i => all[i])
  expect code.scrub(group, lost.map(i => all[i])) == Scrub { verdict, unchecked }

  var healed = copy group
  listed = code.heal(edit healed, lost.map(i => all[i])).unchecked catch problem {
    sdcode.Unrecoverable(failure) = problem else {
      expect healed == group
      return
    }

    failure.unchecked
  }

  expect listed == unchecked
}

test "every loss in a small group, with up to two wrong sectors, is judged as the model judges it" {
  set_time_limit(120s)
  (drives, rows) = each((2, 4), (3, 3), (4, 2), (5, 1))
  code = Code.new(drives, rows, 2)
  healthy = encoded(code, 1)
  (all, positions) = (List.filled_by(drives * rows, i => i), code.layout.positions())
  var rng = random.new(1)
  for mask in 0..1 << all.size {
    for count in 0..=2 {
      (lost, wrong) = (plain.set_bits(mask), rng.sample(all, count))
      var group = copy healthy
      overwrite(code, edit group, (lost + wrong).map(i => positions[i]), edit rng)
      expect_plain_scrub(code, group, lost)
    }
  }
}

// Errors of 1 to 3 often cancel out, or pass for less damage, as random bytes seldom do.
test "so is damage that looks like other damage" (seed: u32) {
  var rng = random.new(seed)
  for (drives, rows) in [(2, 4), (3, 4), (4, 4), (5, 2)] {
    code = Code.new(drives, rows, 1 + rng.below(3))
    all = List.filled_by(drives * rows, i => i)
    drive = rng.below(drives)
    on_drive = all.filter(i => i % drives == drive)
    for wrong in [
      rng.sample(all, 2),
      rng.sample(all, 3),
      on_drive + rng.sample(all, rng.below(2)),
    ] {
      var group = encoded(code, seed)
      size = code.layout.sector_size
      for i in wrong {
        for edit byte in group[i * size..(i + 1) * size] { byte ^= u8(rng.below(4)) }
      }

      expect_plain_scrub(code, group, [])
      expect_plain_scrub(code, group, rng.sample(all, 1 + rng.below(4)))
    }
  }
}

test "one explanation has to cover every byte" {
  code = Code.new(4, 3, 100)
  lost = each(List<Position>(), code.layout.drive_positions(1))
  var group = encoded(code, 4)
  group[code.layout.offset(at(1, 0)) + 3] ^= 1
  expect code.scrub(group, lost).verdict == :located([at(1, 0)])
  group[code.layout.offset(at(1, 2)) + 97] ^= 1
  expect code.scrub(group, lost).verdict == :damaged
}

test "a drive that any drive would explain in one byte is located by another" {
  code = Code.new(4, 4, 2)
  var group = List.filled(code.layout.group_size(), u8(0))
  stale = code.layout.drive_positions(each(0..4))
  for sector in stale { group[code.layout.offset(sector)] = 1 }
  expect code.scrub(group, []).verdict == :damaged
  group[code.layout.offset(stale[3]) + 1] = 1
  expect code.scrub(group, []).verdict == :located(stale)
}

test "with one check to spare, the only survivor of the rows that lost any is located" {
  code = Code.new(3, 3, 1)
  var group = encoded(code, 5)
  group[code.layout.offset(at(0, 2))] ^= 1
  expect code.scrub(group, [at(0, 0), at(0, 1)]).verdict == :located([at(0, 2)])
  expect code.scrub(group, [at(0, 0), at(0, 1), at(1, 0)]).verdict == :damaged
}

test "a sound group is clean, whatever is lost" (shape: Layout, size: u8, seed: u32) {
  code = code_like(shape, size)
  var rng = random.new(seed), group = encoded(code, seed)
  all = shape.positions()
  lost = rng.sample(all, rng.below(min(all.size, shape.rows + 4) + 1))
  overwrite(code, edit group, lost, edit rng)
  expect code.scrub(group, lost).verdict == :clean
}

test "a flipped bit is located in every byte of every block size" {
  code = Code.new(3, 2, 64 + 16 + 3)
  lost = each(List<Position>(), [at(0, 0), at(1, 1)], [at(0, 1), at(0, 2)])
  var group = encoded(code, 2)
  for sector in code.layout.positions().filter(sector => not lost.has(sector)) {
    for i in code.layout.offset(sector)..code.layout.end(sector) {
      group[i] ^= u8(1 << (i % 8))
      expect code.scrub(group, lost).verdict == :located([sector])
      group[i] ^= u8(1 << (i % 8))
    }
  }
}

test "the lost sectors may be in any order, and a repeat doesn't use up a check" {
  code = Code.new(4, 3, 1)
  group = encoded(code, 3)
  lost = [at(2, 3), at(0, 2), at(2, 3), at(0, 0), at(0, 2), at(0, 0)]
  expect code.scrub(group, lost) == Scrub { verdict: :clean, unchecked: [] }
  expect code.scrub(group, lost + [at(2, 1)]).unchecked == [at(0, 1), at(0, 3), at(2, 0), at(2, 2)]
}

test "a bad argument is refused as a repair refuses it" {
  code = Code.new(4, 3, 1)
  group = List.filled(13, u8(7))
  outside = each(at(-1, 0), at(3, 0), at(0, -1), at(0, 4), at(Int.max_value(), Int.min_value()))
  expect code.scrub(group[..each(12, 13)], [at(0, 0), outside]) fails :no_such_sector(outside)
  expect code.scrub(group, [at(0, 0)]) fails :wrong_size(sdcode.WrongSize {
    expected: 12,
    actual: 13,
  })
}

// README.md warns of these.
test "reversed drives scrub clean, and unpack to scrambled data" {
  code = Code.new(4, 3, 1)
  reversed: List<u8> = [0, 3, 2, 1, 7, 6, 5, 4, 21, 236, 254, 7]
  expect code.scrub(reversed, []) == Scrub { verdict: :clean, unchecked: [] }
  expect code.unpack(reversed) == [0, 3, 2, 7, 6, 5, 21]
}

test "drives or rows out of order can scrub clean, as can nothing but 0 or 255" (seed: u32) {
  (drives, rows) = (each(4, 8, 16), 16)
  code = Code.new(drives, rows, 3)
  healthy = encoded(code, seed)
  positions = code.layout.positions()
  groups = [
    gathered(code, healthy, positions.map(p => at(p.row, drives - 1 - p.drive))),
    gathered(code, healthy, positions.map(p => at(p.row, (p.drive + drives / 2) % drives))),
    gathered(code, healthy, positions.map(p => at(rows - 1 - p.row, p.drive))),
    List.filled(healthy.size, u8(0)),
    List.filled(healthy.size, u8(255)),
  ]

  for group in groups {
    expect code.unpack(group) != code.unpack(healthy)
    expect code.scrub(group, []) == Scrub { verdict: :clean, unchecked: [] }
  }
}

fn gathered(code: Code, group: [u8], positions: [Position]) -> List<u8> {
  positions.flat_map(position => copy sector(code, group, position))
}
