import random
import ./sdcode { Layout }
import ./unit_tests/groups { code_like }

// A promise whose `require` nobody could meet would still be proved.
test "real arguments meet what each promise requires" (shape: Layout, size: u8, seed: u32) {
  code = code_like(shape, size)
  var rng = random.new(seed)
  data = rng.bytes(code.layout.data_size())
  junk = rng.bytes(code.layout.group_size())
  bad = rng.sample(shape.positions(), 2)
  target = shape.data_positions()[rng.below(shape.data_sectors())]

  expect survives_a_drive_and_two_sectors(code, data, rng.below(shape.drives), bad[0], bad[1], junk)
  expect heals_a_drive_and_a_wrong_sector(
    code,
    data,
    (bad[0].drive + 1) % shape.drives,
    bad[0],
    junk,
  )
  expect repairs_just_what_is_wanted(code, data, bad[0].drive, bad[0], bad[1], bad, junk)
  expect a_row_repairs_itself(code, data, bad[0], junk)
  expect updating_matches_encoding(code, data, target, rng.bytes(code.layout.sector_size))
  expect unpacking_undoes_packing(code, data)

  contents = rng.bytes(code.layout.sector_size)
  lost = shape.drive_positions(target.drive)
  expect recovery_keeps_surviving_data(code, junk, bad.filter(sector => sector != target), target)
  expect recovery_restores_an_untorn_row(
    code,
    data,
    target,
    contents,
    seed % 2 == 0,
    lost,
    target,
    junk,
  )
}
