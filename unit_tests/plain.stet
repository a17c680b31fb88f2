// A slow and obvious version of the code, for the tests to compare with. It calls nothing of the
// package's, so that one slip can't be in both.

// Multiplies two polynomials, and takes the remainder by x^8 + x^4 + x^3 + x^2 + 1.
pub fn multiply(a: u8, b: u8) -> u8 {
  var product = 0
  for bit in 0..8 {
    if (b >> bit) & 1 == 1 { product ^= Int(a) << bit }
  }

  for bit in reverse 8..15 {
    if (product >> bit) & 1 == 1 { product ^= 0x11d << (bit - 8) }
  }

  u8(product)
}

expect multiply(2, 0x80) == 0x1d and multiply(3, 7) == 9

fn inverse(a: u8) -> u8 {
  var result: u8 = 1, square = a
  for _ in 0..7 {  // This raises a to the power 2 + 4 + ... + 128, which is 254.
    square = multiply(square, square)
    result = multiply(result, square)
  }

  result
}

// A sector's coefficient in one of a group's equations. There's an equation for each row, and then
// one for each global check. Sectors are numbered in the order of the buffer.
fn coefficient(drives: Int, rows: Int, equation: Int, sector: Int) -> u8 {
  (row, drive) = (sector / drives, sector % drives)
  var width = 1
  while width < drives { width *= 2 }

  if equation < rows {
    if row == equation { 1 } else { 0 }
  } else if equation == rows {
    u8(drive)
  } else {
    multiply(u8(drive), u8(row * width + drive))
  }
}

// What each byte of the sectors adds up to in each equation.
pub fn sums(drives: Int, rows: Int, group: [u8]) -> List<List<u8>> {
  sector_size = group.size / (drives * rows)
  List.filled_by(rows + 2, equation => {
    var sum = List.filled(sector_size, u8(0))
    for sector in 0..drives * rows {
      factor = coefficient(drives, rows, equation, sector)
      if factor == 0 { continue }
      for i in 0..sector_size { sum[i] ^= multiply(factor, group[sector * sector_size + i]) }
    }

    sum
  })
}

// Whether every byte of the group satisfies every equation.
pub fn is_sound(drives: Int, rows: Int, group: [u8]) -> Bool {
  sums(drives, rows, group).all(sum => sum.all(byte => byte == 0))
}

// Whether a group with these sums could be made sound by changing only these sectors.
pub fn can_be_sound(drives: Int, rows: Int, totals: [List<u8>], free: [Int]) -> Bool {
  var matrix = List.filled_by(rows + 2, equation => {
    free.map(sector => coefficient(drives, rows, equation, sector)) + totals[equation]
  })

  rank = eliminate(edit matrix, free.size)
  matrix[rank..].all(line => line.all(x => x == 0))
}

// Every explanation of a group that isn't clean. It tries every subset of a drive, so keep the
// rows few.
pub fn explanations(drives: Int, rows: Int, totals: [List<u8>], lost: [Int]) -> List<List<Int>> {
  all = survivors(drives, rows, lost)
  var sets: List<List<Int>> = all.map(sector => [sector])
  if lost.is_empty() {
    for a in all {
      for b in all {
        if a / drives < b / drives { sets.push([a, b]) }
      }
    }

    for drive in 0..drives {
      for mask in 1..1 << rows {
        sets.push_unique(set_bits(mask).map(row => row * drives + drive))
      }
    }
  }

  // A sector can be given different contents if it has to be, or if the equations leave it open.
  sets.filter(set => {
    free = lost + set
    can_be_sound(drives, rows, totals, free) and set.all(sector => {
      not can_be_sound(drives, rows, totals, free.filter(other => other != sector))
        or undetermined(drives, rows, free).has(sector)
    })
  })
}

// The survivors that could be wrong, alone, and leave a group clean. The other survivors don't
// determine them.
pub fn unchecked(drives: Int, rows: Int, lost: [Int]) -> List<Int> {
  survivors(drives, rows, lost)
    .filter(sector => undetermined(drives, rows, lost + [sector]).has(sector))
}

fn survivors(drives: Int, rows: Int, lost: [Int]) -> List<Int> {
  List.filled_by(drives * rows, sector => sector).filter(sector => not lost.has(sector))
}

// The lost sectors that the equations leave open, found by Gaussian elimination.
pub fn undetermined(drives: Int, rows: Int, lost: [Int]) -> List<Int> {
  matrix = List.filled_by(rows + 2, equation => {
    lost.map(sector => coefficient(drives, rows, equation, sector))
  })

  undetermined_by(matrix, lost)
}

// The same for any equations. Each is a line of the matrix, with a column for each lost sector.
pub fn undetermined_by(take matrix: List<List<u8>>, lost: [Int]) -> List<Int> {
  _ = eliminate(edit matrix, lost.size)

  // A sector is determined if some equation now mentions it and no other.
  var open = List<Int>()
  for column, sector in lost {
    if not matrix.any(line => line[column] != 0 and line.count(x => x != 0) == 1) {
      open.push(sector)
    }
  }

  open
}

// Clears as much of the first columns as it can, and returns their rank.
fn eliminate(edit matrix: List<List<u8>>, columns: Int) -> Int {
  var rank = 0
  for column in 0..columns {
    found = matrix[rank..].find_where(line => line[column] != 0) else continue
    matrix.swap(rank, rank + found)
    scale = inverse(matrix[rank][column])
    pivot = matrix[rank].map(x => multiply(x, scale))
    for edit line in matrix {
      factor = line[column]
      if factor == 0 { continue }
      for i in 0..line.size { line[i] ^= multiply(factor, pivot[i]) }
    }

    matrix[rank] = pivot
    rank += 1
  }

  rank
}

// The numbers of a mask's set bits, for tests that try every set of sectors.
pub fn set_bits(mask: Int) -> List<Int> {
  List.filled_by(u64(mask).bit_width(), bit => bit).filter(bit => (mask >> bit) & 1 == 1)
}
