// Numbers, as they're stenciled on a sack. A digit is 3 dots wide and 5 high.
import shading { Vec2 }

// Each group of three bits is a row, from the top.
const digits: [u32; 10] = [
  0b111_101_101_101_111,
  0b010_110_010_010_111,
  0b111_001_111_100_111,
  0b111_001_111_001_111,
  0b101_101_111_001_001,
  0b111_100_111_001_111,
  0b111_100_111_101_111,
  0b111_001_001_001_001,
  0b111_101_111_101_111,
  0b111_101_111_001_111,
]

// 1 where there's ink, and otherwise 0. `at` is measured in dots, from the number's center. Only
// the last four digits fit.
pub fn number_at(number: u32, at: Vec2) -> F32 {
  length = digit_count(number)
  (from_right, from_bottom) = (F32(length) * 2 - 0.5 - at.x, 2.5 - at.y)
  if not (0 <= from_right < F32(length) * 4 and 0 <= from_bottom < 5) { return 0 }
  (column, row) = (u32(from_right.to_int_clamped(0, 15)), u32(from_bottom.to_int_clamped(0, 4)))
  if column % 4 == 3 { return 0 }
  places: [u32; 4] = [1, 10, 100, 1000]
  F32((digits[number / places[column / 4] % 10] >> (row * 3 + column % 4)) & 1)
}

pub fn digit_count(number: u32) -> u32 {
  1 + u32(number >= 10) + u32(number >= 100) + u32(number >= 1000)
}

test "a number reads from left to right" {
  rows = [-2, -1, 0, 1, 2].map(y => {
    var row = ""
    for x in -4..=4 {
      row.add(if number_at(27, shading.vec2(F32(x), F32(y))) > 0 { "#" } else { " " })
    }

    row
  })

  expect rows == [" ### ### ", "   #   # ", " ###   # ", " #     # ", " ###   # "]
}
