// The standard series of preferred values (IEC 60063), as the three figures of each in a decade.

pub const e24: List<Int> = [
  100, 110, 120, 130, 150, 160, 180, 200, 220, 240, 270, 300,
  330, 360, 390, 430, 470, 510, 560, 620, 680, 750, 820, 910,
]

pub const e192: List<Int> = [
  100, 101, 102, 104, 105, 106, 107, 109, 110, 111, 113, 114, 115, 117, 118, 120,
  121, 123, 124, 126, 127, 129, 130, 132, 133, 135, 137, 138, 140, 142, 143, 145,
  147, 149, 150, 152, 154, 156, 158, 160, 162, 164, 165, 167, 169, 172, 174, 176,
  178, 180, 182, 184, 187, 189, 191, 193, 196, 198, 200, 203, 205, 208, 210, 213,
  215, 218, 221, 223, 226, 229, 232, 234, 237, 240, 243, 246, 249, 252, 255, 258,
  261, 264, 267, 271, 274, 277, 280, 284, 287, 291, 294, 298, 301, 305, 309, 312,
  316, 320, 324, 328, 332, 336, 340, 344, 348, 352, 357, 361, 365, 370, 374, 379,
  383, 388, 392, 397, 402, 407, 412, 417, 422, 427, 432, 437, 442, 448, 453, 459,
  464, 470, 475, 481, 487, 493, 499, 505, 511, 517, 523, 530, 536, 542, 549, 556,
  562, 569, 576, 583, 590, 597, 604, 612, 619, 626, 634, 642, 649, 657, 665, 673,
  681, 690, 698, 706, 715, 723, 732, 741, 750, 759, 768, 777, 787, 796, 806, 816,
  825, 835, 845, 856, 866, 876, 887, 898, 909, 920, 931, 942, 953, 965, 976, 988,
]

pub const e12: List<Int> = every_other(e24)
pub const e6: List<Int> = every_other(e12)
pub const e96: List<Int> = every_other(e192)

fn every_other(series: [Int]) -> List<Int> { List.filled_by(series.size / 2, at => series[2 * at]) }

expect e6 == [100, 150, 220, 330, 470, 680]
expect e12 == [100, 120, 150, 180, 220, 270, 330, 390, 470, 560, 680, 820]

test "E192 rises by even steps, apart from its 920" {
  expect e192.size == 192
  for at, figures in e192 {
    step = (100.0 * F64(10).pow(F64(at) / 192.0)).round()
    expect F64(figures) == if step == 919.0 { 920.0 } else { step }
  }
}
