// Reads a digit from its pixels. Fonts differ between machines, so it goes by the rough shape.

// Each digit fills a box of five by seven. There are two 1s, since only some fonts give it a foot.
const digits = [0, 1, 1, 2, 3, 4, 5, 6, 7, 8, 9]

const shapes = [
  ".###. .###. ..### ####. ####. ..##. ####. .###. ##### .###. .###.",
  "##.## ####. ##### #..## ...## .###. ##... ##... ...## ##.## ##.##",
  "##.## ..##. #..## ...## ...## .#.#. ####. ####. ..##. ##.## ##.##",
  "##.## ..##. ...## ..##. .###. #..#. ##.## ##.## ..##. .###. ##.##",
  "##.## ..##. ...## .##.. ...## ##### ...## ##.## .##.. ##.## .####",
  "##.## ..##. ...## ##... ...## ##### ...## ##.## .##.. ##.## ...##",
  ".###. ##### ...## ##### ####. ...#. ####. .###. .##.. .###. .###.",
]

// `inked` has a row for each line of points that were looked at. It's none if there's no ink.
pub fn read_digit(inked: [List<Bool>]) -> Int? {
  top = try inked.find_where(row => row.has(true))
  bottom = try inked.find_last_where(row => row.has(true))
  left = try inked.filter_map(row => row.find(true)).min()
  right = try inked.filter_map(row => row.find_last_where(it => it)).max()
  trimmed = inked[top..bottom + 1].map(row => List.filled_by(right + 1 - left, i => row[left + i]))
  closest = try List.filled_by(digits.size, i => i).min_by(i => mismatches(trimmed, i))
  digits[closest]
}

// Stretches a shape over the ink, and counts the points where they differ.
fn mismatches(inked: [List<Bool>], shape: Int) -> Int {
  var count = 0
  for y, row in inked {
    line = shapes[(2 * y + 1) * 7 / (2 * inked.size)]
    for x, is_inked in row {
      if (line[6 * shape + (2 * x + 1) * 5 / (2 * row.size)] == '#') != is_inked { count += 1 }
    }
  }

  count
}
