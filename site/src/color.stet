// The stones that the floors are laid in. Each has a letter, by which a motif is written out.
pub table Color | letter: Char | r: Int | g: Int | b: Int {
  white         | '.'          | 238    | 227    | 202
  black         | '#'          | 38     | 34     | 38
  red           | 'r'          | 182    | 68     | 44
  gold          | 'g'          | 228    | 168    | 58
  blue          | 'b'          | 38     | 96     | 146
  green         | 'v'          | 116    | 156    | 104
}
