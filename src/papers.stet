// The papers that a sheet can be printed on. Every sheet is drawn for A4, and reduced to fit A5.

pub table Paper | width_mm: Int | height_mm: Int {
  a4            | 210           | 297
  a5            | 148           | 210
}
