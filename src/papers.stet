// The papers that a sheet can be printed on. Every sheet is drawn for A4, and reduced to fit A5.

// On a page of more than `max_figures`, a wink would change less than a square millimeter, which is
// too little to see.
pub table Paper | width_mm: Int | height_mm: Int | max_figures: Int {
  a4            | 210           | 297            | 120
  a5            | 148           | 210            | 66
}

pub Paper is Shown {
  fn text(self) -> Text { @name }
}

pub Paper is FromText {
  misfit = "has to be a4 or a5"

  fn read(text: Str) -> Paper? { Paper.from_name(text.lower_ascii()) }
}
