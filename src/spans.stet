// A number or a range on the command line, such as 40 or 12-40.

// `last` is none for a single number.
pub data Span { first: Int, last: Int? = none }

// Equal ends make a single number.
pub fn Span.between(ends: (Int, Int)) -> Span {
  Span { first: ends.0, last: if ends.1 == ends.0 { none } else { ends.1 } }
}

// A single number is both of its ends.
pub fn Span.ends(self) -> (Int, Int) { (@first, @last else @first) }

pub fn Span.is_range(self) -> Bool { @last is not none }

pub fn Span.is_within(self, low: Int, high: Int) -> Bool {
  low <= @ends().0 <= high and low <= @ends().1 <= high
}

pub Span is Shown {
  fn text(self) -> Text {
    if @last is some(last) { "{@first}-{last}" } else { "{@first}" }
  }
}

pub Span is FromText {
  misfit = "has to be an integer, or with --book a range of two, joined by a dash"

  fn read(text: Str) -> Span? {
    if text.to_int() is some(number) { return Span { first: number } }
    (first, last) = text.cut('-')
    Span { first: try first.parse_digits(10), last: try (try last).parse_digits(10) }
  }
}
