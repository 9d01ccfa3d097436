// Reads back what a sheet shows.

// A figure as it's written on a sheet.
pub data Printed { transform: Text, drawing: Text, caption: Text }

pub fn figures_on(sheet: Str) -> List<Printed> {
  sheet.split_text("<g class='figure'").list()[1..].map(group => {
    lines = group.lines()
    Printed {
      transform: between(lines[0], "'", "'"),
      drawing: lines[1],
      caption: between(lines[2], ">", "</text>"),
    }
  })
}

pub fn between(text: Str, start: Str, end: Str) -> Text {
  rest = text.cut_text(start).1 else panic("the start is missing")
  rest.cut_text(end).0
}

pub fn is_black_and_white(sheet: Str) -> Bool {
  others = sheet.replace("#000000", "").replace("#ffffff", "").replace("#clip", "")
  not others.contains("#")
}

// A viewer shows nothing of an SVG file whose tags don't pair up.
pub fn tags_pair_up(sheet: Str) -> Bool {
  var open = List<Text>()
  for piece in sheet[1..].split('<') {
    tag = piece.cut('>').0
    if tag.strip_prefix("/") is some(name) {
      if open.pop() != name { return false }
    } else if not tag.ends_with("/") {
      open.push(tag.cut(' ').0)
    }
  }

  open.is_empty()
}
