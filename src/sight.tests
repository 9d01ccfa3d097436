// How a color looks to a reader with ordinary sight, or with no red or no green cones.
import colors

pub type Sight = ordinary | protanopia | deuteranopia

// What a reader sees of linear RGB, by Machado, Oliveira and Fernandes (2009), at full severity.
fn Sight.matrix(self) -> [[F64; 3]; 3] {
  match self {
    :ordinary => [[1.0, 0.0, 0.0], [0.0, 1.0, 0.0], [0.0, 0.0, 1.0]]
    :protanopia => [
      [0.152286, 1.052583, -0.204868],
      [0.114503, 0.786281, 0.099216],
      [-0.003882, -0.048116, 1.051998],
    ]
    :deuteranopia => [
      [0.367322, 0.860646, -0.227968],
      [0.280085, 0.672501, 0.047413],
      [-0.011820, 0.042940, 0.968881],
    ]
  }
}

// Returns a color's lightness, and its places from green to red and from blue to yellow.
pub fn Sight.oklab(self, hex: Str) -> (F64, F64, F64) {
  color = colors.parse(hex) else panic("not a color")
  channels = [color.red(), color.green(), color.blue()]
  light = channels.map(channel => colors.srgb_to_linear(F64(channel) / 255.0))
  seen = @matrix().map(row => {
    mixed = (row[0] * light[0] + row[1] * light[1] + row[2] * light[2]).clamp(0.0, 1.0)
    u8((colors.linear_to_srgb(mixed) * 255.0).round().to_int() else panic("not a channel"))
  })

  colors.rgb(seen[0], seen[1], seen[2]).to_oklab()
}

// Returns how far apart two colors look, in Oklab.
pub fn Sight.contrast(self, first: Str, second: Str) -> F64 {
  (a, b) = (@oklab(first), @oklab(second))
  ((a.0 - b.0).powi(2) + (a.1 - b.1).powi(2) + (a.2 - b.2).powi(2)).sqrt()
}

test "a red and a green of one lightness run together, most of all without green cones" {
  expect Sight.all.map(sight => sight.contrast("#e2483d", "#3fa56b").to_fixed(2))
    == ["0.29", "0.16", "0.06"]
}

test "black, white and gray look the same to everyone" {
  hex = each("#000000", "#808080", "#ffffff")
  expect each(Sight.all).oklab(hex) == Sight.ordinary.oklab(hex)
}
