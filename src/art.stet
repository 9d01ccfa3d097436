// The drawing of each part, in its place on a figure that's 100 units wide and 212 high.
import ./parts { Feature, Part }
import ./shapes { Color, Outline, Shape, circle, line, oval, patch }

pub const width = 100
pub const height = 212

// `dye` is the main color of a hat, a scarf, a parcel or its trimmings. Other parts ignore it.
// Knits and papers are patterns, which run past the edge of any scarf or parcel.
pub fn drawing(part: Part, dye: Color) -> List<Shape> {
  match part {
    :top_hat => [
      patch(dye, "M33 42 L30 8 Q50 3 70 8 L67 42 Z"),
      patch(:ink, "M20 41 Q50 36 80 41 Q82 45 77 45 Q50 42 23 45 Q18 45 20 41 Z"),
    ]
    :bobble_hat => [dome(dye), circle(:white, 50, 8, 7), cuff()]
    :floppy_hat => [
      patch(dye, "M28 41 Q29 6 56 5 Q79 4 89 25 L83 29 Q77 21 69 19 Q72 29 72 41 Z"),
      circle(:white, 88, 30, 6),
      cuff(),
    ]
    :crown => [
      patch(dye, "M29 45 L23 14 L38 21 L50 6 L62 21 L77 14 L71 45 Q50 41 29 45 Z"),
      circle(:gold, 23, 12, 4),
      circle(:gold, 50, 5, 4),
      circle(:gold, 77, 12, 4),
    ]
    :earflap_hat => [
      patch(dye, "M25 40 Q15 54 15 72 Q15 81 23 81 Q31 81 31 72 L30 42 Z"),
      patch(dye, "M75 40 Q85 54 85 72 Q85 81 77 81 Q69 81 69 72 L70 42 Z"),
      dome(dye),
      cuff(),
    ]

    :star_badge => [
      patch(:gold, "M50 17 L53 23 L59 24 L54 28 L56 34 L50 31 L44 34 L46 28 L41 24 L47 23 Z"),
    ]
    :heart_badge => [patch(:pink, "M50 34 Q39 26 43 21 Q47 17 50 23 Q53 17 57 21 Q61 26 50 34 Z")]
    :holly_badge => [
      patch(:mint, "M50 29 Q46 33 42 31 L41 28 L37 24 L42 24 L45 22 Q49 24 50 29 Z"),
      patch(:mint, "M50 29 Q54 33 58 31 L59 28 L63 24 L58 24 L55 22 Q51 24 50 29 Z"),
      circle(:red, 50, 30, 3),
    ]

    :hoop_earrings => [
      circle(:gold, 23, 70, 6),
      circle(:white, 23, 70, 3),
      circle(:gold, 77, 70, 6),
      circle(:white, 77, 70, 3),
    ]
    :drop_earrings => [
      patch(:sky, "M24 63 L23 66 L26 72 L22 78 L18 72 L23 66 Z"),
      patch(:sky, "M76 63 L77 66 L74 72 L78 78 L82 72 L77 66 Z"),
    ]

    :round_glasses => [circle(none, 40, 56, 8), circle(none, 60, 56, 8), glasses_frame()]
    :square_glasses => [
      line("M32 48 L48 48 L48 63 L32 63 Z M52 48 L68 48 L68 63 L52 63 Z"),
      glasses_frame(),
    ]
    :dark_glasses => [
      patch(:ink, "M32 50 L48 50 Q49 63 40 63 Q31 63 32 50 Z"),
      patch(:ink, "M52 50 L68 50 Q69 63 60 63 Q51 63 52 50 Z"),
      glasses_frame(),
    ]

    :open_eyes => open_eye(40) + open_eye(60)
    :closed_eyes => [closed_eye(40), closed_eye(60)]
    :wink => open_eye(40) + [closed_eye(60)]

    :smile => [line("M41 71 Q50 79 59 71")]
    :laugh => [patch(:ink, "M43 71 L57 71 Q56 78 50 78 Q44 78 43 71 Z"), tongue()]
    :mustache => [
      patch(:white, "M50 69 Q44 67 41 71 Q38 73 35 70 Q36 78 44 77 Q49 76 50 72 Z"),
      patch(:white, "M50 69 Q56 67 59 71 Q62 73 65 70 Q64 78 56 77 Q51 76 50 72 Z"),
    ]

    :left_scarf => [patch(dye, "M31 82 Q16 88 3 81 L6 89 L1 96 Q17 102 33 92 Z"), collar(dye)]
    :right_scarf => [patch(dye, "M69 82 Q84 88 97 81 L94 89 L99 96 Q83 102 67 92 Z"), collar(dye)]
    :high_scarf => [
      patch(dye, "M32 65 Q50 69 68 65 Q75 71 70 80 Q50 88 30 80 Q25 71 32 65 Z"),
      collar(dye),
    ]

    :striped_knit => List.filled_by(10, i => band(3 + 10 * i))
    :dotted_knit => dots(left: 10, top: 74, columns: 9, rows: 4)

    :square_parcel => [patch(dye, "M32 113 L68 113 L68 145 L32 145 Z")]
    :wide_parcel => [patch(dye, "M20 113 L80 113 L80 141 L20 141 Z")]
    :round_parcel => [oval(dye, 50, 129, 20, 17)]
    :tall_parcel => [patch(dye, "M32 113 L68 113 L68 165 L32 165 Z")]

    :striped_paper => upright_lines(spacing: 4)
    :dotted_paper => dots(left: 20, top: 117, columns: 7, rows: 10)
    :checked_paper => upright_lines(spacing: 7) + level_lines(spacing: 7)

    :single_ribbon => [upright_ribbon(dye)]
    :crossed_ribbon => [patch(dye, "M15 125 L85 125 L85 131 L15 131 Z"), upright_ribbon(dye)]
    :slanted_ribbon => [
      patch(dye, "M47 110 L54 110 L20 166 L13 166 Z"),
      patch(dye, "M53 110 L46 110 L80 166 L87 166 Z"),
    ]

    :bow => [
      patch(dye, "M50 112 Q38 96 33 103 Q29 114 50 112 Z"),
      patch(dye, "M50 112 Q62 96 67 103 Q71 114 50 112 Z"),
      circle(dye, 50, 111, 4),
    ]
    :rosette => [
      circle(dye, 50, 102, 4),
      circle(dye, 56, 106, 4),
      circle(dye, 44, 106, 4),
      circle(dye, 54, 113, 4),
      circle(dye, 46, 113, 4),
      circle(:white, 50, 108, 3),
    ]
    :bell => [
      circle(:white, 50, 116, 3),
      patch(dye, "M39 114 Q44 110 44 104 Q44 98 50 98 Q56 98 56 104 Q56 110 61 114 Z"),
    ]

    :buttons => [circle(:gold, 43, 155, 4), circle(:gold, 57, 155, 4)]
    :buckle => [
      patch(:ink, "M36 153 L64 153 L64 158 L36 158 Z"),
      patch(:gold, "M44 150 L56 150 L56 161 L44 161 Z"),
      patch(:ink, "M48 154 L52 154 L52 157 L48 157 Z"),
    ]
    :laces => [line("M42 150 L58 155 L42 161 M58 150 L42 155 L58 161")]

    :fur_hem => [
      patch(
        :white,
        "M19 168 Q25 163 31 168 Q37 164 43 169 Q50 165 57 169 Q63 164 69 168 Q75 163 81 168 "
          + "Q88 172 82 177 Q76 182 70 178 Q63 183 57 179 Q50 183 43 179 Q37 183 30 178 "
          + "Q24 182 18 177 Q12 172 19 168 Z",
      ),
    ]
    :zigzag_hem => [
      patch(
        :gold,
        "M19 167 Q50 170 81 167 L84 182 L74 175 L67 184 L58 176 L50 185 L42 176 L33 184 "
          + "L26 175 L16 182 Z",
      ),
    ]

    :striped_stockings => [179, 185, 191].flat_map(y => [ring(35, y), ring(55, y)])

    :boots => [
      patch(:ink, "M34 197 L46 197 L46 209 L23 209 Q22 201 34 201 Z"),
      patch(:ink, "M66 197 L54 197 L54 209 L77 209 Q78 201 66 201 Z"),
    ]
    :curly_shoes => [
      patch(:green, "M34 199 L46 199 L46 209 L31 209 Q18 208 17 197 Q25 204 34 199 Z"),
      patch(:green, "M66 199 L54 199 L54 209 L69 209 Q82 208 83 197 Q75 204 66 199 Z"),
      circle(:gold, 17, 195, 3),
      circle(:gold, 83, 195, 3),
    ]
    :skates => [
      line("M19 205 Q19 210 25 210 L47 210 M29 205 L29 210 M42 205 L42 210"),
      line("M81 205 Q81 210 75 210 L53 210 M71 205 L71 210 M58 205 L58 210"),
      patch(:white, "M34 196 L46 196 L46 205 L24 205 Q23 199 34 199 Z"),
      patch(:white, "M66 196 L54 196 L54 205 L76 205 Q77 199 66 199 Z"),
    ]

    :bare_ears | :no_glasses | :plain_knit | :plain_paper | :plain_hem | :plain_stockings => []

    // A color has no shape of its own.
    :light_skin | :tan_skin | :brown_skin | :red_hat | :green_hat | :blue_hat => []
    :yellow_scarf | :pink_scarf | :blue_scarf | :red_coat | :green_coat | :blue_coat => []
    :cream_paper | :green_paper | :purple_paper | :red_ribbon | :gold_ribbon => []
  }
}

pub table dye_of(part: Part) -> Color? {
  :light_skin                          => :peach
  :tan_skin                            => :tan
  :brown_skin                          => :brown
  :red_hat or :red_coat or :red_ribbon => :red
  :green_hat or :green_coat            => :green
  :blue_hat or :blue_coat              => :blue
  :yellow_scarf or :gold_ribbon        => :gold
  :pink_scarf                          => :pink
  :blue_scarf                          => :sky
  :cream_paper                         => :cream
  :green_paper                         => :mint
  :purple_paper                        => :lilac
  else                                 => none
}

// An oval on the figure's center line, which the key can draw a ring along.
pub data Spot { y: Int, x_radius: Int, y_radius: Int }

pub fn Spot.outline(self) -> Outline { :oval(width / 2, @y, @x_radius, @y_radius) }

pub const whole_figure = Spot { y: 115, x_radius: 59, y_radius: 119 }

pub table spot(feature: Feature) -> Spot {
  :hat or :hat_color                => Spot { y: 40, x_radius: 48, y_radius: 45 }
  :badge                            => Spot { y: 26, x_radius: 19, y_radius: 15 }
  :earrings                         => Spot { y: 69, x_radius: 42, y_radius: 15 }
  :glasses or :eyes                 => Spot { y: 56, x_radius: 29, y_radius: 14 }
  :mouth                            => Spot { y: 74, x_radius: 21, y_radius: 11 }
  :skin_color                       => Spot { y: 62, x_radius: 34, y_radius: 26 }
  :scarf or :knit or :scarf_color   => Spot { y: 85, x_radius: 53, y_radius: 22 }
  :topper                           => Spot { y: 108, x_radius: 25, y_radius: 15 }
  :parcel                           => Spot { y: 136, x_radius: 42, y_radius: 35 }
  :paper or :ribbon or :paper_color => Spot { y: 132, x_radius: 38, y_radius: 28 }
  :ribbon_color                     => Spot { y: 126, x_radius: 34, y_radius: 32 }
  :fastening                        => Spot { y: 155, x_radius: 22, y_radius: 13 }
  :hem                              => Spot { y: 174, x_radius: 45, y_radius: 15 }
  :coat_color                       => Spot { y: 134, x_radius: 50, y_radius: 52 }
  :stockings                        => Spot { y: 188, x_radius: 27, y_radius: 16 }
  :shoes                            => Spot { y: 201, x_radius: 45, y_radius: 13 }
}

pub fn legs() -> List<Shape> {
  [35, 55].map(x => patch(:white, "M{x} 170 L{x + 10} 170 L{x + 10} 200 L{x} 200 Z"))
}

pub fn coat(dye: Color) -> List<Shape> {
  [
    patch(dye, "M32 86 L68 86 Q78 125 82 173 Q50 177 18 173 Q22 125 32 86 Z"),
    patch(dye, "M31 89 Q11 102 9 122 Q9 137 32 136 L32 124 Q22 124 23 119 Q25 110 31 103"),
    patch(dye, "M69 89 Q89 102 91 122 Q91 137 68 136 L68 124 Q78 124 77 119 Q75 110 69 103"),
  ]
}

pub fn head(skin: Color) -> List<Shape> {
  [
    oval(skin, 25, 59, 4, 5),
    oval(skin, 75, 59, 4, 5),
    oval(skin, 50, 60, 24, 23),
    oval(:blush, 35, 67, 4, 3).without_ink(),
    oval(:blush, 65, 67, 4, 3).without_ink(),
    patch(:ink, "M29 43 Q22 46 24 53 Q32 51 35 43 Z M71 43 Q78 46 76 53 Q68 51 65 43 Z"),
  ]
}

pub fn nose(skin: Color) -> Shape { oval(skin, 50, 64, 4, 3) }

// The mittens hold the parcel by its sides.
pub fn mittens(parcel: Part) -> List<Shape> {
  reach = if parcel is :wide_parcel { 32 } else { 21 }
  [oval(:white, 50 - reach, 130, 5, 7), oval(:white, 50 + reach, 130, 5, 7)]
}

fn dome(dye: Color) -> Shape { patch(dye, "M27 41 Q26 13 50 13 Q74 13 73 41 Z") }

fn cuff() -> Shape {
  patch(:white, "M26 38 Q50 35 74 38 Q79 42 74 46 Q50 43 26 46 Q21 42 26 38 Z")
}

fn glasses_frame() -> Shape { line("M27 53 L32 54 M48 55 L52 55 M68 54 L73 53") }

// A wink is the smallest difference of all. So that it shows on the most crowded page, an open eye
// is large, and a closed one curves below it.
fn open_eye(x: Int) -> List<Shape> {
  [oval(:ink, x, 55, 3, 4), circle(:white, x - 1, 53, 1).without_ink()]
}

fn closed_eye(x: Int) -> Shape { line("M{x - 5} 58 Q{x} 63 {x + 5} 58") }

fn tongue() -> Shape { oval(:blush, 50, 76, 3, 2).without_ink() }

fn collar(dye: Color) -> Shape {
  patch(dye, "M29 77 Q50 85 71 77 Q78 83 74 91 Q50 101 26 91 Q22 83 29 77 Z")
}

fn band(x: Int) -> Shape {
  patch(:ink, "M{x + 9} 60 L{x + 12} 60 L{x - 6} 104 L{x - 9} 104 Z").without_ink()
}

fn ring(x: Int, y: Int) -> Shape {
  patch(:ink, "M{x} {y} L{x + 10} {y} L{x + 10} {y + 3} L{x} {y + 3} Z").without_ink()
}

fn upright_ribbon(dye: Color) -> Shape { patch(dye, "M47 110 L53 110 L53 168 L47 168 Z") }

fn upright_lines(spacing: Int) -> List<Shape> {
  var lines = List<Shape>()
  for x in 22..80 by spacing { lines.push(line("M{x} 110 L{x} 168")) }
  lines
}

fn level_lines(spacing: Int) -> List<Shape> {
  var lines = List<Shape>()
  for y in 121..165 by spacing { lines.push(line("M15 {y} L85 {y}")) }
  lines
}

fn dots(left: Int, top: Int, columns: Int, rows: Int) -> List<Shape> {
  var marks = List<Shape>()
  for row in 0..rows {
    for column in 0..columns {
      x = left + 10 * column + 5 * (row % 2)
      marks.push(circle(:ink, x, top + 5 * row, 2).without_ink())
    }
  }

  marks
}
