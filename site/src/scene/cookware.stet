// Draws the pot's cut-open shell, its lid and the spoon.
import browser
import ../pot/lid { Lid, most_stones }
import ../pot/space { depth, rim, vector, width }
import ../pot/spoon { Spoon }
import ./color
import ./paint { Pen }

pub const wall = 12.0

const enamel = "#a82a22"
const cut_steel = "#dfe6e6"
const handle_length = 490.0

// A shut lid's underside is at this level, on top of the rim.
const seat = rim - 2.0

// The far wall shows above the water. It mists over as the steam builds.
pub fn draw_far_wall(pen: Pen, lid: Lid) {
  pen.fill_style = paint.gradient(pen, vector(0.0, 0.0), vector(width, 0.0), [
    "#16222b", "#33454f", "#3f535e", "#2a3a44", "#131d25",
  ])
  pen.fill_rect(0, rim, width, depth - rim)

  mist = min(F64(lid.push) / F64(lid.weight()), 1.0) * 0.25
  colors = [color.white.css(opacity: mist * 1.6), color.white.css(opacity: mist * 0.3)]
  pen.fill_style = paint.gradient(pen, vector(0.0, rim), vector(0.0, 0.0), colors)
  pen.fill_rect(0, rim, width, -rim)
}

pub fn draw_shell(pen: Pen) {
  for (x, outward) in [(-wall, -1.0), (width + wall, 1.0)] {
    grip = [(0.0, 24.0), (30.0, 20.0), (42.0, 32.0), (32.0, 46.0), (0.0, 52.0)]
    paint.line(
      pen,
      grip.map(((out, down)) => vector(x + out * outward, rim + down)),
      9.0,
      "#1b2428",
    )
  }

  trace_shell(pen, wall / 2.0 + 1.0)
  paint.stroke(pen, wall + 2.0, enamel)
  trace_shell(pen, 2.0)
  paint.stroke(pen, 5.0, cut_steel)
  for x in [-wall - 8.0, width - 1.0] {
    paint.slab(pen, x, rim - 2.0, wall + 9.0, 9.0, 4.0, cut_steel)
  }
}

fn trace_shell(pen: Pen, outset: F64) {
  (left, right, bottom) = (-outset, width + outset, depth + outset)
  pen.begin_path()
  pen.move_to(left, rim + 8.0)
  pen.arc_to(left, bottom, right, bottom, 6.0 + outset)
  pen.arc_to(right, bottom, right, rim, 6.0 + outset)
  pen.line_to(right, rim + 8.0)
}

pub fn draw_lid(pen: Pen, lid: Lid) {
  // Each end is drawn as high as the lid's own edge on that side, whatever the steam is doing.
  claim paint.lay_across called
  claim before paint.lay_across(_, left, right) {
    left.x < right.x
      and left.y == seat - F64(lid.left) / 10.0
      and right.y == seat - F64(lid.right) / 10.0
  }

  half = width / 2.0 + wall + 8.0
  pen.save()
  paint.lay_across(
    pen,
    vector(width / 2.0 - half, seat - F64(lid.left) / 10.0),
    vector(width / 2.0 + half, seat - F64(lid.right) / 10.0),
  )

  paint.slab(pen, -width / 2.0 + 3.0, -2.0, width - 6.0, 9.0, 3.0, "#8e9b9e")
  paint.slab(pen, -7.0, -54.0, 14.0, 18.0, 2.0, "#1b2428")
  paint.slab(pen, -28.0, -64.0, 56.0, 15.0, 7.0, "#2b363b")
  pen.begin_path()
  pen.move_to(-half + 10.0, -6.0)
  pen.bezier_curve_to(-half + 60.0, -50.0, half - 60.0, -50.0, half - 10.0, -6.0)
  pen.fill_style = paint.gradient(pen, vector(-half, 0.0), vector(half, 0.0), [
    "#a82a22", "#f2684a", "#d6402d", "#a82a22", "#7c1c19",
  ])
  pen.fill()
  paint.slab(pen, -half, -8.0, 2.0 * half, 8.0, 4.0, cut_steel)
  paint.slab(pen, spoon.slot.x - width / 2.0 - 17.0, -38.0, 34.0, 8.0, 4.0, cut_steel)
  for i in 0..lid.stones { draw_stone(pen, i) }
  pen.restore()
}

// The stones make a little cairn.
fn draw_stone(pen: Pen, number: Int) {
  require 0 <= number < most_stones

  (x, y, size) = [(-96.0, -46.0, 17.0), (-93.0, -73.0, 14.0), (-97.0, -95.0, 11.0)][number]
  paint.oval(pen, vector(x, y), size * 2.1, size, "#5d6068")
  paint.oval(pen, vector(x - 3.0, y - 3.0), size * 1.85, size * 0.76, "#8b8e95")
  paint.oval(pen, vector(x - size * 0.7, y - size * 0.45), size * 0.6, size * 0.18, "#b4b7bc")
}

pub fn draw_spoon(pen: Pen, held: Spoon) {
  toward_slot = spoon.slot - held.bowl
  pen.save()
  pen.translate(held.bowl.x, held.bowl.y)
  pen.rotate(toward_slot.y.atan2(toward_slot.x))
  paint.slab(pen, 0.0, -6.0, handle_length, 12.0, 6.0, "#7a4a24")
  paint.slab(pen, 0.0, -5.0, handle_length - 1.0, 8.0, 4.0, "#b98350")
  paint.oval(pen, vector(4.0, 0.0), 31.0, 21.0, "#7a4a24")
  paint.oval(pen, vector(4.0, -0.5), 29.5, 19.0, "#b98350")
  paint.oval(pen, vector(2.0, 0.0), 21.0, 13.0, "#9a6637")
  pen.restore()
}
