// Draws the trivet that the pot stands on, and the burner that slides under it.
import browser
import ../pot/burner { Burner }
import ../pot/space { vector, width }
import ./cookware
import ./paint { Pen }

pub const ground = 384.0

const underside = space.depth + cookware.wall + 2.0
const burner_top = underside + 44.0
const iron = "#23282d"

pub fn draw_trivet(pen: Pen) {
  paint.oval(pen, vector(width / 2.0, ground + 2.0), 310.0, 15.0, "#10182830")
  for (x, outward) in [(6.0, -1.0), (width - 6.0, 1.0)] {
    leg = [(0.0, underside + 4.0), (30.0, underside + 26.0), (46.0, ground), (62.0, ground)]
    paint.line(pen, leg.map(((out, y)) => vector(x + out * outward, y)), 8.0, iron)
  }

  paint.slab(pen, -10.0, underside, width + 20.0, 7.0, 3.0, iron)
}

// `time` makes the flame flicker.
pub fn draw_burner(pen: Pen, burner: Burner, time: F64) {
  pen.save()
  pen.translate(burner.x(), burner_top)
  if burner.flame > 0 { draw_flame(pen, burner.strength(), time) }
  draw_canister(pen)
  paint.slab(pen, -7.0, 6.0, 14.0, 24.0, 2.0, "#c9a24b")
  paint.slab(pen, -42.0, -2.0, 84.0, 11.0, 5.0, "#4b535a")
  paint.slab(pen, -42.0, -2.0, 84.0, 4.0, 2.0, "#aab3b8")
  pen.restore()
}

fn draw_canister(pen: Pen) {
  foot = ground - burner_top
  pen.begin_path()
  pen.round_rect(-50, 26, 100, foot - 26.0, [30.0, 30.0, 5.0, 5.0])
  pen.fill_style = paint.gradient(pen, vector(-50.0, 0.0), vector(50.0, 0.0), [
    "#1f4e79", "#3f86bd", "#2a669b", "#173a5c",
  ])
  pen.fill()
  paint.slab(pen, -52.0, foot - 6.0, 104.0, 7.0, 3.0, "#c4ccd0")

  // The arrows say that it slides.
  for side in [-1.0, 1.0] {
    arrow = [vector(side * 20.0, 48.0), vector(side * 29.0, 57.0), vector(side * 20.0, 66.0)]
    paint.line(pen, arrow, 3.5, "#fff6e8")
  }

  paint.line(pen, [vector(-27.0, 57.0), vector(27.0, 57.0)], 3.5, "#fff6e8")
}

fn draw_flame(pen: Pen, strength: F64, time: F64) {
  paint.glow(pen, vector(0.0, -20.0), 50.0 + 60.0 * strength, "#ffb24d66", "#ffb24d00")
  for (size, color) in [(1.0, "#ff8a2bdd"), (0.74, "#ffd45ee6"), (0.42, "#3f8dff")] {
    for i in -4..=4 {
      place = F64(i)
      flicker = 0.1 * (time * 23.0 + place * 2.4).sin() + 0.07 * (time * 37.0 - place * 5.1).sin()
      height = (12.0 + 32.0 * strength) * (1.0 + flicker) * size
      draw_tongue(pen, place * 8.6, place * 6.0 * strength * size, height, color)
    }
  }
}

fn draw_tongue(pen: Pen, x: F64, lean: F64, height: F64, color: Str) {
  pen.begin_path()
  pen.move_to(x - 4.0, 0)
  pen.quadratic_curve_to(x - 9.0 + lean / 2.0, -height / 2.0, x + lean, -height)
  pen.quadratic_curve_to(x + 9.0 + lean / 2.0, -height / 2.0, x + 4.0, 0)
  paint.fill(pen, color)
}
