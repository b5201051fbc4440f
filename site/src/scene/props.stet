// Draws what stands round the camp: a palm by the sea, pines higher up, and then a tent and flags.
import browser
import ../pot/space { Vector, vector }
import ./paint { Pen }

const flag_colors = ["#2f6fd0", "#fafafa", "#d9382c", "#2f9e57", "#f5c531"]

pub fn draw(pen: Pen, altitude: F64, time: F64) {
  between(pen, altitude, 0.0, 700.0, () => draw_palm(pen, vector(-178.0, 368.0), time))
  between(pen, altitude, 1000.0, 3900.0, () => {
    for (x, height) in [
      (-330.0, 250.0), (-190.0, 290.0), (-120.0, 170.0), (640.0, 230.0), (770.0, 300.0),
    ] {
      draw_pine(pen, vector(x, 364.0), height)
    }
  })

  between(pen, altitude, 4400.0, 8000.0, () => draw_tent(pen, vector(-150.0, 368.0)))
  between(pen, altitude, 3200.0, 8849.0, () => draw_flags(pen, time))
}

// Draws something that belongs between two altitudes, and fades out beyond them.
fn between(pen: Pen, altitude: F64, lowest: F64, highest: F64, draw_it: fn()) {
  opacity = 1.0 - max(lowest - altitude, altitude - highest) / 200.0
  if opacity <= 0.0 { return }

  pen.global_alpha = min(opacity, 1.0)
  draw_it()
  pen.global_alpha = 1
}

fn draw_palm(pen: Pen, foot: Vector, time: F64) {
  crown = foot + vector(36.0, -300.0)
  pen.begin_path()
  pen.move_to(foot.x, foot.y)
  pen.quadratic_curve_to(foot.x - 14.0, foot.y - 170.0, crown.x, crown.y)
  paint.stroke(pen, 15.0, "#94693f")

  for i, angle in [-3.5, -3.0, -2.4, -1.6, -0.8, -0.2, 0.4] {
    swayed = angle + 0.04 * (time * 1.3 + F64(i)).sin()
    reach = vector(swayed.cos(), swayed.sin()) * 104.0
    (tip, bend) = (crown + reach + vector(0.0, 26.0), crown + reach * 0.55)
    pen.begin_path()
    pen.move_to(crown.x, crown.y)
    pen.quadratic_curve_to(bend.x - 8.0, bend.y - 42.0, tip.x, tip.y)
    pen.quadratic_curve_to(bend.x + 8.0, bend.y + 2.0, crown.x, crown.y)
    paint.fill(pen, if i % 2 == 0 { "#2f8a4f" } else { "#46a65a" })
  }

  for x in [-7.0, 8.0] { paint.disc(pen, crown + vector(x, 9.0), 8.0, "#5e3f22") }
}

fn draw_pine(pen: Pen, foot: Vector, height: F64) {
  paint.slab(pen, foot.x - 5.0, foot.y - 40.0, 10.0, 40.0, 2.0, "#5b4028")
  for tier in 0..4 {
    base = foot + vector(0.0, -height * (0.1 + 0.18 * F64(tier)))
    half = vector(height * (0.22 - 0.04 * F64(tier)), 0.0)
    top = base + vector(0.0, -height * 0.36)
    paint.polygon(pen, [base - half, top, base + half], "#2c6b4a")
    paint.polygon(pen, [base, top, base + half], "#21543d")
  }
}

fn draw_tent(pen: Pen, foot: Vector) {
  top = foot + vector(0.0, -118.0)
  paint.polygon(pen, [top, top + vector(-96.0, 12.0), foot + vector(-170.0, -6.0), foot], "#e39a17")
  paint.polygon(pen, [foot - vector(84.0, 0.0), top, foot + vector(84.0, 0.0)], "#fbc02d")
  paint.polygon(
    pen,
    [foot - vector(30.0, 0.0), top + vector(0.0, 30.0), foot + vector(30.0, 0.0)],
    "#6b3d12",
  )
}

// Two strings of prayer flags hang from a pole, behind the pot.
fn draw_flags(pen: Pen, time: F64) {
  top = vector(622.0, -90.0)
  paint.line(pen, [top, vector(630.0, 368.0)], 6.0, "#5b4028")
  for end in [vector(-560.0, 20.0), vector(1150.0, 330.0)] {
    count = ((end - top).length() / 36.0).to_int_clamped(1, 99)
    string = List.filled_by(count + 1, i => on_string(top, end, F64(i) / F64(count)))
    paint.line(pen, string, 1.2, "#3b3340")
    for i in 0..count {
      (from, to) = (string[i].mix(string[i + 1], 0.2), string[i + 1])
      hang = vector(9.0 + 7.0 * (time * 5.0 + F64(i) * 1.3).sin(), 30.0)
      paint.polygon(pen, [from, to, to + hang, from + hang], flag_colors[i % flag_colors.size])
    }
  }
}

fn on_string(from: Vector, to: Vector, share: F64) -> Vector {
  from.mix(to, share) + vector(0.0, 260.0 * share * (1.0 - share))
}
