// Draws what's in the pot: the water, its bubbles and the noodles.
import browser
import ../pot/bubble { Bubble }
import ../pot/field
import ../pot/noodle { Noodle }
import ../pot/softness
import ../pot/space { Vector, vector }
import ../pot/water { Water }
import ./color
import ./paint { Pen }

// A noodle's color changes in steps of this much doneness, so that a run of segments is one stroke.
const shade_step = 0.08

// Paints a pixel for each of the water's nodes on `swatch`, and stretches that over the pot.
pub fn draw_water(
  pen: Pen,
  swatch: OffscreenCanvas,
  water: Water,
  surface: [Vector],
  shows_heat: Bool,
) {
  swatch_pen = swatch.get_context("2d") else return
  swatch_pen.put_image_data(
    ImageData(pixels_of(water, shows_heat), field.columns, field.rows),
    0,
    0,
  )

  pen.save()
  paint.trace_path(pen, surface + [vector(space.width, space.depth), vector(0.0, space.depth)])
  pen.clip()

  // The top row is drawn once more by itself, to fill the crests of the waves.
  (half, width) = (field.spacing / 2.0, space.width + field.spacing)
  pen.draw_image(swatch, 0, 0, field.columns, 1, -half, -20, width, 20)
  pen.draw_image(swatch, -half, -half, width, space.depth + field.spacing)
  pen.restore()
  paint.line(pen, surface, 2.5, "#d6f4ffcc")
}

fn pixels_of(water: Water, shows_heat: Bool) -> List<u8> {
  mean = water.mean()
  var pixels = List<u8>()
  for i, temperature in water.temperatures.values {
    daylight = 1.14 - 0.3 * F64(i) / F64(field.nodes)
    shade = if shows_heat {
      color.of_heat(temperature)
    } else {
      color.of_water(temperature, mean) * daylight
    }

    pixels.extend([byte(shade.red), byte(shade.green), byte(shade.blue), 255])
  }

  pixels
}

fn byte(level: F64) -> u8 { u8(level.to_int_clamped(0, 255)) }

pub fn draw_bubble(pen: Pen, bubble: Bubble) {
  // It only seems to grow when it does grow.
  claim before paint.disc(_, _, radius, _) { bubble.radius > 0.0 and radius <= bubble.radius }
  claim if bubble.radius > 0.0 { paint.disc(radius: bubble.radius) called }

  if not bubble.exists() { return }

  radius = bubble.radius
  middle = vector(bubble.position.x, min(bubble.position.y, space.depth - radius))
  paint.disc(pen, middle, radius, "#ffffff38")
  paint.stroke(pen, 1.3, "#fffffff0")
  if radius > 4.0 {
    paint.disc(pen, middle - vector(radius, radius) * 0.36, radius * 0.22, "#fff")
  }
}

// It pales and swells as it softens, segment by segment.
pub fn draw_noodle(pen: Pen, noodle: Noodle) {
  claim every segment in 0..24 { trace_segment(i: segment) called }

  shades = noodle.softness.map(soft => (softness.doneness(soft) / shade_step).round() * shade_step)
  pen.begin_path()
  for i in 0..shades.size { trace_segment(pen, noodle, i) }
  paint.stroke(pen, thickness(shades.max() else 0.0) + 1.8, "#3a200d70")

  pen.begin_path()
  for i, shade in shades {
    trace_segment(pen, noodle, i)
    if shades.get(i + 1) == shade { continue }
    paint.stroke(pen, thickness(shade), color.of_noodle(shade).css())
    pen.begin_path()
  }
}

pub fn thickness(doneness: F64) -> F64 { 3.6 + 1.9 * doneness }

// A curve that rounds off the joint at the segment's start, and ends at the segment's middle.
fn trace_segment(pen: Pen, noodle: Noodle, i: Int) {
  require 0 <= i < noodle.softness.size

  joint = noodle.joints[i].position
  from = if i == 0 { joint } else { noodle.middle_of(i - 1) }
  to = if i == noodle.softness.size - 1 {
    noodle.joints[i + 1].position
  } else {
    noodle.middle_of(i)
  }

  pen.line_to(from.x, from.y)
  pen.quadratic_curve_to(joint.x, joint.y, to.x, to.y)
}
