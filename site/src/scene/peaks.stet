// Draws the ranges of peaks in the distance.
import browser
import ../pot/space { Vector, vector }
import ./camera { Camera }
import ./color { Color, hex }
import ./paint { Pen, scatter }
import ./stove

// A range of peaks. Its foot is at `level` when it's seen from the sea, and sinks by `sinking` for
// each kilometer of the climb.
data Ridge { level: F64, sinking: F64, height: F64, span: F64, rock: u32, has_snow: Bool, seed: u8 }

const ridges = [
  Ridge {
    level: 150.0,
    sinking: 35.0,
    height: 330.0,
    span: 250.0,
    rock: 0x7f93c0,
    has_snow: true,
    seed: 3,
  },
  Ridge {
    level: 215.0,
    sinking: 30.0,
    height: 250.0,
    span: 200.0,
    rock: 0x556b99,
    has_snow: true,
    seed: 11,
  },
  Ridge {
    level: 250.0,
    sinking: 44.0,
    height: 130.0,
    span: 280.0,
    rock: 0x3f7a78,
    has_snow: false,
    seed: 7,
  },
]

pub fn draw(pen: Pen, camera: Camera, altitude: F64, sky: Color, mist: Color) {
  for ridge in ridges { draw_ridge(pen, camera, ridge, altitude, sky, mist) }
}

fn draw_ridge(pen: Pen, camera: Camera, ridge: Ridge, altitude: F64, sky: Color, mist: Color) {
  foot = ridge.level + ridge.sinking * altitude / 1000.0
  first = ((camera.corner.x - ridge.span) / ridge.span).floor().to_int_clamped(-99, 99)
  last = (camera.far_corner().x / ridge.span).ceil().to_int_clamped(-99, 99) + 1
  rock = hex(ridge.rock).mix(sky, 0.2)
  for i in first..=last {
    seed = Int(ridge.seed) * 1000 + i
    height = ridge.height * (0.55 + 0.45 * scatter(seed))
    top = vector((F64(i) + 0.6 * scatter(seed + 300)) * ridge.span, foot - height)
    draw_peak(pen, top, height, if ridge.has_snow { 1.05 } else { 2.4 }, rock, ridge.has_snow)
  }

  // Mist lies in the valleys, and hides the peaks' feet.
  mist_top = foot - ridge.height / 2.0
  colors = [mist.css(opacity: 0.0), rock.mix(mist, 0.72).css()]
  pen.fill_style = paint.gradient(pen, vector(0.0, mist_top), vector(0.0, foot), colors)
  pen.fill_rect(camera.corner.x, mist_top, camera.size.x, stove.ground - mist_top)
}

// The outlines are for a peak that's 1 high, with its top at the origin.
const outline = [
  (0.0, 0.0), (0.2, 0.2), (0.3, 0.24), (0.62, 0.66), (1.0, 1.0), (-1.0, 1.0), (-0.58, 0.52),
  (-0.42, 0.44), (-0.14, 0.1),
]

const snow_cap = [
  (0.0, 0.0), (0.2, 0.2), (0.3, 0.24), (0.42, 0.4), (0.24, 0.34), (0.15, 0.47), (0.02, 0.33),
  (-0.12, 0.45), (-0.2, 0.32), (-0.37, 0.38), (-0.14, 0.1),
]

const shaded_face = [
  (0.0, 0.0), (0.2, 0.2), (0.3, 0.24), (0.62, 0.66), (1.0, 1.0), (0.2, 1.0), (-0.02, 0.62),
  (0.08, 0.4), (-0.04, 0.2),
]

fn draw_peak(pen: Pen, top: Vector, height: F64, spread: F64, rock: Color, has_snow: Bool) {
  size = vector(height * spread, height)
  paint.polygon(pen, placed(outline, top, size), rock.css())
  if has_snow { paint.polygon(pen, placed(snow_cap, top, size), "#fdf8f4") }
  paint.polygon(pen, placed(shaded_face, top, size), "#1b2a6b30")
}

fn placed(shape: [(F64, F64)], origin: Vector, size: Vector) -> List<Vector> {
  shape.map(((x, y)) => origin + vector(x, y).times(size))
}
