// Draws the world behind the pot. Things that are left below sink out of sight as it climbs.
import browser
import math
import ../pot/space { Vector, vector }
import ./camera { Camera }
import ./color { hex, ramp }
import ./paint { Pen, scatter }
import ./peaks
import ./props

// Each of these has a color for some altitudes, and is blended between them.
const zenith: List<(F64, u32)> = [
  (0.0, 0x62b4e4), (3400.0, 0x3d8fdc), (5400.0, 0x2a5cb4), (8849.0, 0x0c1445),
]

const mid_sky: List<(F64, u32)> = [(0.0, 0x9bd3ee), (5400.0, 0x6fa0e0), (8849.0, 0x4a4fa3)]

const haze: List<(F64, u32)> = [
  (0.0, 0xfff0d2), (3400.0, 0xdcf0fa), (5400.0, 0xcfe0f7), (8849.0, 0xf7b592),
]

const soil: List<(F64, u32)> = [
  (0.0, 0xefd6a0),
  (700.0, 0x8fb257),
  (3400.0, 0x73914f),
  (4600.0, 0x8d8478),
  (5400.0, 0xa5a3a6),
  (6400.0, 0xeef3fb),
]

const horizon = 340.0

pub fn draw(pen: Pen, camera: Camera, altitude: F64, time: F64) {
  draw_sky(pen, camera, altitude)
  peaks.draw(pen, camera, altitude, ramp(zenith, altitude), ramp(haze, altitude))
  draw_clouds(pen, camera, altitude, time)
  draw_sea(pen, camera, altitude, time)
  draw_ground(pen, camera, altitude)
  props.draw(pen, altitude, time)
}

fn draw_sky(pen: Pen, camera: Camera, altitude: F64) {
  colors = [zenith, mid_sky, haze].map(stops => ramp(stops, altitude).css())
  pen.fill_style = paint.gradient(pen, vector(0.0, -300.0), vector(0.0, 290.0), colors)
  pen.fill_rect(camera.corner.x, camera.corner.y, camera.size.x, camera.size.y)

  starlight = ((altitude - 6000.0) / 2800.0).clamp(0.0, 1.0)
  if starlight == 0.0 { return }
  for i in 0..90 {
    height = scatter(i + 500)
    star =
      vector(camera.corner.x + scatter(i) * camera.size.x, 60.0 + (camera.corner.y - 60.0) * height)
    paint.disc(pen, star, 0.6 + scatter(i + 900), color.white.css(opacity: starlight * height))
  }
}

// The clouds start overhead, and end up as a sea below the summit.
fn draw_clouds(pen: Pen, camera: Camera, altitude: F64, time: F64) {
  tint = color.white.mix(ramp(haze, altitude), 0.35)
  climbed = altitude / 8849.0
  for i in 0..14 {
    size = 22.0 + 22.0 * scatter(i + 40) + 16.0 * climbed
    x = (F64(i) * 157.0 + time * (4.0 + 6.0 * scatter(i + 60))).floor_mod(2200.0) - 880.0
    overhead = -60.0 - 900.0 * scatter(i + 80)
    y = overhead + (horizon + 20.0 * scatter(i) - overhead) * climbed.sqrt()
    if camera.corner.x - 200.0 < x < camera.far_corner().x + 200.0 {
      draw_cloud(pen, vector(x, y), size, tint.css(opacity: 0.85))
    }
  }
}

fn draw_cloud(pen: Pen, base: Vector, size: F64, tint: Str) {
  pen.begin_path()
  for (along, radius) in [(-1.9, 0.55), (-1.0, 0.9), (0.1, 1.15), (1.2, 0.75), (2.0, 0.45)] {
    pen.arc(base.x + along * size, base.y, radius * size, math.pi, 0)
  }

  paint.fill(pen, tint)
}

fn draw_sea(pen: Pen, camera: Camera, altitude: F64, time: F64) {
  level = 246.0 + altitude * 0.12
  if level > horizon + 30.0 { return }

  pen.fill_style =
    paint.gradient(pen, vector(0.0, level), vector(0.0, level + 110.0), ["#2b8fbd", "#74d6d0"])
  pen.fill_rect(camera.corner.x, level, camera.size.x, 130)
  for i in 0..36 {
    near = scatter(i + 200)
    x = camera.corner.x + scatter(i + 100) * camera.size.x + 8.0 * (time + F64(i)).sin()
    paint.slab(pen, x, level + 6.0 + near * 86.0, 14.0 + 34.0 * near, 2.0, 1.0, "#ffffff70")
  }
}

fn draw_ground(pen: Pen, camera: Camera, altitude: F64) {
  (left, far) = (camera.corner.x, camera.far_corner())
  var edge = List.filled_by(41, i => ground_at(left + camera.size.x * F64(i) / 40.0))
  edge.extend([far, vector(left, far.y)])

  lit = ramp(soil, altitude)
  colors = [lit.css(), lit.mix(hex(0x303a66), 0.3).css()]
  paint.trace_path(pen, edge)
  pen.fill_style = paint.gradient(pen, vector(0.0, horizon), vector(0.0, 520.0), colors)
  pen.fill()

  pebble = lit.mix(hex(0x303a66), 0.3).css()
  for i in 0..30 {
    spot =
      vector(left + scatter(i + 700) * camera.size.x, horizon + 30.0 + scatter(i + 800) * 110.0)
    size = 2.0 + 5.0 * scatter(i + 600)
    paint.oval(pen, spot, size * 1.7, size * 0.7, pebble)
  }
}

fn ground_at(x: F64) -> Vector {
  vector(x, horizon + 4.0 + 7.0 * (x / 130.0).sin() + 3.0 * (x / 47.0).sin())
}
