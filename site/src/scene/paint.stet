// Plain shapes on a canvas.
import browser
import math { tau }
import shading
import ../pot/space { Vector }

pub type Pen = CanvasRenderingContext2D

// A number from 0 to 1 that looks random, and is always the same for a seed.
pub fn scatter(seed: Int) -> F64 { F64(shading.random(seed)) }

// What's drawn next has its origin halfway between two points, and its x axis running through them.
pub fn lay_across(pen: Pen, left: Vector, right: Vector) {
  (middle, along) = (left.mix(right, 0.5), right - left)
  pen.translate(middle.x, middle.y)
  pen.rotate(along.y.atan2(along.x))
}

pub fn disc(pen: Pen, middle: Vector, radius: F64, color: Str) {
  oval(pen, middle, radius, radius, color)
}

pub fn oval(pen: Pen, middle: Vector, half_width: F64, half_height: F64, color: Str) {
  pen.begin_path()
  pen.ellipse(middle.x, middle.y, half_width, half_height, 0, 0, tau)
  fill(pen, color)
}

pub fn ring(pen: Pen, middle: Vector, radius: F64, width: F64, color: Str) {
  pen.begin_path()
  pen.arc(middle.x, middle.y, radius, 0, tau)
  stroke(pen, width, color)
}

pub fn slab(pen: Pen, x: F64, y: F64, width: F64, height: F64, rounding: F64, color: Str) {
  pen.begin_path()
  pen.round_rect(x, y, width, height, rounding)
  fill(pen, color)
}

pub fn line(pen: Pen, points: [Vector], width: F64, color: Str) {
  trace_path(pen, points)
  stroke(pen, width, color)
}

pub fn polygon(pen: Pen, points: [Vector], color: Str) {
  trace_path(pen, points)
  fill(pen, color)
}

pub fn trace_path(pen: Pen, points: [Vector]) {
  pen.begin_path()
  for point in points { pen.line_to(point.x, point.y) }
}

pub fn fill(pen: Pen, color: Str) {
  pen.fill_style = color
  pen.fill()
}

pub fn stroke(pen: Pen, width: F64, color: Str) {
  pen.line_width = width
  pen.stroke_style = color
  pen.stroke()
}

// A gradient whose colors are spaced evenly.
pub fn gradient(pen: Pen, from: Vector, to: Vector, colors: [Text]) -> CanvasGradient {
  blend = pen.create_linear_gradient(from.x, from.y, to.x, to.y)
  for i, color in colors { blend.add_color_stop(F64(i) / F64(colors.size - 1), color) }
  blend
}

// A disc that fades out from its middle.
pub fn glow(pen: Pen, middle: Vector, radius: F64, color: Str, faded: Str) {
  blend = pen.create_radial_gradient(middle.x, middle.y, 0, middle.x, middle.y, radius)
  blend.add_color_stop(0, color)
  blend.add_color_stop(1, faded)
  pen.fill_style = blend
  pen.fill_rect(middle.x - radius, middle.y - radius, 2.0 * radius, 2.0 * radius)
}
