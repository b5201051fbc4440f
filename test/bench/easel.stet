// Draws one thing on each of some small canvases, with the page's own drawing code.
import browser
import random
import ../pot/bubble { Bubble }
import ../pot/burner { Burner }
import ../pot/field
import ../pot/flow { Flow }
import ../pot/motion { Grain }
import ../pot/mountain
import ../pot/noodle { Noodle }
import ../pot/space { Vector, vector }
import ../pot/spoon { Spoon }
import ../pot/water { Water }
import ../scene/contents
import ../scene/marks
import ../scene/paint { Pen }

// Each canvas is 200 pixels square, and has its subject's middle in its own.
const zoom = 4.0
const half_view = 25.0

// The ticks in a minute on the cook's watch.
const minute = 180

const ink = "#000"
const origin = vector(0.0, 0.0)

// It's hot enough on the summit for a bubble to grow by 0.2 at each tick.
fn still_water() -> Water { Water(80.0) }

fn grown_to(radius: F64) -> Bubble {
  (water, flow) = (still_water(), Flow())
  var bubble = Bubble(), rng = random.new(1)
  while bubble.radius < radius - 0.01 { _ = bubble.advance(water, flow, mountain.summit, edit rng) }
  bubble
}

fn pen_on(canvas: HTMLCanvasElement, middle: Vector) -> Pen {
  pen = canvas.get_context("2d") else panic("a new canvas has a 2D context")
  pen.scale(zoom, zoom)
  pen.translate(half_view - middle.x, half_view - middle.y)
  pen
}

fn draw_water(canvas: HTMLCanvasElement, bubble: Bubble, has_bubble: Bool) {
  pen = pen_on(canvas, bubble.position)
  swatch = OffscreenCanvas(field.columns, field.rows)
  contents.draw_water(pen, swatch, still_water(), [origin, vector(space.width, 0.0)], false)
  if has_bubble { contents.draw_bubble(pen, bubble) }
}

type Shape = disc | oval | ring | slab | line | polygon | glow | noodle_end

fn draw_shape(canvas: HTMLCanvasElement, shape: Shape) {
  pen = pen_on(canvas, origin)
  corners = [vector(-16.0, -7.0), vector(16.0, -7.0), vector(16.0, 7.0), vector(-16.0, 7.0)]
  match shape {
    :disc => paint.disc(pen, origin, 10.0, ink)
    :oval => paint.oval(pen, origin, 18.0, 9.0, ink)
    :ring => paint.ring(pen, origin, 14.0, 4.0, ink)
    :slab => paint.slab(pen, -20.0, -6.0, 40.0, 12.0, 2.0, ink)
    :line => paint.line(pen, [vector(-15.0, 0.0), vector(15.0, 0.0)], 8.0, ink)
    :polygon => paint.polygon(pen, corners, ink)
    :glow => paint.glow(pen, origin, 17.0, ink, "#00000000")
    :noodle_end => {
      foot = vector(20.0 - noodle.length, 0.0)
      contents.draw_noodle(pen, Noodle(foot, vector(1.0, 0.0), Grain { floor: 0.0, wave: 0.0 }))
    }
  }
}

// A half-cooked noodle lies on the floor and sticks by its first segment, which is over the middle of the
// flame.
fn draw_scorch(canvas: HTMLCanvasElement, minutes: Int, is_freed: Bool) {
  place = vector(56.0, 230.0)
  var lying = Noodle(place - vector(7.5, 0.0), vector(1.0, 0.0), Grain { floor: 0.0, wave: 0.0 })
  for _ in 0..4 * minute { lying.cook(Water(100.0)) }
  while lying.stuck is none { lying.settle(Burner { flame: 0 }, Spoon {}) }
  for _ in 0..minutes {
    for _ in 0..minute { lying.settle(Burner { flame: 100, place: 0 }, Spoon {}) }
  }

  if is_freed {
    lying.settle(Burner {}, Spoon { bowl: place, velocity: vector(90.0, 0.0) })
  }

  pen = pen_on(canvas, place)
  contents.draw_noodle(pen, lying)
  marks.draw_scorches(pen, [lying])
  marks.draw_stuck_places(pen, [lying])
}

pub view Easel() {
  for minutes in [0, 2, 4] {
    for is_freed in [false, true] {
      <canvas
        id={if is_freed { "freed-{minutes}" } else { "stuck-{minutes}" }}
        width="200"
        height="200"
        on.mount={draw_scorch(element, minutes, is_freed)}
      ></canvas>
    }
  }
  for radius in [4, 7, 10, 13] {
    for has_bubble in [false, true] {
      <canvas
        id={if has_bubble { "bubble-{radius}" } else { "water-{radius}" }}
        width="200"
        height="200"
        on.mount={draw_water(element, grown_to(F64(radius)), has_bubble)}
      ></canvas>
    }
  }
  for shape in Shape.all {
    <canvas id={shape.name} width="200" height="200" on.mount={draw_shape(element, shape)}></canvas>
  }
}
