// The canvas, and the loop that keeps it moving.
import browser
import page
import ../cook
import ../hands { Zone }
import ../options
import ../pot/field
import ../pot/space { Vector }
import ../presses
import ../scene/camera { Camera, Clearing }
import ../scene/scene { Shot }

// More pixels than this to each of the page's cost time, and add little.
const finest_pixel_ratio = 2.0

pub view Stage() {
  var hovered = Zone.scenery

  <canvas
    class="over-{@hovered.name}"
    class.holding={hands.is_holding}
    role="img"
    aria-label="A cutaway pot on a burner"
    on.mount={await animate(element)}
    on.pointerdown={
      if event.button == 0 and not presses.is_repeat(event) {
        hands.grab(event.id, point_of(event), zone_of(event))
      }
    }
    on.pointermove={
      @hovered = zone_of(event)
      hands.drag(event.id, point_of(event))
    }
    on.pointerup={hands.let_go(event.id)}
    on.pointercancel={hands.let_go(event.id)}
  ></canvas>
}

fn point_of(event: PointerEvent) -> Vector {
  camera_for(event.width, event.height).point_at(event.x, event.y)
}

fn zone_of(event: PointerEvent) -> Zone {
  camera = camera_for(event.width, event.height)
  hands.zone_at(camera.point_at(event.x, event.y), camera.zoom, cook.pot.noodles)
}

// The styles leave a clearing between the words. This measures it in the same pixels as `height`.
fn camera_for(width: F64, height: F64) -> Camera {
  picture = page.rect(".stage") else panic("the page has no stage")
  clear = page.rect(".clearing") else panic("the overlay has no clearing")
  scale = height / max(picture.height, 1.0)
  top = (clear.y - picture.y) * scale
  Camera(width, height, Clearing { top, bottom: top + clear.height * scale })
}

fn animate(canvas: HTMLCanvasElement) {
  pen = canvas.get_context("2d") else return
  swatch = OffscreenCanvas(field.columns, field.rows)
  if window.match_media("(prefers-reduced-motion: reduce)").matches { cook.set_pace(:paused) }

  var last_frame = await Window.next_frame()
  loop {
    now = await Window.next_frame()
    cook.pass_time((now - last_frame) / 1000.0)
    last_frame = now
    time = F64(cook.ticks_passed) * space.tick
    shot = Shot { camera: fit(canvas), time, shows_heat: options.shows_heat }
    scene.draw(pen, swatch, shot, cook.pot, cook.effects)
  }
}

// Gives the canvas as many pixels as it covers on the screen.
fn fit(canvas: HTMLCanvasElement) -> Camera {
  ratio = min(window.device_pixel_ratio, finest_pixel_ratio)
  width = (F64(canvas.client_width) * ratio).to_int_clamped(1, 8192)
  height = (F64(canvas.client_height) * ratio).to_int_clamped(1, 8192)
  if canvas.width != width or canvas.height != height {
    canvas.width = width
    canvas.height = height
  }

  camera_for(F64(width), F64(height))
}
