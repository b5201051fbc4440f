// Draws the whole picture, from the back to the front.
import browser
import ../pot/pot { Pot }
import ./camera { Camera }
import ./contents
import ./cookware
import ./landscape
import ./paint { Pen }
import ./stove

pub fn draw(pen: Pen, swatch: OffscreenCanvas, camera: Camera, pot: Pot, time: F64) {
  pen.reset_transform()
  pen.scale(camera.zoom, camera.zoom)
  pen.translate(-camera.corner.x, -camera.corner.y)
  pen.line_cap = :round
  pen.line_join = :round

  landscape.draw(pen, camera, F64(pot.altitude), time)
  stove.draw_trivet(pen)
  stove.draw_burner(pen, pot.burner, time)
  cookware.draw_far_wall(pen, pot.lid)
  draw_inside(pen, swatch, pot)
  cookware.draw_shell(pen)
  cookware.draw_spoon(pen, pot.spoon)
  cookware.draw_lid(pen, pot.lid)
}

fn draw_inside(pen: Pen, swatch: OffscreenCanvas, pot: Pot) {
  contents.draw_water(pen, swatch, pot.water)
  for noodle in pot.noodles { contents.draw_noodle(pen, noodle) }
  for bubble in pot.bubbles { contents.draw_bubble(pen, bubble) }
}
