// Draws the whole picture, from the back to the front.
import browser
import ../pot/pot { Pot }
import ./camera { Camera }
import ./contents
import ./cookware
import ./effects { Effects }
import ./landscape
import ./marks
import ./paint { Pen }
import ./stove
import ./vapor

// How the picture is taken. `time` moves the clouds, the flags and the flame.
pub data Shot { camera: Camera, time: F64, shows_heat: Bool }

pub fn draw(pen: Pen, swatch: OffscreenCanvas, shot: Shot, pot: Pot, effects: Effects) {
  // Every picture has the pot's own lid, bubbles and noodles, and no others.
  claim cookware.draw_lid called and draw_inside called
  claim before draw_inside(_, drawn, _) { identical(drawn, pot) }
  claim before cookware.draw_lid(_, lid) { identical(lid, pot.lid) }
  claim before contents.draw_bubble(_, drawn) {
    any bubble in pot.bubbles { identical(drawn, bubble) }
  }

  claim before contents.draw_noodle(_, drawn) {
    any noodle in pot.noodles { identical(drawn, noodle) }
  }

  // Its marks are those of the pot's own noodles.
  claim marks.draw_stuck_places called
  claim before marks.draw_stuck_places(_, marked) { identical(marked, pot.noodles[..]) }

  (camera, time) = (shot.camera, shot.time)
  pen.reset_transform()
  pen.scale(camera.zoom, camera.zoom)
  pen.translate(-camera.corner.x, -camera.corner.y)
  pen.line_cap = :round
  pen.line_join = :round

  landscape.draw(pen, camera, F64(pot.altitude), time)
  stove.draw_trivet(pen)
  stove.draw_burner(pen, pot.burner, time)
  cookware.draw_far_wall(pen, pot.lid)
  contents.draw_water(pen, swatch, pot.water, effects.surface(), shot.shows_heat)
  draw_inside(pen, pot, effects)
  cookware.draw_shell(pen)
  cookware.draw_spoon(pen, pot.spoon)
  marks.draw_stuck_places(pen, pot.noodles)
  cookware.draw_lid(pen, pot.lid)
  for particle in effects.particles { vapor.draw_particle(pen, particle) }
}

fn draw_inside(pen: Pen, pot: Pot, effects: Effects) {
  claim every shown in pot.noodles { contents.draw_noodle(noodle: shown) called }
  claim every shown in pot.bubbles { contents.draw_bubble(bubble: shown) called }

  for streak in effects.streaks { vapor.draw_streak(pen, streak, pot.flow) }
  for noodle in pot.noodles { contents.draw_noodle(pen, noodle) }
  marks.draw_scorches(pen, pot.noodles)
  for bubble in pot.bubbles { contents.draw_bubble(pen, bubble) }
}
