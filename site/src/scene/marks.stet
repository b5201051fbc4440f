// Draws where the noodles have stuck and scorched.
import ../pot/noodle { Noodle, Segment, segments }
import ../pot/scorch
import ../pot/softness
import ./color
import ./contents
import ./paint { Pen }

// A spoon that's aimed anywhere in the ring is near enough to scrape.
const ring_radius = 16.0

// No bubble, noodle or water is this green, even to the heat camera.
const ring_color = "#b6ff3c"

// These go over all the noodles, so that a scorch isn't lost in the heap.
pub fn draw_scorches(pen: Pen, noodles: [Noodle]) {
  for noodle in noodles {
    for i in 0..segments {
      if noodle.scorch[i] > 0 { draw_segment(pen, noodle, i) }
    }
  }
}

// Rings often overlap, so each layer is finished before the next, with the stuck segments on top.
pub fn draw_stuck_places(pen: Pen, noodles: [Noodle]) {
  places = noodles.filter_map(noodle => noodle.stuck_place())
  for place in places { paint.ring(pen, place, ring_radius, 7.0, "#10202b") }
  for place in places { paint.ring(pen, place, ring_radius, 3.5, ring_color) }
  for noodle in noodles {
    if noodle.stuck is some(segment) { draw_segment(pen, noodle, segment) }
  }
}

// Its edge keeps the noodle's own color, so that a black segment shows against dark water.
fn draw_segment(pen: Pen, noodle: Noodle, i: Segment) {
  ends = [noodle.joints[i].position, noodle.joints[i + 1].position]
  doneness = softness.doneness(noodle.softness[i])
  shade = color.of_scorched_noodle(doneness, scorch.share(noodle.scorch[i]))
  paint.line(pen, ends, contents.thickness(doneness) + 3.0, color.of_noodle(doneness).css())
  paint.line(pen, ends, contents.thickness(doneness) + 1.5, shade.css())
}
