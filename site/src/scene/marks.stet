// Draws where the noodles have stuck and scorched.
import ../pot/noodle { Noodle, Segment }
import ../pot/scorch
import ../pot/softness
import ./color
import ./contents
import ./paint { Pen }

// A spoon that's aimed anywhere in the ring is near enough to scrape.
const ring_radius = 16.0

// No bubble, noodle or water is this green, even to the heat camera.
const ring_color = "#b6ff3c"

// These go over all the noodles, so that a scorch isn't lost in the heap.
pub fn draw_scorches(pen: Pen, noodles: [Noodle]) {
  for strand in noodles {
    for i in 0..noodle.segments {
      if strand.scorch[i] > 0 { draw_segment(pen, strand, i) }
    }
  }
}

// Rings often overlap, so each layer is finished before the next, with the stuck segments on top.
pub fn draw_stuck_places(pen: Pen, noodles: [Noodle]) {
  places = noodles.filter_map(strand => strand.stuck_place())
  for place in places { paint.ring(pen, place, ring_radius, 7.0, "#10202b") }
  for place in places { paint.ring(pen, place, ring_radius, 3.5, ring_color) }
  for strand in noodles {
    if strand.stuck is some(segment) { draw_segment(pen, strand, segment) }
  }
}

// Its edge keeps the noodle's own color, so that a black segment shows against dark water.
fn draw_segment(pen: Pen, strand: Noodle, i: Segment) {
  ends = [strand.joints[i].position, strand.joints[i + 1].position]
  doneness = softness.doneness(strand.softness[i])
  shade = color.of_scorched_noodle(doneness, scorch.share(strand.scorch[i]))
  paint.line(pen, ends, contents.thickness(doneness) + 3.0, color.of_noodle(doneness).css())
  paint.line(pen, ends, contents.thickness(doneness) + 1.5, shade.css())
}
