import ./flow { Flow }
import ./helpers { second }
import ./spoon { Spoon }

// A place every four units, all over the lowest sixth of the water and along its edges.
fn whole_bottom() -> List<Vector> {
  List.filled_by(113 * 11, i => vector(4.0 * F64(i % 113), 200.0 + 4.0 * F64(i / 113)))
}

test "Stir scrapes the whole bottom in 90 seconds, from anywhere, however often it's pressed" {
  bowl = vector(each(22.0, 224.0, 408.0, 426.0), each(22.0, 206.0, 218.0))
  ticks_between_presses = each(1, 12, 70, 1000)
  var stir = Stir(), held = Spoon { bowl }, flow = Flow(), unscraped = whole_bottom()
  for tick in 0..90 * second {
    if tick % ticks_between_presses == 0 { stir.start() }
    held.advance(stir.next_goal(), edit flow)
    unscraped.retain(place => not held.scrapes(place))
  }

  expect unscraped.is_empty()
  expect (stir.next_goal() is none) == (ticks_between_presses == 1000)
}
