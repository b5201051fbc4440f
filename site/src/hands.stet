// What the cook's hands are holding. One pointer can stir while another slides the burner.
import ./cook
import ./pot/burner
import ./pot/noodle { Noodle }
import ./pot/space { Vector }
import ./pot/stir { Stir }
import ./scene/stove

// A press within this many screen pixels of a stuck place is meant for the spoon, wherever it
// lands.
const ring_reach = 16.0

pub type Zone = pot | stove | scenery

data SpoonHand { pointer: Int, point: Vector }

// `offset` is how far the burner's middle is from the pointer, so that it doesn't jump when
// grabbed.
data BurnerHand { pointer: Int, offset: F64 }

// If several pointers are on one thing, it follows the latest of them that's still down.
var spoon_hands: List<SpoonHand> = []
var burner_hands: List<BurnerHand> = []

var button_stir = Stir()

pub live is_holding = not (@spoon_hands.is_empty() and @burner_hands.is_empty())

// `zoom` is how many screen pixels each of the pot's units takes.
pub fn zone_at(point: Vector, zoom: F64, noodles: [Noodle]) -> Zone {
  places = noodles.filter_map(noodle => noodle.stuck_place())
  if places.any(place => (point - place).length() * zoom <= ring_reach) { return :pot }
  if not (-30.0 <= point.x <= space.width + 30.0) { return :scenery }
  if space.rim <= point.y <= space.depth + 12.0 { return :pot }
  if space.depth < point.y <= stove.ground + 16.0 { :stove } else { :scenery }
}

pub fn grab(pointer: Int, point: Vector, zone: Zone) {
  // A context menu can swallow a release, so this pointer may still seem to be holding something.
  let_go(pointer)
  match zone {
    :pot => {
      cook.resume()
      @spoon_hands.push(SpoonHand { pointer, point })
      @button_stir = Stir()
    }
    :stove => {
      offset = cook.pot.burner.x() - point.x
      @burner_hands.push(BurnerHand {
        pointer,
        offset: if offset.abs() <= burner.reach { offset } else { 0.0 },
      })

      drag(pointer, point)
    }
    :scenery => {}
  }
}

pub fn drag(pointer: Int, point: Vector) {
  for edit hand in @spoon_hands {
    if hand.pointer == pointer { hand.point = point }
  }

  if @burner_hands.last() is some(hand) and hand.pointer == pointer {
    cook.move_burner(burner.place_at(point.x + hand.offset))
  }
}

pub fn let_go(pointer: Int) {
  @spoon_hands.retain(hand => hand.pointer != pointer)
  @burner_hands.retain(hand => hand.pointer != pointer)
}

// A button that's let go in another window is never reported.
task let_go_on_leaving {
  loop {
    await Window.wait_for(["blur"])
    @spoon_hands.clear()
    @burner_hands.clear()
  }
}

pub fn stir() {
  cook.resume()
  @button_stir.start()
}

// Where the spoon should head for in the coming tick, if anyone is stirring.
pub fn next_spoon_goal() -> Vector? {
  if @spoon_hands.last() is some(hand) { return hand.point }
  @button_stir.next_goal()
}
