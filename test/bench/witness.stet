// Looks at the page's own pot after every frame, and lists what it has seen happen to it. It knows
// nothing of the code that changed the pot, and shares none of the claims' functions.
import ../cook
import ../pot/mountain
import ../pot/pot { Pot }

type Sighting =
  | grew
  | lifted
  | softened
  | grew_in_cool_water
  | lifted_by_weak_steam
  | stiffened
  | noodles_came_or_went
  | segments_came_or_went

type FloorSighting = held | scorched | scraped | slipped | scorched_off_the_flame | scorch_faded

var seen = Set<Sighting>()
var seen_on_floor = Set<FloorSighting>()

task watch {
  loop {
    (before, then) = (copy cook.pot, copy cook.ticks_passed)
    _ = await Window.next_frame()
    look_at_noodles(before, cook.pot)

    // After several ticks, the water, the steam and the spoon aren't as they were at the first.
    if cook.ticks_passed - then <= 1 {
      look_at_steam(before, cook.pot)
      look_at_floor(before, cook.pot)
    }
  }
}

fn see(sighting: Sighting) { _ = @seen.add(sighting) }

fn look_at_noodles(before: Pot, after: Pot) {
  if after.noodles.any(noodle => noodle.softness.size != 24) { return see(:segments_came_or_went) }
  if after.noodles.size != before.noodles.size { return see(:noodles_came_or_went) }
  for i, noodle in after.noodles {
    for j, was in before.noodles[i].softness {
      if noodle.softness[j] > was { see(:softened) }
      if noodle.softness[j] < was { see(:stiffened) }
    }
  }
}

fn look_at_steam(before: Pot, after: Pot) {
  for i, bubble in after.bubbles {
    if bubble.radius <= (before.bubbles.get(i)?.radius else 0.0) { continue }
    heat = after.water.temperature_at(bubble.position)
    see(if heat >= mountain.boiling_point(after.altitude) { :grew } else { :grew_in_cool_water })
  }

  if after.lid.left > before.lid.left or after.lid.right > before.lid.right {
    see(if after.lid.push > after.lid.weight() { :lifted } else { :lifted_by_weak_steam })
  }
}

fn see_on_floor(sighting: FloorSighting) { _ = @seen_on_floor.add(sighting) }

fn look_at_floor(before: Pot, after: Pot) {
  is_stirring = after.spoon.velocity is not none and after.spoon.bowl != before.spoon.bowl
  for i, was in before.noodles {
    now = after.noodles.get(i) else return
    if was.stuck is some(j) {
      if now.stuck == j and now.middle_of(j) == was.middle_of(j) {
        see_on_floor(:held)
      } else {
        is_reached = (after.spoon.bowl - was.middle_of(j)).length() < 32.0
        see_on_floor(if is_stirring and is_reached { :scraped } else { :slipped })
      }
    }

    for j in 0..24 {
      if now.scorch[j] < was.scorch[j] { see_on_floor(:scorch_faded) }
      if now.scorch[j] <= was.scorch[j] { continue }
      is_over_flame =
        after.burner.flame > 0 and (now.middle_of(j).x - after.burner.x()).abs() < 64.0
      see_on_floor(
        if now.stuck == j and is_over_flame { :scorched } else { :scorched_off_the_flame }
      )
    }
  }
}

pub view Witness() {
  <p id="floor">
    {FloorSighting.all.filter(it => @seen_on_floor.has(it)).map(it => it.name).join(" ")}
  </p>
  <p id="seen">{Sighting.all.filter(it => @seen.has(it)).map(it => it.name).join(" ")}</p>
  <p id="segments">{cook.pot.noodles.map(noodle => "{noodle.softness.size}").join(" ")}</p>
  <p id="batch">
    for i, noodle in cook.pot.noodles key i {
      middle = noodle.middle_of(i)
      "{noodle.softness[i]} {noodle.scorch.sum()} {middle.x} {middle.y}, "
    }
  </p>
  <ul id="places">
    for i, noodle in cook.pot.noodles key i {
      if noodle.stuck_place() is some(place) { <li>"{place.x} {place.y}"</li> }
    }
  </ul>
  <button on.click={@seen = Set()}>"Forget"</button>
}
