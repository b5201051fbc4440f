// Looks at the page's own pot after every frame, and lists what it has seen happen to it. It knows
// nothing of the code that changed the pot, and shares none of the claims' functions.
import ../cook
import ../pot/mountain
import ../pot/pot { Pot }

type Sighting =
  | grew
  | lifted
  | softened
  | grew_in_cool_water
  | lifted_by_weak_steam
  | stiffened
  | noodles_came_or_went
  | segments_came_or_went

var seen = Set<Sighting>()

task watch {
  loop {
    (before, then) = (copy cook.pot, copy cook.ticks_passed)
    _ = await Window.next_frame()
    look_at_noodles(before, cook.pot)

    // After several ticks, the water and the steam aren't as they were at the first.
    if cook.ticks_passed - then <= 1 { look_at_steam(before, cook.pot) }
  }
}

fn see(sighting: Sighting) { _ = @seen.add(sighting) }

fn look_at_noodles(before: Pot, after: Pot) {
  if after.noodles.any(noodle => noodle.softness.size != 24) { return see(:segments_came_or_went) }
  if after.noodles.size != before.noodles.size { return see(:noodles_came_or_went) }
  for i, noodle in after.noodles {
    for j, was in before.noodles[i].softness {
      if noodle.softness[j] > was { see(:softened) }
      if noodle.softness[j] < was { see(:stiffened) }
    }
  }
}

fn look_at_steam(before: Pot, after: Pot) {
  for i, bubble in after.bubbles {
    if bubble.radius <= (before.bubbles.get(i)?.radius else 0.0) { continue }
    heat = after.water.temperature_at(bubble.position)
    see(if heat >= mountain.boiling_point(after.altitude) { :grew } else { :grew_in_cool_water })
  }

  if after.lid.left > before.lid.left or after.lid.right > before.lid.right {
    see(if after.lid.push > after.lid.weight() { :lifted } else { :lifted_by_weak_steam })
  }
}

pub view Witness() {
  <p id="seen">{Sighting.all.filter(it => @seen.has(it)).map(it => it.name).join(" ")}</p>
  <p id="segments">{cook.pot.noodles.map(noodle => "{noodle.softness.size}").join(" ")}</p>
  <button on.click={@seen = Set()}>"Forget"</button>
}
