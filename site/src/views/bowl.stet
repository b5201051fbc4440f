// A bowl of noodles, and the verdict on one that has just been served.
import math { pi }
import widgets/dialog
import ../meals
import ../pot/mountain { Camp }
import ../pot/notebook { Bowl, Journey }
import ../pot/space { vector }
import ../pot/tasting { Texture }
import ../pot/watch
import ../scene/color

// Such as "8:00 at 0 m", or "9:20 between 0 and 1,400 m".
pub fn summary(journey: Journey) -> Text {
  time = watch.shown(watch.seconds(journey.ticks))
  (lowest, highest) = (journey.lowest.with_commas(), journey.highest.with_commas())
  if lowest == highest { "{time} at {lowest} m" } else { "{time} between {lowest} and {highest} m" }
}

pub view Tasting(bowl: Bowl) {
  live verdict = bowl.texture.verdict()

  <dialog.Dialog class="tasting" aria-label="Tasting" on.close={go_back()}>
    <BowlPicture texture={bowl.texture}/>
    <h2>{@verdict.title}</h2>
    <p>{@verdict.remark}</p>
    <p class="muted">"{bowl.texture.mean}% done, after {summary(bowl.journey)}"</p>
    if @verdict == :al_dente { <p class="stamp">"Stamped: {bowl.camp().title}"</p> }
    if meals.next_camp is none { <p>"You've cooked them just right at every camp."</p> }
    <footer>
      <button autofocus on.click={go_back()}>"Back to the pot"</button>
      if meals.next_camp is some(camp) { <Onward camp={camp} is_again={camp == bowl.camp()}/> }
    </footer>
  </dialog.Dialog>
}

// The focus would go back to Serve, but that's disabled while the pot is empty.
action go_back() {
  skip if running

  meals.clear_away()
  await next_draw()
  Window.focus("add-noodles")
}

view Onward(camp: Camp, is_again: Bool) {
  <button class="primary" on.click={meals.cook_at(camp)}>
    if is_again { "Try again" } else { "Next: {camp.title}" }
  </button>
}

pub view BowlPicture(texture: Texture) {
  live doneness = F64(texture.mean) / 100.0
  live shade = color.of_noodle(@doneness)
  live heap = List.filled_by(11, i => strand(i, @doneness))

  <svg class="bowl" viewBox="0 0 120 96" aria-hidden="true">
    <ellipse cx="60" cy="91" rx="34" ry="3.5" fill="#00000022"/>
    <ellipse cx="60" cy="48" rx="52" ry="7" fill="#7c1c19"/>
    for i, points in @heap key i {
      <polyline points={points} stroke="#8a5a1c" stroke-width={3.2 + 1.8 * @doneness}/>
      <polyline
        points={points}
        stroke="rgb({@shade.red} {@shade.green} {@shade.blue})"
        stroke-width={2.2 + 1.8 * @doneness}
      />
    }
    <path d="M 8 48 Q 60 62 112 48 Q 108 78 78 85 V 91 H 42 V 85 Q 12 78 8 48" fill="#c9382b"/>
    <path d="M 11 58 Q 60 73 109 58" fill="none" stroke="#fff3dc" stroke-width="2.5"/>
  </svg>
}

// A dry strand sticks up out of the bowl, a cooked one arches over it, and mush lies low.
fn strand(number: Int, doneness: F64) -> Text {
  side = F64(number - 5)
  limpness = min(doneness / 0.9, 1.0)
  arch = (32.0 - 3.3 * F64(number)) * (1.0 - 0.55 * max(doneness - 1.0, 0.0))
  points = List.filled_by(33, i => {
    along = F64(i) / 32.0
    stick =
      vector(60.0 - side * 2.0 + side * 9.0 * along, 58.0 - (52.0 - side * side * 0.4) * along)
    angle = pi * if side < 0.0 { along } else { 1.0 - along }
    wave = 1.6 * (along * 24.0 + side * 2.0).sin()
    heaped = vector(
      60.0 + (42.0 - 2.7 * F64(number)) * angle.cos() + 5.0 * (side * 2.1).sin(),
      54.0 - (arch + 6.0 + wave) * angle.sin(),
    )
    point = stick.mix(heaped, limpness)
    "{point.x.to_fixed(1)},{point.y.to_fixed(1)}"
  })

  points.join(" ")
}
