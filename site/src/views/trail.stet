// The control for altitude: a slider, under a picture of the mountain whose camps can be picked.
import ../cook
import ../meals
import ../pot/mountain { Altitude, Camp, summit }
import ./pressable { Button }
import ./slider { Slider }

// The picture is 100 by 100. This is how far down it the skyline is, at some altitudes.
const skyline: List<(Altitude, F64)> = [
  (0, 95.0),
  (700, 90.0),
  (1400, 77.0),
  (2100, 75.0),
  (2800, 60.0),
  (3440, 58.0),
  (4300, 41.0),
  (4800, 46.0),
  (5364, 44.0),
  (6600, 23.0),
  (7300, 28.0),
  (8000, 19.0),
  (summit, 3.0),
]

fn across(altitude: Altitude) -> F64 { 100.0 * F64(altitude) / F64(summit) }

fn down(altitude: Altitude) -> F64 {
  next = max(skyline.partition_point(point => point.0 < altitude), 1)
  (from, to) = (skyline[next - 1], skyline[next])
  from.1 + (to.1 - from.1) * F64(altitude - from.0) / F64(to.0 - from.0)
}

expect down(0) == 95.0 and down(350) == 92.5 and down(summit) == 3.0

pub view Trail() {
  live altitude = cook.pot.altitude

  <section class="control" aria-label="The mountain">
    <h2>
      <label for="altitude">"Altitude"</label><span id="height">"{@altitude.with_commas()} m"</span>
    </h2>
    <div class="trail">
      <Slope/>
      for camp in Camp.all {
        <span
          class="waypoint"
          style.left="{across(camp.altitude)}%"
          style.top="{down(camp.altitude)}%"
        ></span>
      }
      <span
        class="waypoint porter"
        style.left="{across(@altitude)}%"
        style.top="{down(@altitude)}%"
      ></span>
      for camp in Camp.all {
        <Button
          class="plain camp-{camp.name}"
          style.left="{across(camp.altitude)}%"
          style.top="{down(camp.altitude)}%"
          aria-pressed={cook.destination == camp.altitude}
          on.click={cook.head_for(camp.altitude)}
        >
          {camp.title}
          if meals.book.has_stamp(camp) { <span aria-hidden="true">" ✓"</span> }
        </Button>
      }
    </div>
    <Slider
      id="altitude"
      aria-valuetext="{cook.destination} meters"
      setting={cook.destination}
      most={summit}
      on.slide={cook.head_for(Altitude.of(value) else panic("the slider ends at the summit"))}
    />
  </section>
}

view Slope() {
  live trail = skyline.map(((altitude, y)) => "{across(altitude)},{y}").join(" ")

  <svg viewBox="0 0 100 100" preserveAspectRatio="none" aria-hidden="true">
    <linearGradient id="slope" x1="0" y1="1" x2="0" y2="0">
      <stop offset="0" stop-color="#d9c48a"/>
      <stop offset="0.2" stop-color="#8fb257"/>
      <stop offset="0.42" stop-color="#7c9a68"/>
      <stop offset="0.6" stop-color="#9aa0ad"/>
      <stop offset="0.85" stop-color="#e6edf8"/>
    </linearGradient>
    <polygon class="far" points="0,100 0,72 9,55 17,62 30,30 38,42 52,14 62,34 100,100"/>
    <polygon points="{@trail} 100,100 0,100" fill="url(#slope)"/>
    <polyline points={@trail}/>
  </svg>
}
