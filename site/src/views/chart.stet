// A chart of the water's temperature against its boiling point. The newest reading is on the right.
import ../cook
import ../pot/history { Reading, most_readings }

// The plot is 480 by 200, so each reading is 2 wide and each degree is 2 high.
const width = 480.0
const height = 200.0

fn across(index: Size, count: Size) -> F64 {
  width - width * F64(count - 1 - index) / F64(most_readings - 1)
}

fn down(temperature: F64) -> F64 { height - height * temperature / 100.0 }

fn points(readings: [Reading], temperature: fn(Reading) -> F64) -> Text {
  List
    .filled_by(
      readings.size,
      i => "{across(i, readings.size)},{down(temperature(readings[i])).to_fixed(1)}",
    )
    .join(" ")
}

pub view Chart() {
  live readings = cook.history.readings

  <section class="chart" aria-label="Thermometer">
    <h2>"The thermometer"</h2>
    <p class="muted">
      "Water climbs until it meets its boiling point, and there it stays. More flame only makes more steam."
    </p>
    <svg
      viewBox="-44 -12 540 240"
      role="img"
      aria-label="The water's temperature and its boiling point, over the last 40 minutes on the cook's watch"
    >
      for (first, last) in cook.history.dances() key first {
        left = across(first, @readings.size)
        <rect
          class="dance"
          x={left}
          width={max(across(last, @readings.size) - left, 1.0)}
          height={height}
        />
      }
      <Axes/>
      <polyline class="water" points={points(@readings, reading => reading.water)}/>
      <polyline class="boiling" points={points(@readings, reading => reading.boiling_point)}/>
    </svg>
    <ul class="key">
      <li class="water">"Water"</li>
      <li class="boiling">"Boiling point"</li>
      <li class="dance">"Lid dancing"</li>
    </ul>
  </section>
}

view Axes() {
  for degrees in 0..=100 by 20 {
    y = down(F64(degrees))
    <line x2={width} y1={y} y2={y}/>
    <text x="-6" y={y + 4.0} text-anchor="end">"{degrees} °C"</text>
  }
  for minutes in 0..=40 by 10 {
    <text x={width - width * F64(minutes) / 40.0} y={height + 20.0} text-anchor="middle">
      if minutes == 0 { "now" } else { "{minutes} min ago" }
    </text>
  }
}
