// The words and figures that lie over the picture.
import ../cook
import ../options
import ../pot/diary { Mood }
import ../pot/trouble
import ../scene/color

pub view Overlay() {
  <div class="overlay">
    <header class="masthead">
      <hgroup>
        <h1>"The Mountain Noodle Pot"</h1>
        <p>"Drag to stir, or to slide the burner."</p>
      </hgroup>
      <p class="goal">"Cook the noodles al dente at all five camps."</p>
      <Readings/>
    </header>
    <div class="clearing"></div>
    <div class="footlights">
      <Narrator/>
      if options.shows_heat { <HeatScale/> }
    </div>
  </div>
}

view Readings() {
  <dl class="readings">
    <div><dt>"Water"</dt><dd id="water">"{cook.pot.water.mean().to_fixed(1)} °C"</dd></div>
    <div><dt>"Boils at"</dt><dd id="boils">"{cook.pot.boiling_point().to_fixed(1)} °C"</dd></div>
  </dl>
}

view Narrator() {
  live is_ready = cook.texture?.verdict() == :al_dente
  live worst = trouble.worst(cook.pot.noodles, cook.pot.burner)

  <p class="narrator" class.ready={@is_ready} role="status">
    if cook.pace == :paused {
      "Time is paused. Stir, or press Play, to go on."
    } else if @is_ready {
      "The noodles are al dente. Serve them!"
    } else {
      {describe(cook.mood, cook.pot.water.mean())}
      if @worst is some(worst) { " " <strong>{worst.warning}</strong> }
    }
  </p>
}

fn describe(mood: Mood, temperature: F64) -> Text {
  match mood {
    :resting => "The flame is out."
    :warming => "Warm water rises over the flame, and rolls back down the walls."
    :singing => "Bubbles form on the bottom, and collapse in the cooler water above."
    :simmering => "Bubbles reach the top, but their steam can't lift the lid."
    :held_down => "Bubbles reach the top, but their steam can't lift the lid and its stones."
    :dancing => "The lid is dancing, with the water at {temperature.to_fixed(0)} °C."
  }
}

view HeatScale() {
  <svg
    class="heat-scale"
    viewBox="10 0 100 19"
    role="img"
    aria-label="Cold water is blue, hot is purple, and 100 °C is orange"
  >
    for degrees in 15..105 {
      shade = color.of_heat(F64(degrees) + 0.5)
      <rect
        x={degrees}
        y="3"
        width="1.3"
        height="6"
        fill="rgb({shade.red} {shade.green} {shade.blue})"
      />
    }
    for degrees in 20..=100 by 20 { <text x={degrees} y="16">"{degrees}°"</text> }
  </svg>
}
