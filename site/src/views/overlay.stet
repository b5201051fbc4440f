// The words and figures that lie over the picture.
import ../cook
import ../pot/diary { Mood }

pub view Overlay() {
  <header class="masthead">
    <hgroup>
      <h1>"The Mountain Noodle Pot"</h1>
      <p>"Drag in the water to stir. Slide the burner. Then climb."</p>
    </hgroup>
    <Readings/>
  </header>
  <div class="footlights"><Narrator/></div>
}

view Readings() {
  <dl class="readings">
    <div><dt>"Water"</dt><dd id="water">"{cook.pot.water.mean().to_fixed(1)} °C"</dd></div>
    <div><dt>"Boils at"</dt><dd id="boils">"{cook.pot.boiling_point().to_fixed(1)} °C"</dd></div>
  </dl>
}

view Narrator() {
  live is_ready = cook.texture?.verdict() == :al_dente

  <p class="narrator" class.ready={@is_ready} role="status">
    if @is_ready {
      "The noodles are al dente. Serve them!"
    } else {
      {describe(cook.mood, cook.pot.water.mean())}
    }
  </p>
}

fn describe(mood: Mood, temperature: F64) -> Text {
  match mood {
    :resting => "The flame is out."
    :warming => "Warm water rises over the flame, and rolls back down the walls."
    :singing => "Bubbles form on the bottom, and collapse in the cooler water above."
    :simmering => "Bubbles reach the top, but their steam can't lift the lid."
    :held_down => "Bubbles reach the top, but their steam can't lift the lid and its stones."
    :dancing => "The lid is dancing, with the water at {temperature.to_fixed(0)} °C."
  }
}
