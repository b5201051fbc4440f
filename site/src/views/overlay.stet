// The words and figures that lie over the picture.
import ../cook

pub view Overlay() {
  <header class="masthead">
    <hgroup>
      <h1>"The Mountain Noodle Pot"</h1>
      <p>"Drag in the water to stir. Slide the burner. Then climb."</p>
    </hgroup>
    <Readings/>
  </header>
}

view Readings() {
  <dl class="readings">
    <div><dt>"Water"</dt><dd id="water">"{cook.pot.water.mean().to_fixed(1)} °C"</dd></div>
    <div><dt>"Boils at"</dt><dd id="boils">"{cook.pot.boiling_point().to_fixed(1)} °C"</dd></div>
  </dl>
}
