// The controls beside the picture.
import icons { Icon }
import ../cook
import ../hands
import ./trail { Trail }

pub view Controls() {
  <div class="controls">
    <Trail/>
    <BurnerControls/>
    <section class="control" aria-label="The noodles">
      <div class="buttons">
        <button on.click={hands.stir()}><Icon name={icons.rotate_cw}/>"Stir"</button>
        <button on.click={cook.splash()}><Icon name={icons.droplets}/>"Cold splash"</button>
      </div>
    </section>
  </div>
}

view BurnerControls() {
  live burner = cook.pot.burner

  <section class="control" aria-label="The burner">
    <h2>
      "Burner"
      <span id="flame">
        if @burner.flame == 0 { "Off" } else { "{@burner.flame}%" }
      </span>
    </h2>
    <label class="inline">
      "Flame"
      <input type="range" min="0" max="100" value={@burner.flame} on.input={cook.set_flame(value)}/>
    </label>
    <label class="inline">
      "Position"
      <input
        type="range"
        min="0"
        max="100"
        value={@burner.place}
        on.input={cook.move_burner(value)}
      />
    </label>
  </section>
}
