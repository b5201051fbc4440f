// The controls beside the picture.
import icons { Icon }
import ../cook
import ../hands
import ../meals
import ../pot/burner { Percent }
import ../pot/mountain { camp_reached }
import ../pot/texture { Texture, least_al_dente, most_al_dente }
import ../pot/watch
import ./lid_controls { LidControls }
import ./pressable { Button }
import ./slider { Slider }
import ./tools { Tools }
import ./trail { Trail }

// The buttons that the page sends the focus to.
pub table FocusTarget | id: Literal {
  stir                | "stir"
  add_noodles         | "add-noodles"
  serve               | "serve"
}

pub view Controls() {
  <div class="controls">
    <Trail/>
    <NoodleControls/>
    <BurnerControls/>
    <LidControls/>
    <Tools/>
  </div>
}

fn percent(setting: Int) -> Percent { Percent.of(setting) else panic("its slider ends at 100") }

view BurnerControls() {
  live burner = cook.pot.burner

  <section class="control" aria-label="The burner">
    <h2>
      "Burner"
      <span id="flame">
        if @burner.flame == 0 { "Off" } else { "{@burner.flame}%" }
      </span>
    </h2>
    <label class="inline">
      "Flame"
      <Slider setting={@burner.flame} most={100} on.slide={cook.set_flame(percent(value))}/>
    </label>
    <label class="inline">
      "Position"
      <Slider setting={@burner.place} most={100} on.slide={cook.move_burner(percent(value))}/>
    </label>
  </section>
}

// The button is disabled once they're in, so the focus moves on.
fn add_noodles() {
  cook.add_noodles()
  Window.focus(FocusTarget.stir.id)
}

view NoodleControls() {
  <section class="control" aria-label="The noodles">
    <h2>
      "Noodles"
      <span id="noodles">
        if cook.texture is some(texture) {
          "{texture.verdict().title}, {texture.mean}% at {watch.shown(watch.seconds(cook.pot.journey.ticks))}"
        } else {
          "None in the pot"
        }
      </span>
    </h2>
    <Doneness/>
    <div>
      <p id="sticking">
        if cook.texture is some(texture) { {sticking_figures(texture)} }
      </p>
      <CountsFor/>
    </div>
    <div class="buttons">
      <Button id={FocusTarget.stir.id} on.click={hands.stir()}>
        <Icon name={icons.rotate_cw}/>"Stir"
      </Button>
      <Button on.click={cook.splash()}>
        <Icon name={icons.droplets}/>"Cold splash"
      </Button>
      <Button
        id={FocusTarget.add_noodles.id}
        disabled={cook.texture is not none}
        on.click={add_noodles()}
      >
        <Icon name={icons.wheat}/>"Add noodles"
      </Button>
      <Serve/>
    </div>
  </section>
}

// Such as "3 stuck, 40% scorched", without any part that's zero.
fn sticking_figures(texture: Texture) -> Text {
  var parts = List<Text>()
  if texture.stuck > 0 { parts.push("{texture.stuck} stuck") }
  if texture.scorch > 0 { parts.push("{texture.scorch}% scorched") }
  parts.join(", ")
}

// Starting again sets a new pot down where this one is heading.
view CountsFor() {
  live fresh_camp = camp_reached(cook.destination)

  <p id="counts-for">
    if cook.pot.camp() is some(camp) {
      "Counts for {camp.title}."
      if @fresh_camp.altitude > camp.altitude {
        " " <strong>"Start again to cook for {@fresh_camp.title}."</strong>
      }
    }
  </p>
}

view Serve() {
  <Button
    id={FocusTarget.serve.id}
    class="primary"
    disabled={cook.texture is none}
    on.click={meals.serve()}
  >
    <Icon name={icons.soup}/>"Serve"
  </Button>
}

// The gauge runs from 0 to 200 percent. The words above it say the same.
view Doneness() {
  <div class="gauge doneness" aria-hidden="true">
    <span class="level" style.width="{F64(cook.texture?.mean else 0) / 2.0}%"></span>
    <span
      class="band"
      style.left="{least_al_dente / 2}%"
      style.width="{(most_al_dente - least_al_dente) / 2}%"
    >
      "al dente"
    </span>
  </div>
}
