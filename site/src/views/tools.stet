// The controls for time and for how the pot is shown.
import icons { Icon }
import ../cook { Pace }
import ../noises
import ../options
import ./pressable { Button, Switch }

pub view Tools() {
  <section class="control" aria-label="Time and view">
    <div class="inline">
      "Time"
      <div class="segmented" role="group" aria-label="Time">
        for pace in Pace.all {
          <Button aria-pressed={cook.pace == pace} on.click={cook.set_pace(pace)}>
            {pace.label}
          </Button>
        }
      </div>
    </div>
    <div class="switches">
      <Switch label="Heat camera" is_on={options.shows_heat} on.flip={options.show_heat(value)}/>
      <Switch label="Sound" is_on={noises.is_on} on.flip={noises.turn(value)}/>
    </div>
    <StartAgain/>
  </section>
}

view StartAgain() {
  <Button on.click={cook.set_up_at(cook.destination)}>
    <Icon name={icons.cooking_pot}/>"Start again with cold water"
  </Button>
}
