// The controls for time and for how the pot is shown.
import icons { Icon }
import ../cook { Pace }
import ../noises
import ../options

pub view Tools() {
  <section class="control" aria-label="Time and view">
    <div class="inline">
      "Time"
      <div class="segmented" role="group" aria-label="Time">
        for pace in Pace.all {
          <button
            aria-pressed={cook.pace == pace}
            data-allow-double-press=""
            on.click={cook.set_pace(pace)}
          >
            {pace.label}
          </button>
        }
      </div>
    </div>
    <div class="switches">
      <label data-allow-double-press="">
        <input
          type="checkbox"
          role="switch"
          checked={options.shows_heat}
          data-allow-double-press=""
          on.change={options.show_heat(checked)}
        />
        "Heat camera"
      </label>
      <label data-allow-double-press="">
        <input
          type="checkbox"
          role="switch"
          checked={noises.is_on}
          data-allow-double-press=""
          on.change={noises.turn(checked)}
        />
        "Sound"
      </label>
    </div>
    <StartAgain/>
  </section>
}

view StartAgain() {
  <button data-allow-double-press="" on.click={cook.set_up_at(cook.destination)}>
    <Icon name={icons.cooking_pot}/>"Start again with cold water"
  </button>
}
