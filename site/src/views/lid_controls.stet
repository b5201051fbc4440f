// The contest between the steam and the lid, and the stones that can settle it.
import ../cook
import ../pot/lid { Lid, most_stones }
import ./pressable { Button }

// The gauge ends at this many milligrams.
const full_scale = 800_000

fn percent(force: Int) -> F64 { min(100.0 * F64(force) / F64(full_scale), 100.0) }

fn figures(lid: Lid) -> Text {
  forces = "{lid.push / 1000} g of push, {lid.weight() / 1000} g of weight"
  if lid.is_falling() { "{forces}, so it's falling" } else { forces }
}

pub view LidControls() {
  live push = cook.pot.lid.push
  live weight = cook.pot.lid.weight()

  <section class="control" aria-label="The lid">
    <h2>"Lid" <span id="lid">{figures(cook.pot.lid)}</span></h2>
    <div class="gauge steam" aria-hidden="true">
      <span class="level" style.width="{percent(@push)}%"></span>
      <span class="mark" style.left="{percent(@weight)}%">"lifts"</span>
    </div>
    <div class="inline">
      "Stones"
      <div class="segmented" role="group" aria-label="Stones on the lid">
        for stones in 0..=most_stones {
          <Button
            aria-label={stones.with_noun("stone", "stones")}
            aria-pressed={cook.pot.lid.stones == stones}
            on.click={cook.set_stones(stones)}
          >
            "{stones}"
          </Button>
        }
      </div>
    </div>
  </section>
}
