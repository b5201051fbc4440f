// The dialog that gives the verdict on a bowl that has just been served, and the ways out of it.
import widgets/dialog
import ../cook
import ../meals
import ../pot/mountain { Camp, camp_reached }
import ../pot/notebook { Bowl, Journey }
import ../pot/watch
import ../presses
import ./bowl_picture { BowlPicture }
import ./controls { FocusTarget }

// Such as "8:00 at 0 m", or "9:20 between 0 and 1,400 m".
pub fn summary(journey: Journey) -> Text {
  time = watch.shown(watch.seconds(journey.ticks))
  (lowest, highest) = (journey.lowest.with_commas(), journey.highest.with_commas())
  if lowest == highest { "{time} at {lowest} m" } else { "{time} between {lowest} and {highest} m" }
}

// One that offers to put its bowl back ignores a press outside it, which takes an AlertDialog. Both
// kinds share the handlers on the div, but a keydown never leaves a dialog.
pub view Tasting(bowl: Bowl) {
  <div on.pointerup={presses.note_pointer(event)} on.keyup={presses.note_key(event)}>
    if bowl.texture.verdict().is_underdone() {
      <dialog.AlertDialog
        class="tasting"
        aria-label="Tasting"
        on.mousedown={keep_focus(event)}
        on.keydown={presses.note_key(event)}
        on.close={give_up()}
      >
        <Card bowl={bowl}/>
      </dialog.AlertDialog>
    } else {
      <dialog.Dialog
        class="tasting"
        aria-label="Tasting"
        on.keydown={presses.note_key(event)}
        on.close={give_up()}
      >
        <Card bowl={bowl}/>
      </dialog.Dialog>
    }
  </div>
}

view Card(bowl: Bowl) {
  live verdict = bowl.texture.verdict()

  <BowlPicture texture={bowl.texture}/>
  <h2>{@verdict.title}</h2>
  <p>{@verdict.remark}</p>
  <p class="muted">"{bowl.texture.mean}% done, after {summary(bowl.journey)}"</p>
  if @verdict == :al_dente { <p class="stamp">"Stamped: {bowl.camp().title}"</p> }
  if @verdict == :al_dente and bowl.camp() != camp_reached(bowl.journey.highest) {
    <p>"A bowl counts for the lowest place that it has been."</p>
  }
  if meals.next_camp is none { <p>"You've cooked them just right at every camp."</p> }
  <footer>
    if @verdict.is_underdone() { <PutBack/> }
    <button autofocus={not @verdict.is_underdone()} on.click={give_up()}>"Back to the pot"</button>
    if meals.next_camp is some(camp) { <Onward camp={camp} is_again={camp == bowl.camp()}/> }
  </footer>
}

view PutBack() {
  // The notebook lives in the browser's storage, so this can't change it.
  claim never uses Storage

  <button autofocus on.click={close(:stir, () => cook.put_back())}>"Put them back"</button>
}

view Onward(camp: Camp, is_again: Bool) {
  // A new pot closes the tasting too, so it keeps the rule that app.stet has for the other ways.
  claim before cook.set_up_at(_) { presses.ignore_repeat called }

  <button class="primary" on.click={close(:serve, () => cook.set_up_at(camp.altitude))}>
    if is_again { "Try again" } else { "Next: {camp.title}" }
  </button>
}

// A press outside would take the focus from "Put them back", as would a double click on Serve.
fn keep_focus(event: PointerEvent) {
  if event.target_is_self or event.click_count > 1 { event.prevent_default() }
}

// The focus can't go back to Serve, which is disabled while the pot is empty.
fn give_up() { close(:add_noodles, () => cook.empty_bowl()) }

// Every way of closing a tasting comes through here. `next` is where the focus goes.
fn close(next: FocusTarget, dispose_of_bowl: fn()) {
  presses.ignore_repeat(next.id)
  dispose_of_bowl()

  // The browser gives the focus back to Serve by itself, and doesn't scroll the page to do it.
  if next != :serve { move_focus(next) }
}

// Nothing behind the tasting can take the focus until it has gone.
action move_focus(next: FocusTarget) {
  skip if running

  await next_draw()
  Window.focus(next.id)
}
