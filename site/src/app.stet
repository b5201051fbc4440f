// A camp cook's pot, cut open, on its way up a mountain.

// A panic in the loop that draws the frames would stop the pot until the page was reloaded.
must only panic explicitly

import ./cook
import ./meals
import ./pot/notebook { Notebook }
import ./pot/pot { Pot }
import ./presses
import ./views/chart { Chart }
import ./views/controls { Controls }
import ./views/experiments { Experiments }
import ./views/overlay { Overlay }
import ./views/pages { NotebookPages }
import ./views/stage { Stage }
import ./views/tasting { Tasting }
import ./views/tools

// Cooked noodles can't be swapped for dry ones behind the cook's back. They only leave the pot by
// the Serve button, and only the buttons that start afresh make a new pot.
claim never uses Pot.serve except [controls.Serve]
claim never uses Pot.new except [tools.StartAgain, tasting.Onward, cook.warmed_pot]

// Noodles only come back by the tasting's button, and only serving writes in the notebook.
claim never uses Pot.put_back except [tasting.PutBack]
claim never uses Notebook.record except [controls.Serve]

// Only a tasting gives up a bowl. Dry noodles would too, but only from a tasting's own button or
// from one that it covers.
claim never uses Pot.empty_bowl except [tasting.Tasting]
claim never uses Pot.add_noodles except [controls.add_noodles, cook.set_up_at, cook.warmed_pot]

// The notebook only records a bowl that has just come out of the pot.
claim before Notebook.record(_, recorded) { cook.take_bowl returned some(recorded) }

// Each of these closes a tasting, so the page is first told to ignore a repeat of that press.
claim before Pot.empty_bowl(_) { presses.ignore_repeat called }
claim before Pot.put_back(_) { presses.ignore_repeat called }

view Page() {
  // The opening pot is only for the page's first moment.
  claim never uses cook.warmed_pot except [cook.pot]

  // An empty notebook only stands in until there's a saved one.
  claim never uses Notebook.new except [meals.saved]

  <main on.pointerdown={presses.begin_pointer(event)} on.keydown={presses.begin_key(event)}>
    <div class="camp">
      <div class="stage">
        <Stage/>
        <Overlay/>
      </div>
      <Controls/>
    </div>
    <div class="below">
      <NotebookPages/>
      <Chart/>
      <Experiments/>
    </div>
    if meals.served is some(bowl) { <Tasting bowl={bowl}/> }
  </main>
}
