// A camp cook's pot, cut open, on its way up a mountain.
import ./meals
import ./views/bowl { Tasting }
import ./views/chart { Chart }
import ./views/controls { Controls }
import ./views/experiments { Experiments }
import ./views/overlay { Overlay }
import ./views/pages { NotebookPages }
import ./views/stage { Stage }

view Page() {
  <main>
    <div class="camp">
      <div class="stage">
        <Stage/>
        <Overlay/>
      </div>
      <Controls/>
    </div>
    <div class="below">
      <NotebookPages/>
      <Chart/>
      <Experiments/>
    </div>
    if meals.served is some(bowl) { <Tasting bowl={bowl}/> }
  </main>
}
