// A camp cook's pot, cut open, on its way up a mountain.
import ./views/controls { Controls }
import ./views/overlay { Overlay }
import ./views/stage { Stage }

view Page() {
  <main>
    <div class="camp">
      <div class="stage">
        <Stage/>
        <Overlay/>
      </div>
      <Controls/>
    </div>
  </main>
}
