import ./cook
import ./pot/mountain { summit }
import ./stage { Stage }

view Page() {
  <main class="camp">
    <div class="stage"><Stage/></div>
    <div class="controls">
      <h1>"The Mountain Noodle Pot"</h1>
      <label>
        "Altitude"
        <input
          type="range"
          min="0"
          max={summit}
          value={cook.pot.altitude}
          on.input={cook.carry_to(value)}
        />
      </label>
      <p>"Water boils at {cook.pot.boiling_point().to_fixed(1)} °C."</p>
    </div>
  </main>
}
