import ./pot/mountain { Altitude, boiling_point, summit }

var altitude: Altitude = 0

view Page() {
  <main class="flow narrow">
    <h1>"The Mountain Noodle Pot"</h1>
    <label>"Altitude" <input type="range" min="0" max={summit} value={edit @altitude}/></label>
    <p>"Water boils at {boiling_point(@altitude).to_fixed(1)} °C."</p>
  </main>
}
