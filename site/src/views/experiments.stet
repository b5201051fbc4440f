// Some things to try, each of which shows one of the pot's rules at work.

pub view Experiments() {
  <section class="experiments" aria-label="Things to try">
    <h2>"Things to try"</h2>
    <ul>
      <li>
        <h3>"Let it catch"</h3>
        <p>
          "Soft noodles stick after two minutes on the bottom, or after one above the flame, where they scorch. When green rings appear, slide the burner away and drag the spoon through them, or press Stir."
        </p>
      </li>
      <li>
        <h3>"Boil it with no flame"</h3>
        <p>
          "Heat the water by the sea, put the flame out, and head for the summit. Thin air lets a bubble grow in cooler water, so the whole pot boils again on the way up."
        </p>
      </li>
      <li>
        <h3>"Hush the lid"</h3>
        <p>
          "The lid lifts only when the steam pushes harder than it weighs. Pile stones on it, turn the flame down, or throw in a cold splash and watch the bubbles collapse."
        </p>
      </li>
      <li>
        <h3>"Wait for dinner on Everest"</h3>
        <p>
          "Noodles care about heat, and not about bubbles. Eight minutes by the sea become nearly forty on the summit, however hard it boils. The cook's watch runs twenty times as fast as yours."
        </p>
      </li>
    </ul>
  </section>
}
