// The notebook's pages: a stamp for each camp, and the latest bowls.
import ../meals
import ../pot/mountain { Camp, boiling_point }
import ./bowl_picture { BowlPicture }
import ./tasting { summary }

pub view NotebookPages() {
  <section class="notebook" aria-label="Notebook">
    <h2>"The cook's notebook"</h2>
    <p class="muted">
      "Serve a bowl al dente to earn a camp's stamp. A bowl counts for the lowest place that it has been."
    </p>
    <ul class="stamps">
      for camp in Camp.all {
        <li class.earned={meals.book.has_stamp(camp)}>
          <strong>{camp.title}</strong>
          <small>"boils at {boiling_point(camp.altitude).to_fixed(0)} °C"</small>
          if meals.book.has_stamp(camp) { <small>"✓ Al dente"</small> }
        </li>
      }
    </ul>
    if meals.book.bowls.is_empty() { <p class="empty">"Nothing has been served yet."</p> }
    <ul class="bowls">
      for i, bowl in meals.book.bowls key i {
        <li>
          <BowlPicture texture={bowl.texture}/>
          <div>
            <strong>"{bowl.texture.verdict().title}, {bowl.texture.mean}%"</strong>
            <small>{summary(bowl.journey)}</small>
          </div>
        </li>
      }
    </ul>
  </section>
}
