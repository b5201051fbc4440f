// What's going wrong on the bottom of the pot, so that the cook can be warned.
import ./burner { Burner }
import ./noodle { Noodle }
import ./scorch

pub table Trouble | warning: Str {
  scorched        | "Scorched. Start again."
  catching        | "It's catching! Stir!"
  sticking        | "They're sticking. Stir!"
}

pub fn worst(noodles: [Noodle], burner: Burner) -> Trouble? {
  if noodles.any(noodle => noodle.scorch.has(scorch.burnt)) { return :scorched }

  places = noodles.filter_map(noodle => noodle.stuck_place())
  if places.is_empty() { return none }
  if places.any(place => burner.is_lit_under(place.x)) { :catching } else { :sticking }
}
