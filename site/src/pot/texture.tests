import ./burner { Burner }
import ./helpers { cooked, minute, scorched_for, second, taste, time_to_cook, time_to_scorch }
import ./mountain { Camp }
import ./pot { Pot }
import ./space { vector }
import ./stir { Stir }
import ./water

expect texture_of([]) is none
expect texture_of([cooked(time_to_cook(100))]) == Texture { mean: 100, firmest: 100, softest: 100 }

expect texture_of([cooked(time_to_cook(150)), cooked(time_to_cook(50))])
  == Texture { mean: 100, firmest: 50, softest: 150 }

// The steam is as good as water at 78 °C, and (33 / 55)² is 0.36.
expect texture_of([cooked(time_to_cook(100), foot: vector(10.0, -50.0))])
  == Texture { mean: 36, firmest: 36, softest: 36 }

// A tick short of 161% is 160.97%, which is rounded down.
expect texture_of([cooked(time_to_cook(161) - 1)])?.softest == 160
expect texture_of([cooked(time_to_cook(161))])?.softest == 161

test "each verdict begins and ends where it should" {
  means: List<Doneness> = [0, 19, 20, 89, 90, 120, 121, 160, 161, 200]
  expect means.map(mean => Texture { mean, firmest: mean }.verdict().name).join(" ")
    == "crunchy crunchy chalky chalky al_dente al_dente soft soft mush mush"
  expect Texture { mean: 100, firmest: 69 }.verdict() == :patchy
}

test "mush spoils only a bowl that would be al dente" {
  expect Texture { mean: 118, firmest: 87, softest: 160 }.verdict() == :al_dente

  spoiled = Texture { mean: 118, firmest: 87, softest: 161 }.verdict()
  expect spoiled.title == "Patchy" and spoiled.remark == "Some parts have gone to mush."

  tips = Texture { mean: 110, firmest: 69, softest: 170 }.verdict()
  expect tips.title == "Patchy" and tips.remark.starts_with("The tips")
  expect Texture { mean: 121, firmest: 87, softest: 170 }.verdict().title == "Soft"
}

test "a batch that has gone to mush in places on a low flame isn't al dente" {
  set_time_limit(120s)

  var pot = Pot(0, Burner { flame: 25, place: 40 }, water.cold, 1)
  pot.add_noodles()
  for _ in 0..41 * minute + 20 { _ = pot.advance(none) }
  texture = texture_of(pot.noodles) else panic("the noodles have gone")
  expect texture.mean == 107 and texture.firmest == 72
  expect pot.noodles.flat_map(noodle => noodle.softness).max().map(percent) == 188
  expect texture.verdict().title == "Patchy"
}

test "a texture counts the stuck noodles, and rounds the worst scorch down" {
  (ticks, worst) = each(
    (time_to_scorch(1) - 1, 0),
    (time_to_scorch(40), 40),
    (time_to_scorch(100) - 1, 99),
    (time_to_scorch(100), 100),
  )
  texture = texture_of([scorched_for(second), cooked(time_to_cook(30)), scorched_for(ticks)])
    else panic("no noodles")
  expect texture.stuck == 2 and texture.scorch == worst
}

fn title_of(mean: Doneness, stuck: Size, scorch: Percent) -> Str {
  Texture {
    mean,
    firmest: mean * 8 / 10,
    softest: min(mean + 30, 200),
    stuck,
    scorch,
  }.verdict().title
}

test title_of {
  100, 0, 99  => "Al dente"
  100, 1, 99  => "Clumped"
  100, 0, 100 => "Scorched"
  100, 1, 100 => "Scorched"
  60, 1, 0    => "Chalky"
  60, 1, 100  => "Scorched"
  10, 1, 100  => "Scorched"
  130, 14, 99 => "Soft"
  200, 0, 100 => "Scorched"
}

expect Texture { mean: 100, firmest: 69, stuck: 1 }.verdict() == :patchy

// It's what Start again gives, with Flame at 70 and Position at 40.
fn started_at(camp: Camp, seed: Int) -> Pot {
  var pot = Pot(camp.altitude, Burner { flame: 70, place: 40 }, water.cold, seed)
  pot.add_noodles()
  pot
}

// A cook who stirs presses Stir every three minutes, and whenever the batch reads "Clumped".
fn is_ever_al_dente(take pot: Pot, is_stirred: Bool) -> Bool {
  var stir = Stir()
  loop {
    _ = pot.advance(stir.next_goal())
    verdict = taste(pot).verdict()
    if verdict is :al_dente | :soft | :scorched { return verdict == :al_dente }
    if is_stirred and (pot.journey.ticks % (3 * minute) == 0 or verdict == :clumped) {
      stir.start()
    }
  }
}

test "at every camp, a batch comes out al dente if it's stirred, and never if it's left alone" {
  set_time_limit(480s)

  (camp, is_stirred) = (each(Camp.all), each(false, true))
  expect is_ever_al_dente(started_at(camp, 1), is_stirred) == is_stirred
}
