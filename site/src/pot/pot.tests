import random
import ./burner { Percent }
import ./field
import ./helpers {
  cooked, lie, minute, no_flame, scorched_for, second, stuck_at, taste, time_to_cook,
  time_to_scorch,
}
import ./scorch
import ./softness
import ./stir { Stir }
import ./trouble
import ./watch

data Tally { bursts: Int = 0, collapses: Int = 0, clanks: Int = 0 }

// These are real seconds, and three of them make a minute on the cook's watch.
fn run(edit pot: Pot, seconds: Int) -> Tally {
  var tally = Tally {}
  for _ in 0..seconds * space.ticks_a_second {
    events = pot.advance(none)
    tally.bursts += events.pops.count(pop => pop.ending == :burst)
    tally.collapses += events.pops.count(pop => pop.ending == :collapsed)
    if events.has_clanked { tally.clanks += 1 }
  }

  tally
}

fn boiling(altitude: Altitude, flame: Percent) -> Pot {
  var pot = Pot(altitude, Burner { flame }, mountain.boiling_point(altitude), 1)
  _ = run(edit pot, 3)
  pot
}

// The seconds until the lid first lifts, and the water's temperature then.
fn first_dance(altitude: Altitude) -> (Int, F64) {
  var pot = Pot(altitude, Burner { flame: 100 }, water.cold, 1)
  for seconds in 1..60 {
    if run(edit pot, 1).clanks > 0 { return (seconds, pot.water.mean()) }
  }

  panic("the lid never lifted")
}

test "higher up, the lid dances sooner and at a lower heat" {
  (sea_seconds, sea_heat) = first_dance(0)
  (top_seconds, top_heat) = first_dance(mountain.summit)
  expect top_seconds * 4 < sea_seconds * 3
  expect 97.0 < sea_heat < 100.2 and 67.0 < top_heat < 70.4
}

fn mean_doneness(pot: Pot) -> F64 {
  all = pot.noodles.flat_map(noodle => noodle.softness)
  all.map(softness.doneness).sum() / F64(all.size)
}

test "higher up, the noodles stay stubborn" {
  var by_the_sea = boiling(0, 70), on_top = boiling(mountain.summit, 70)
  by_the_sea.add_noodles()
  on_top.add_noodles()
  _ = run(edit by_the_sea, 12)
  _ = run(edit on_top, 12)
  expect 0.4 < mean_doneness(by_the_sea) <= 0.5
  expect 0.08 < mean_doneness(on_top) < 0.11
}

test "before the boil, bubbles form and collapse, and the lid feels nothing" {
  var pot = Pot(0, Burner { flame: 100 }, 72.0, 1)
  tally = run(edit pot, 3)
  expect tally.collapses > 5 and tally.bursts == 0 and pot.lid.push == 0
}

test "a simmer leaves the lid alone, and so does a boil under three stones" {
  var simmering = boiling(0, 20), weighted = boiling(0, 70), free = boiling(0, 70)
  weighted.set_stones(3)
  _ = run(edit weighted, 1)
  expect run(edit simmering, 4) is Tally { bursts: 1..=9999, clanks: 0, .. }
  expect run(edit weighted, 4).clanks == 0
  expect run(edit free, 4).clanks > 10
}

test "with the flame out, hot water boils again when it's carried up" {
  var pot = Pot(0, Burner { flame: 0 }, 95.0, 1)
  expect run(edit pot, 1) == Tally {}

  var bursts = 0
  while pot.altitude < mountain.summit {
    pot.carry_to(mountain.walk(pot.altitude, mountain.summit, 35))
    bursts += pot.advance(none).pops.count(pop => pop.ending == :burst)
  }

  expect bursts > 20 and pot.water.mean() < 71.0
}

test "carried down, a boiling pot goes quiet" {
  var pot = boiling(mountain.summit, 50)
  pot.carry_to(0)
  _ = run(edit pot, 1)
  expect run(edit pot, 1) == Tally {}
}

test "the spoon drives the water along, and rests when it's let go" {
  var pot = Pot(0, Burner { flame: 0 }, water.cold, 1)
  for _ in 0..20 { _ = pot.advance(vector(100.0, 206.0)) }
  expect pot.flow.at(vector(200.0, 206.0)).x < -50.0
  _ = run(edit pot, 3)
  expect (pot.spoon.bowl - spoon.resting_place).length() < 1.0
}

test "a second bundle doesn't go in on top of the first" {
  var pot = boiling(0, 70)
  pot.add_noodles()
  _ = run(edit pot, 1)
  before = copy pot.noodles
  pot.add_noodles()
  expect pot.noodles == before and before.size == 14
}

type Move = carry(Altitude) | set_burner(Burner) | stir(i16, i16) | splash | add | serve | put_back

fn is_inside(point: Vector) -> Bool {
  0.0 <= point.x <= space.width and space.rim <= point.y <= space.depth
}

test "whatever the cook does, everything stays in the pot and at a sane heat" (moves: [Move; 6]) {
  set_time_limit(120s)

  var pot = Pot(0, Burner { flame: 100 }, 98.0, 1), hand: Vector? = none
  pot.add_noodles()
  for move in moves {
    match move {
      :carry(altitude) => pot.carry_to(altitude)
      :set_burner(burner) => pot.set_burner(burner)
      :stir(x, y) => hand = vector(F64(x), F64(y))
      :splash => pot.splash()
      :add => pot.add_noodles()
      :serve => pot.serve()
      :put_back => pot.put_back()
    }

    for _ in 0..4 { _ = pot.advance(hand) }
    expect pot.water.temperatures.values.all(temperature => 14.0 < temperature < 106.0)
    expect pot.bubbles.all(bubble => is_inside(bubble.position))
    expect pot.noodles.all(noodle => noodle.joints.all(joint => is_inside(joint.position)))
  }
}

test "half a minute of wild stirring doesn't stretch a noodle or upset the water" {
  set_time_limit(120s)

  var pot = Pot(0, Burner { flame: 100 }, 40.0, 1), rng = random.new(5)
  pot.add_noodles()
  for _ in 0..150 {
    hand = vector(rng.float() * space.width, rng.float() * space.depth)
    for _ in 0..12 { _ = pot.advance(hand) }
    expect pot.water.temperatures.values.all(temperature => 14.0 < temperature < 106.0)
    for stirred in pot.noodles {
      gaps = List.filled_by(
        noodle.segments,
        i => (stirred.joints[i + 1].position - stirred.joints[i].position).length(),
      )
      expect gaps.sum().is_near(noodle.length, 0.1 * noodle.length)
    }
  }
}

fn stuck_places(pot: Pot) -> List<Vector> { pot.noodles.filter_map(noodle => noodle.stuck_place()) }

// The hand takes a real second to go from one point to the other, and stays there for a moment.
fn drag(edit pot: Pot, from: Vector, to: Vector) {
  for i in 0..80 { _ = pot.advance(from.mix(to, min(F64(i) / 60.0, 1.0))) }
}

test "stuck noodles outlast a splash, a climb and a shallow stir, until the spoon reaches each" {
  places = [vector(3.0, 237.0), vector(224.0, 237.0), vector(445.0, 237.0)]
  var pot = boiling(0, 70)
  pot.noodles = List.filled_by(14, i => stuck_at(places[i % 3].x, places[i % 3].y))
  at_first = stuck_places(pot)
  expect at_first.size == 14 and at_first[..3] == places

  pot.splash()
  _ = run(edit pot, 1)
  pot.carry_to(mountain.summit)
  _ = run(edit pot, 1)
  drag(edit pot, vector(448.0, 0.0), vector(0.0, 0.0))
  _ = run(edit pot, 2)
  expect stuck_places(pot) == at_first

  drag(edit pot, vector(0.0, 0.0), vector(0.0, 240.0))
  _ = run(edit pot, 2)
  expect stuck_places(pot) == at_first.filter(place => place != places[0])

  var stir = Stir()
  stir.start()
  for _ in 0..90 * second { _ = pot.advance(stir.next_goal()) }
  expect stuck_places(pot).is_empty()
}

test "a noodle right beside the spoon stays stuck while that's resting or held still" {
  var pot = boiling(0, 70)
  pot.noodles = List.filled(14, stuck_at(408.0, 215.0))
  _ = run(edit pot, 2)
  drag(edit pot, spoon.resting_place, spoon.resting_place)
  expect stuck_places(pot).size == 14

  drag(edit pot, spoon.resting_place, vector(400.0, 206.0))
  expect stuck_places(pot).is_empty()
}

fn in_bowl(pot: Pot) -> List<Noodle> { pot.served?.noodles else panic("nothing was served") }

test "a stuck segment scorches in four minutes, by the sea and on the summit alike" {
  var pot = boiling(each<Altitude>(0, mountain.summit), 100)
  pot.noodles = List.filled(14, stuck_at(224.0, 230.0))
  for share in [0.5, 1.0] {
    _ = run(edit pot, 6)
    expect pot.noodles.all(noodle => scorch.share(noodle.scorch[0]) == share)
  }

  // They come out whole, and the next batch starts free and unscorched.
  pot.serve()
  expect in_bowl(pot).count(noodle => noodle.softness.size == 24) == 14
  pot.add_noodles()
  expect pot.noodles.count(noodle => noodle.stuck is none and noodle.scorch.max() == 0) == 14
}

// It's at this temperature round a level noodle's first two segments, and at 100 °C from its fourth
// on.
fn cooler_on_the_left(temperature: F64) -> Water {
  var water = Water(100.0)
  for i in 0..field.nodes {
    if i % field.columns <= 5 { water.temperatures.values[i] = temperature }
  }

  water
}

fn reading(pot: Pot) -> Text {
  time = watch.shown(watch.seconds(pot.journey.ticks))
  "{taste(pot).verdict().title}, {taste(pot).mean}% at {time}"
}

fn shape_of(noodle: Noodle) -> List<Vector> { noodle.joints.map(joint => joint.position) }

test "after five minutes in the bowl, noodles come back as done as they were, and where they lay" {
  var pot = boiling(0, 70)
  pot.noodles =
    List.filled_by(13, i => cooked(time_to_cook(43), foot: vector(10.0, 20.0 + 10.0 * F64(i))))
  pot.noodles.push(
    cooked(time_to_cook(80), foot: vector(10.0, 190.0), water: cooler_on_the_left(64.6))
  )
  pot.journey.ticks = 12 * minute
  expect reading(pot) == "Chalky, 45% at 12:00"

  pot.serve()
  served = in_bowl(pot)
  _ = run(edit pot, 15)
  emptied = copy pot
  pot.put_back()
  expect reading(pot) == "Chalky, 45% at 12:00"
  expect pot.noodles.map(noodle => noodle.softness) == served.map(noodle => noodle.softness)
  expect pot.noodles.map(shape_of) == served.map(shape_of)
  expect [0, 23].map(end => pot.noodles[13].softness[end] * 100 / softness.al_dente) == [10, 80]
  expect pot.water == emptied.water and pot.burner == emptied.burner and pot.lid == emptied.lid

  _ = run(edit pot, 3)
  expect reading(pot).ends_with(" at 13:00")
}

test "noodles that are put back are free, and have their whole two minutes before they stick" {
  var settling = cooked(time_to_cook(30), foot: vector(10.0, 230.0))
  lie(edit settling, no_flame, 110 * second)

  var pot = Pot(0, no_flame, water.cold, 1)
  pot.noodles = List.filled_by(14, i => if i < 3 { stuck_at(224.0, 230.0) } else { settling })
  expect taste(pot).verdict() == :chalky and taste(pot).stuck == 3

  pot.serve()
  pot.put_back()
  expect taste(pot).stuck == 0 and trouble.worst(pot.noodles, pot.burner) is none
  for _ in 0..2 * minute - second { _ = pot.advance(none) }
  expect taste(pot).stuck == 0
  for _ in 0..second { _ = pot.advance(none) }
  expect taste(pot).stuck == 14
}

test "noodles that were swirling come back at rest" {
  var pot = boiling(0, 70)
  pot.add_noodles()
  drag(edit pot, vector(400.0, 200.0), vector(40.0, 200.0))
  pot.serve()
  expect in_bowl(pot).any(noodle => noodle.joints[0].velocity.length() > 1.0)
  pot.put_back()
  expect pot.noodles.count(noodle => noodle.joints.all(it => it.velocity.length() == 0.0)) == 14
}

test "only an underdone bowl can be put back" {
  (noodle, verdict, returned) = each(
    (cooked(0), "crunchy", 14),
    (cooked(time_to_cook(90) - 1), "chalky", 14),
    (cooked(time_to_cook(90)), "al_dente", 0),
    (cooked(time_to_cook(100), water: cooler_on_the_left(45.0)), "patchy", 0),
    (cooked(time_to_cook(125)), "soft", 0),
    (scorched_for(time_to_scorch(100)), "scorched", 0),
  )

  var pot = Pot(0, Burner {}, water.cold, 1)
  pot.noodles = List.filled(14, noodle)
  expect taste(pot).verdict().name == verdict
  pot.serve()
  pot.put_back()
  expect pot.noodles.size == returned
}

test "a bowl goes back once at most, and not once it's been emptied or a new bundle has gone in" {
  var pot = boiling(0, 70)
  pot.noodles = List.filled(14, cooked(time_to_cook(50)))
  pot.serve()
  match each("put back", "emptied", "replaced") {
    "put back" => pot.put_back()
    "emptied" => pot.empty_bowl()
    else => pot.add_noodles()
  }

  _ = run(edit pot, 1)
  before = copy pot.noodles
  pot.put_back()
  expect pot.noodles == before and pot.served is none
}

test "putting noodles back doesn't wash off a scorch" {
  var pot = boiling(0, 70)
  pot.noodles = List.filled(14, scorched_for(time_to_scorch(40)))
  pot.serve()
  pot.put_back()
  expect taste(pot).stuck == 0 and taste(pot).scorch == 40
}

test "a batch that's put back still counts for the lowest place that it has been, bowl and all" {
  (cooked_at, in_bowl_at, put_back_at) = each((0, 8849, 8849), (8849, 0, 8849), (8849, 8849, 0))
  var pot = Pot(cooked_at, Burner {}, water.cold, 1)
  pot.add_noodles()
  pot.serve()
  pot.carry_to(in_bowl_at)
  pot.carry_to(put_back_at)
  pot.put_back()
  expect pot.camp() == :seashore and pot.journey.highest == 8849
}
