// The whole pot, with all that's in it and under it.
import random { Rng }
import ./bubble { Bubble, Pop }
import ./burner { Burner }
import ./flow { Flow }
import ./lid { Lid, Stones }
import ./motion { Grain }
import ./mountain { Altitude, Camp }
import ./noodle { Noodle }
import ./notebook { Bowl, Journey }
import ./space { Vector, vector }
import ./spoon { Spoon }
import ./texture { texture_of }
import ./water { Water }

const most_bubbles = 220
const noodles_in_a_bundle = 14

// The push that a bursting bubble adds under the lid, for each square unit of its radius.
const steam_in_a_bubble = 220.0

// A batch that has come out of the pot, and how it was judged then. The pot's own journey goes on.
pub data Serving { noodles: List<Noodle>, bowl: Bowl }

// `served` lasts until the bowl is emptied or put back, and the page shows its tasting for as long.
pub type Pot {
  pub readonly altitude: Altitude,
  pub readonly burner: Burner,
  pub readonly water: Water,
  pub readonly flow: Flow,
  pub readonly bubbles: List<Bubble>,
  pub readonly lid: Lid,
  pub readonly noodles: List<Noodle>,
  pub readonly served: Serving?,
  pub readonly journey: Journey,
  pub readonly spoon: Spoon,
  rng: Rng,
}
  // The bundle is whole or gone. Unlike the claims below, this binds plain functions too.
  claim @noodles.is_empty() or @noodles.size == 14

  // A batch is in the pot or in the bowl, and never in both.
  claim if @served is some(serving) { serving.noodles.size == 14 and @noodles.is_empty() }

  // Only serving fills the bowl, and nothing happens to noodles while they're in it.
  claim every method except [serve] { @served is none or identical(@served, old @served) }

  claim every method except [add_noodles, serve, put_back, empty_bowl] {
    identical(@served, old @served)
  }

  // The brief's three rules hold across everything that can be done to a pot.
  claim every method { bubbles_grew_fairly(old self, self) }
  claim every method { lid.lifted_fairly(old @lid, @lid) }
  claim every method except [add_noodles, serve, put_back] {
    noodles_aged_fairly(old @noodles, @noodles)
  }

  // Noodles soften by the heat that they feel as time passes, and in no other way.
  claim every method except [add_noodles, serve, put_back, advance] {
    every i in 0..@noodles.size { @noodles[i].softness == old @noodles[i].softness }
  }

  // Only time moves, sticks, frees or scorches a noodle, and `advance` says how it may.
  claim every method except [add_noodles, serve, put_back, advance] {
    identical(@noodles, old @noodles)
  }

  // Only a bubble that reaches the surface adds to the steam.
  claim every method {
    if @lid.push > old @lid.push { any_burst(old @bubbles, @bubbles) }
  }

  // The rules go by the altitude and the weight, so nothing may change those on the quiet.
  claim every method except [carry_to] { @altitude == old @altitude }
  claim every method except [set_stones] { @lid.stones == old @lid.stones }

  // The journey takes in every place that the noodles have been, and no other.
  claim @journey.lowest <= @altitude <= @journey.highest
  claim every method except [add_noodles] {
    @journey.lowest == min(old @journey.lowest, @altitude)
      and @journey.highest == max(old @journey.highest, @altitude)
  }

  // Only a new bundle restarts the batch's time, and `advance` says when it passes.
  claim every method except [add_noodles, advance] { @journey.ticks == old @journey.ticks }

spec fn any_burst(before: [Bubble], after: [Bubble]) -> Bool {
  after.size == before.size and any i in 0..before.size { bubble.has_burst(before[i], after[i]) }
}

spec fn bubbles_grew_fairly(before: Pot, after: Pot) -> Bool {
  after.bubbles.size == before.bubbles.size and every i in 0..before.bubbles.size {
    bubble.grew_fairly(before.bubbles[i], after.bubbles[i], after.water, after.altitude)
  }
}

// No noodle has come or gone, and none has lost a segment or stiffened.
spec fn noodles_aged_fairly(before: [Noodle], after: [Noodle]) -> Bool {
  after.size == before.size
    and every i in 0..before.size { noodle.aged_fairly(before[i], after[i]) }
}

// What there was to see and hear in a tick.
pub data Events { pops: List<Pop>, has_clanked: Bool }

pub fn Pot.new(altitude: Altitude, burner: Burner, temperature: F64, seed: Int) -> Pot {
  // The rules compare a pot with its past, so it mustn't start with anything that it hasn't earned.
  claim result.noodles.is_empty() and every bubble in result.bubbles { bubble.radius == 0.0 }
  claim result.served is none
  claim result.lid.left == 0 and result.lid.right == 0 and result.lid.push == 0

  Pot {
    altitude,
    burner,
    water: Water(temperature),
    flow: Flow(),
    bubbles: List.filled(most_bubbles, Bubble()),
    lid: Lid(),
    noodles: [],
    served: none,
    journey: Journey(altitude),
    spoon: Spoon {},
    rng: random.new(seed),
  }
}

pub fn Pot.boiling_point(self) -> F64 { mountain.boiling_point(@altitude) }

// The camp that the noodles would count for if they were served now.
pub fn Pot.camp(self) -> Camp? {
  if @noodles.is_empty() { none } else { mountain.camp_reached(@journey.lowest) }
}

pub fn Pot.carry_to(edit self, altitude: Altitude) {
  claim @altitude == altitude

  @altitude = altitude
  @journey.reach(altitude)
}

pub fn Pot.set_burner(edit self, burner: Burner) { @burner = burner }

pub fn Pot.set_stones(edit self, stones: Stones) {
  claim @lid.stones == stones

  @lid.set_stones(stones)
}

pub fn Pot.splash(edit self) { @water.splash(spoon.slot.x) }

// Noodles only go into an empty pot, so dry ones never take the place of cooked ones.
pub fn Pot.add_noodles(edit self) {
  claim if old @noodles.is_empty() {
    @noodles.size == 14
      and every added in @noodles { noodle.is_dry(added) and noodle.is_untouched(added) }
      and @journey.lowest == @journey.highest
      and @journey.ticks == 0
  } else {
    identical(self, old self)
  }

  if not @noodles.is_empty() { return }
  @served = none
  for i in 0..noodles_in_a_bundle { @noodles.push(dry_noodle(i % 2 == 0, edit @rng)) }
  @journey = Journey(@altitude)
}

// It starts a little above the floor, and falls against one wall or the other.
fn dry_noodle(leans_left: Bool, edit rng: Rng) -> Noodle {
  claim noodle.is_dry(result) and noodle.is_untouched(result)

  slant = 0.48 + 0.3 * rng.float()
  direction = vector(if leans_left { -slant.sin() } else { slant.sin() }, -slant.cos())
  wall = if leans_left { 8.0 } else { space.width - 8.0 }
  foot = vector(wall - direction.x * noodle.length, space.depth - 20.0)
  grain = Grain { floor: 30.0 * rng.float(), wave: 6.0 * rng.float() }
  Noodle(foot, direction, grain)
}

pub fn Pot.serve(edit self) {
  claim @noodles.is_empty() and (@served is none) == old @noodles.is_empty()
  claim if @served is some(serving) {
    identical(serving.noodles, old @noodles)
      and serving.bowl.texture == texture_of(old @noodles)
      and serving.bowl.journey == old @journey
  }

  noodles = replace(edit @noodles, [])
  @served = match texture_of(noodles) {
    some(texture) => Serving { noodles, bowl: Bowl { texture, journey: @journey } }
    none => none
  }
}

// They're the same batch, so they keep their scorches and their journey.
pub fn Pot.put_back(edit self) {
  claim if old @served is some(serving)
      and serving.bowl.texture.mean < 90
      and serving.bowl.texture.scorch < 100 {
    @served is none
      and @noodles.size == 14
      and every i in 0..14 { noodle.came_back(serving.noodles[i], @noodles[i]) }
  } else {
    identical(self, old self)
  }

  // The water, the burner, the lid and the journey are left alone.
  claim identical(self, Pot { ..old self, noodles: @noodles, served: @served })

  serving = @served else return
  if not serving.bowl.texture.verdict().is_underdone() { return }
  @noodles = serving.noodles
  @served = none
  for edit returned in @noodles { returned.loosen() }
}

pub fn Pot.empty_bowl(edit self) {
  claim @served is none

  @served = none
}

// Moves everything on by a tick. `hand` is where the cook is holding the spoon, if anywhere.
pub fn Pot.advance(edit self, hand: Vector?) -> Events {
  claim @noodles.size == old @noodles.size
  claim @journey.ticks == old @journey.ticks + (if @noodles.is_empty() { 0 } else { 1 })
  claim every i in 0..@noodles.size { noodle.felt_the_heat(old @noodles[i], @noodles[i], @water) }
  claim every i in 0..@noodles.size { noodle.held_fast(old @noodles[i], @noodles[i], @spoon) }
  claim every i in 0..@noodles.size {
    noodle.scorched_fairly(old @noodles[i], @noodles[i], old @burner)
  }

  // Whatever those rules say, nothing is freed without a hand or burnt without a flame.
  claim every i in 0..@noodles.size {
    if hand is none and old @noodles[i].stuck is not none {
      @noodles[i].stuck == old @noodles[i].stuck
    }
  }

  claim every i in 0..@noodles.size {
    if old @burner.flame == 0 {
      every j in 0..24 { @noodles[i].scorch[j] == old @noodles[i].scorch[j] }
    }
  }

  claim if @lid.push > @lid.weight() { @lid.is_open() }
  claim if @lid.push <= @lid.weight() and old @lid.is_open() {
    @lid.left + @lid.right < old @lid.left + old @lid.right
  }

  claim if result.pops.all(pop => pop.ending == :collapsed) { @lid.push <= old @lid.push }

  @spoon.advance(hand, edit @flow)
  for bubble in @bubbles { bubble.lift_water(edit @flow) }
  @flow.advance(@water.temperatures)
  @water.advance(@flow, @burner, mountain.boiling_point(@altitude))

  pops = advance_bubbles(edit @bubbles, @water, @flow, @altitude, edit @rng)
  catch_steam(edit @lid, pops, edit @rng)
  has_clanked = @lid.advance()
  advance_noodles(edit @noodles, @water, @flow, @burner, @spoon)

  // Time in the bowl doesn't count.
  if not @noodles.is_empty() { @journey.ticks += 1 }
  Events { pops, has_clanked }
}

fn advance_bubbles(
  edit bubbles: [Bubble],
  water: Water,
  flow: Flow,
  altitude: Altitude,
  edit rng: Rng,
) -> List<Pop> {
  claim every i in 0..bubbles.size {
    bubble.grew_fairly(old bubbles[i], bubbles[i], water, altitude)
  }

  claim if not result.all(pop => pop.ending == :collapsed) { any_burst(old bubbles, bubbles) }

  var pops = List<Pop>()
  for i in 0..bubbles.size {
    if bubbles[i].advance(water, flow, altitude, edit rng) is some(pop) { pops.push(pop) }
  }

  pops
}

// A bubble that collapses on the way up gives the lid nothing. One that bursts is likelier to push
// on the side that it's nearer to.
fn catch_steam(edit lid: Lid, pops: [Pop], edit rng: Rng) {
  claim lid.left == old lid.left and lid.right == old lid.right
  claim if pops.all(pop => pop.ending == :collapsed) { lid.push == old lid.push }

  for pop in pops {
    if pop.ending == :collapsed { continue }
    steam = (steam_in_a_bubble * pop.radius * pop.radius).to_int_clamped(0, 1_000_000)
    is_on_the_right = rng.float() * space.width < pop.position.x
    lid.catch_steam(u32(steam), if is_on_the_right { :right } else { :left })
  }
}

fn advance_noodles(edit noodles: [Noodle], water: Water, flow: Flow, burner: Burner, spoon: Spoon) {
  claim every i in 0..noodles.size { noodle.aged_fairly(old noodles[i], noodles[i]) }
  claim every i in 0..noodles.size { noodle.felt_the_heat(old noodles[i], noodles[i], water) }
  claim every i in 0..noodles.size { noodle.held_fast(old noodles[i], noodles[i], spoon) }
  claim every i in 0..noodles.size { noodle.scorched_fairly(old noodles[i], noodles[i], burner) }

  for i in 0..noodles.size {
    noodles[i].settle(burner, spoon)
    noodles[i].drift(flow, spoon)
    noodles[i].cook(water)
  }
}
