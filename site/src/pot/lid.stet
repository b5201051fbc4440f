// The lid, and the steam that's trapped under it. Forces are given as the milligrams that they
// could hold up, and heights in tenths of the pot's units.

pub const most_stones = 3
const bare_weight = 300_000
const stone_weight = 120_000

// The push can't build past this, since the steam would whistle out round the spoon.
pub const strongest_push = 1_000_000

const highest = 160
const rise = 26
const fall = 18

// The thousandths of the push that leak away at each tick. The lid has a lip inside the rim, and
// once that's clear the steam leaves in a gasp. So the lid dances, and doesn't just hover.
const shut_leak = 30
const open_leak = 700
const lip = 95

pub type Stones = Int where 0 <= it <= most_stones
pub type Side = left | right
type Push = Int where 0 <= it <= strongest_push
type Height = Int where 0 <= it <= highest

// Each edge lifts by itself, so the lid rocks. The steam escapes at the side that it last came up.
pub type Lid {
  pub readonly left: Height = 0,
  pub readonly right: Height = 0,
  pub readonly push: Push = 0,
  pub readonly stones: Stones = 0,
  pushed_side: Side = :left,
}
  claim every method { lifted_fairly(old self, self) }

// The brief's rule: neither edge goes up unless the steam's push exceeds the lid's weight.
pub spec fn lifted_fairly(before: Lid, after: Lid) -> Bool {
  (after.left <= before.left and after.right <= before.right) or after.push > after.weight()
}

pub fn Lid.new() -> Lid {
  claim not result.is_open()

  Lid {}
}

pub fn Lid.weight(self) -> Int {
  claim result == 1000 * (300 + 120 * @stones)

  bare_weight + stone_weight * @stones
}

pub fn Lid.is_open(self) -> Bool {
  claim result == (@left + @right != 0)

  @left > 0 or @right > 0
}

pub fn Lid.is_falling(self) -> Bool { @is_open() and @push <= @weight() }

pub fn Lid.is_venting(self) -> Bool { max(@left, @right) > lip }

pub fn Lid.set_stones(edit self, stones: Stones) { @stones = stones }

// Takes the steam from a bubble that has burst.
pub fn Lid.catch_steam(edit self, steam: u32, side: Side) {
  @push = min(@push + steam, strongest_push)
  @pushed_side = side
}

// Returns true if an edge has just come down on the rim.
pub fn Lid.advance(edit self) -> Bool {
  // Enough steam always lifts it, and without enough it always comes down.
  claim if @push > @weight() { @is_open() }
  claim @stones == old @stones
  claim if @push <= @weight() and old @is_open() { @left + @right < old @left + old @right }

  // Only a bubble makes steam.
  claim @push <= old @push

  leak = if @is_venting() { open_leak } else { shut_leak }
  @push -= (@push * leak).ceil_div(1000)

  is_lifted = @push > @weight()
  left = moved(@left, is_lifted and @pushed_side == :left)
  right = moved(@right, is_lifted and @pushed_side == :right)
  has_landed = (@left > 0 and left == 0) or (@right > 0 and right == 0)
  @left = left
  @right = right
  has_landed
}

fn moved(height: Height, is_pushed: Bool) -> Height {
  if is_pushed { min(height + rise, highest) } else { max(height - fall, 0) }
}
