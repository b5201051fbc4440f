import ../pot/lid { Side, Stones }

type Puff = u32 where it <= 500_000
data Tick { steam: Puff, side: Side, stones: Stones }

test "the figures explain every lid that's up, and only call one falling if it is" (
  ticks: [Tick; 30],
) {
  var lid = Lid()
  for tick in ticks {
    before = lid.left + lid.right
    lid.set_stones(tick.stones)
    lid.catch_steam(tick.steam, tick.side)
    _ = lid.advance()

    height = lid.left + lid.right
    if figures(lid).ends_with(", so it's falling") {
      expect 0 < height < before and lid.push <= lid.weight()
    } else {
      expect height == 0 or lid.push > lid.weight()
    }
  }
}
