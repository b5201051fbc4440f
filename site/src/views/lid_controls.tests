import test_tabs { BoundingBox, becomes_true, wait }
import ../helpers { open_camp, text_of }
import ../pot/lid { Side, Stones }

type Puff = u32 where it <= 500_000
data Tick { steam: Puff, side: Side, stones: Stones }

test "the figures explain every lid that's up, and only call one falling if it is" (
  ticks: [Tick; 30],
) {
  var lid = Lid()
  for tick in ticks {
    before = lid.left + lid.right
    lid.set_stones(tick.stones)
    lid.catch_steam(tick.steam, tick.side)
    _ = lid.advance()

    height = lid.left + lid.right
    if figures(lid).ends_with(", so it's falling") {
      expect 0 < height < before and lid.push <= lid.weight()
    } else {
      expect height == 0 or lid.push > lid.weight()
    }
  }
}

fn after_a_puff(steam: u32, ticks: Int) -> Lid {
  var lid = Lid()
  lid.catch_steam(steam, :left)
  for _ in 0..ticks { _ = lid.advance() }
  lid
}

test "only a raised lid with no more push than weight is falling" {
  (gasping, shut, rising) =
    (after_a_puff(449_000, 5), after_a_puff(123_000, 1), after_a_puff(361_000, 1))
  expect gasping.is_open() and not shut.is_open() and rising.is_open()
  expect figures(gasping) == "119 g of push, 300 g of weight, so it's falling"
  expect figures(shut) == "119 g of push, 300 g of weight"
  expect figures(rising) == "350 g of push, 300 g of weight"

  tied = after_a_puff(318_845, 2)
  expect tied.push == tied.weight()
  expect figures(tied) == "300 g of push, 300 g of weight, so it's falling"
}

test "the stones' buttons stay still as the lid's figures change" with test_tabs {
  set_time_limit(120s)

  (width, height) = each((320, 568), (600, 320), (1280, 800))
  tab = open_camp()
  tab.resize(width, height)
  tab.click("Summit")
  wait(5s)
  tab.set_frame_rate(60)
  var places = List<BoundingBox>()
  for is_falling in [false, true] {
    expect becomes_true(3s, () => text_of(tab, "#lid").ends_with("falling") == is_falling)
    places.push(tab.bounding_box("3 stones"))
  }

  expect places[0] == places[1]
}
