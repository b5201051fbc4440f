// Feeds the lid the same steam at every tick for ten seconds, and counts its clanks.
fn clanks(steam: u32, stones: Stones) -> Int {
  var lid = Lid(), count = 0
  lid.set_stones(stones)
  for _ in 0..600 {
    lid.catch_steam(steam, :left)
    if lid.advance() { count += 1 }
  }

  count
}

test "a little steam leaks away, more makes the lid dance, and stones hold it down" {
  expect clanks(5000, 0) == 0
  expect clanks(16_000, 0) > 20
  expect clanks(16_000, 2) == 0
  expect clanks(36_000, 3) > 20
}

test "a push that only equals the weight doesn't lift it" {
  var lid = Lid()
  lid.catch_steam(309_279, :left)
  _ = lid.advance()
  expect lid.push == 300_000 and not lid.is_open()
}

test "the lid lifts at the side where the steam came up" {
  var lid = Lid()
  lid.catch_steam(400_000, :right)
  _ = lid.advance()
  expect lid.left == 0 and lid.right > 0
}
