// Colors that can be blended. Each part runs from 0 to 255.

pub data Color { red: F64, green: F64, blue: F64 }
pub Color is vector

pub const white = hex(0xffffff)

pub fn hex(code: u32) -> Color {
  Color { red: F64(code >> 16), green: F64((code >> 8) & 255), blue: F64(code & 255) }
}

pub fn Color.mix(self, other: Color, share: F64) -> Color { self + (other - self) * share }

pub fn Color.css(self, opacity: F64 = 1.0) -> Text {
  "rgb({@red.round()} {@green.round()} {@blue.round()} / {opacity.to_fixed(2)})"
}

// The color at a value, blended between stops that are in rising order.
pub fn ramp(stops: [(F64, u32)], value: F64) -> Color {
  require not stops.is_empty()

  next = stops.find_where(stop => stop.0 > value) else return hex(stops[stops.size - 1].1)
  if next == 0 { return hex(stops[0].1) }

  (low, high) = (stops[next - 1], stops[next])
  hex(low.1).mix(hex(high.1), (value - low.0) / (high.0 - low.0))
}

const heat_stops: List<(F64, u32)> = [
  (15.0, 0x17457e),
  (38.0, 0x1f7fb5),
  (56.0, 0x5a6cc0),
  (70.0, 0x96509f),
  (82.0, 0xc2466f),
  (92.0, 0xdb5540),
  (100.0, 0xe8742c),
  (104.0, 0xffc861),
]

// What a heat camera would show.
pub fn of_heat(temperature: F64) -> Color { ramp(heat_stops, temperature) }

const water_stops: List<(F64, u32)> = [(15.0, 0x14508a), (70.0, 0x16729c), (100.0, 0x1c839b)]

const warm_stops: List<(F64, u32)> = [
  (4.0, 0x45b4c8), (8.0, 0xf0d9ae), (13.0, 0xffa24a), (24.0, 0xff6a2b),
]

// Plain water, which glows where it's warmer than the pot's mean and darkens where it's cooler.
pub fn of_water(temperature: F64, mean: F64) -> Color {
  plain = ramp(water_stops, mean)
  excess = temperature - mean
  if excess < 0.0 { return plain.mix(hex(0x0b2a66), excess / (excess - 9.0)) }
  plain.mix(ramp(warm_stops, excess), min(excess / 4.0, 1.0) * 0.85)
}

const noodle_stops: List<(F64, u32)> = [
  (0.0, 0xd59a2b), (0.5, 0xf6cd5e), (1.0, 0xffeeb0), (2.0, 0xf1ede4),
]

pub fn of_noodle(doneness: F64) -> Color { ramp(noodle_stops, doneness) }

// A noodle browns until it's half scorched, and then blackens. `scorch` runs from 0 to 1.
pub fn of_scorched_noodle(doneness: F64, scorch: F64) -> Color {
  browned = of_noodle(doneness).mix(hex(0x86451a), min(2.0 * scorch, 1.0))
  browned.mix(hex(0x150e0a), max(2.0 * scorch - 1.0, 0.0))
}

expect ramp([(0.0, 0x000000), (4.0, 0x080c10)], 1.0).css() == "rgb(2 3 4 / 1.00)"
expect of_heat(-40.0) == hex(0x17457e) and of_heat(400.0) == hex(0xffc861)

test "a noodle only pales as it cooks, so a soft one never looks dry again" {
  for percent in 1..=200 {
    expect of_noodle(F64(percent) / 100.0).blue > of_noodle(F64(percent - 1) / 100.0).blue
  }
}

test "a noodle only darkens as it scorches, through brown to black" {
  doneness = each(0.3, 1.0, 2.0)
  shades = List.filled_by(101, percent => of_scorched_noodle(doneness, F64(percent) / 100.0))
  for percent in 1..=100 { expect shades[percent].red < shades[percent - 1].red }
  expect shades[0] == of_noodle(doneness) and shades[100].red < 30.0
  expect shades[50].red > shades[50].green + 40.0 > shades[50].blue + 80.0
}
