import math { tau }
import test_tabs { BrowserTab, TestColor, css, open_tab }

with test_tabs

// The color at a point that's given in the pot's units, from the canvas's middle.
fn color_at(tab: BrowserTab, id: Str, point: Vector) -> TestColor {
  tab.color_at(css("#{id}"), 100.0 + 4.0 * point.x, 100.0 + 4.0 * point.y)
}

test "a bubble and its outline reach its radius, and leave the water beyond that as it was" {
  set_time_limit(120s)

  tab = open_tab("/")
  for radius in [4, 7, 10, 13] {
    expect grown_to(F64(radius)).radius.is_near(F64(radius), 0.000001)
    (bubble, water) = ("bubble-{radius}", "water-{radius}")
    for turn in 0..12 {
      angle = tau * F64(turn) / 12.0
      outward = vector(angle.cos(), angle.sin())

      // The outline is nearly white, and the water inside it is only paler.
      edge = outward * F64(radius)
      expect color_at(tab, bubble, edge).r > 230 and color_at(tab, water, edge).r < 40
      expect 60 < color_at(tab, bubble, edge - outward * 0.9).r < 200
      for beyond in [1.0, 2.0, 4.0] {
        point = edge + outward * beyond
        expect color_at(tab, bubble, point) == color_at(tab, water, point)
      }
    }
  }
}

// How far a shape should reach to each side of its middle, and above and below it.
table reach_of(shape: Shape) -> (F64, F64) {
  :disc       => (10.0, 10.0)
  :oval       => (18.0, 9.0)
  :ring       => (16.0, 16.0)
  :slab       => (20.0, 6.0)
  :line       => (15.0, 4.0)
  :polygon    => (16.0, 7.0)
  :glow       => (17.0, 17.0)
  :noodle_end => (20.0, 2.7)
}

test "every plain shape, and a noodle, is drawn at the size that it's given" {
  set_time_limit(120s)

  tab = open_tab("/")
  for shape in Shape.all {
    (across, down) = reach_of(shape)
    for edge in [vector(across, 0.0), vector(-across, 0.0), vector(0.0, down), vector(0.0, -down)] {
      margin = edge.normalize_or_zero() * 0.4
      expect color_at(tab, shape.name, edge - margin).a > 0

      // The rest of the noodle runs off to the left.
      runs_on = shape == :noodle_end and edge.x < 0.0
      expect (color_at(tab, shape.name, edge + margin).a > 0) == runs_on
    }
  }
}

test "a stuck segment is ringed, and it alone browns and then blackens, even once it's freed" {
  set_time_limit(120s)

  tab = open_tab("/")
  yellow = color_at(tab, "freed-0", vector(22.0, 0.0))
  expect yellow.r > 240 and color_at(tab, "stuck-0", origin).r > 240
  for state in ["stuck", "freed"] {
    expect color_at(tab, "{state}-2", origin) == TestColor { r: 0x86, g: 0x45, b: 0x1a, a: 255 }
    expect color_at(tab, "{state}-4", origin) == TestColor { r: 0x15, g: 0x0e, b: 0x0a, a: 255 }
    expect color_at(tab, "{state}-4", vector(22.0, 0.0)) == yellow
    for edge in [vector(16.0, 0.0), vector(-16.0, 0.0), vector(0.0, 16.0), vector(0.0, -16.0)] {
      expect (color_at(tab, "{state}-0", edge).g == 255) == (state == "stuck")
    }
  }
}
