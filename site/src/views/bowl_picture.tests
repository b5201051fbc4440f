import test_tabs { css, wait }
import ../helpers { open_camp, text_of }
import ../pot/burner { Burner }
import ../pot/mountain { Camp }
import ../pot/pot { Pot }
import ../pot/texture { texture_of }

// How far a line strays from the straight one between its ends, as a share of its length.
fn bend(points: [Vector]) -> F64 {
  (first, last) = (points[0], points[points.size - 1])
  aside = (last - first).normalize_or_zero().perpendicular()
  furthest = points.map(point => (point - first).dot(aside).abs()).max() else panic("no points")
  furthest / List.filled_by(points.size - 1, i => (points[i + 1] - points[i]).length()).sum()
}

// Reads a polyline's points back.
fn points_in(text: Str) -> List<Vector> {
  text.words().list().map(word => {
    (x, y) = word.cut(',')
    vector(x.to_float() else panic("no x in {word}"), y?.to_float() else panic("no y in {word}"))
  })
}

test "noodles that have slumped in the pot aren't served as straight sticks" with test_tabs {
  set_time_limit(120s)

  tab = open_camp()
  wait(8s)
  tab.click("Serve")
  expect text_of(tab, "dialog h2, dialog .muted") == "Crunchy | 15% done, after 2:48 at 0 m"

  drawn = tab.attribute(css("dialog polyline:first-of-type"), "points") else panic("no noodle")
  expect bend(points_in(drawn)) > 0.1
}

fn bend_in_bowl(texture: Texture) -> F64 {
  List.filled_by(11, i => bend(points_in(noodle_points(i, texture)))).min() else panic("no noodles")
}

fn bend_in_pot(pot: Pot) -> F64 {
  bends = pot.noodles.map(noodle => bend(noodle.joints.map(joint => joint.position)))
  bends.sum() / F64(bends.size)
}

test "whenever they're served, the noodles look at least half as bent as they were in the pot" {
  set_time_limit(120s)

  (camp, temperature) = each((Camp.seashore, 50.0), (Camp.seashore, 100.0), (Camp.top, 70.0))
  var pot = Pot(camp.altitude, Burner {}, temperature, 1), done = 0
  pot.add_noodles()
  while done < 25 {
    for _ in 0..10 { _ = pot.advance(none) }
    texture = texture_of(pot.noodles) else panic("the noodles have gone")
    done = texture.mean

    // Even a dry stick bows by a hundredth, as it leans on the wall.
    expect bend_in_bowl(texture) >= bend_in_pot(pot) / 2.0 - 0.01
  }

  expect bend_in_pot(pot) > 0.1
}

test "only dry noodles are drawn straight, and none that's a tenth done looks at all stiff" {
  for mean in 0..=200 {
    drawn = bend_in_bowl(Texture { mean, firmest: 0 })
    expect (drawn < 0.005) == (mean == 0)
    expect mean < 10 or drawn > 0.1
  }
}

fn width_of_heap(texture: Texture) -> F64 {
  across = List
    .filled_by(11, i => points_in(noodle_points(i, texture)))
    .flat_map(points => points.map(point => point.x))
    .sorted()
  across[across.size - 1] - across[0]
}

test "only clumped noodles huddle in a ball, and leave the rest of the bowl bare" {
  expect width_of_heap(Texture { mean: 100, firmest: 80, stuck: 1 }) < 45.0
  expect width_of_heap(Texture { mean: 100, firmest: 80 }) > 80.0
  expect width_of_heap(Texture { mean: 60, firmest: 50, stuck: 1 }) > 80.0
}
