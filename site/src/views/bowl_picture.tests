import test_tabs { css, wait }
import ../helpers { open_camp, text_of }

// How far a line strays from the straight one between its ends, as a share of its length.
fn bend(points: [Vector]) -> F64 {
  (first, last) = (points[0], points[points.size - 1])
  aside = (last - first).normalize_or_zero().perpendicular()
  furthest = points.map(point => (point - first).dot(aside).abs()).max() else panic("no points")
  furthest / List.filled_by(points.size - 1, i => (points[i + 1] - points[i]).length()).sum()
}

// Reads a polyline's points back.
fn points_in(text: Str) -> List<Vector> {
  text.words().list().map(word => {
    (x, y) = word.cut(',')
    vector(x.to_float() else panic("no x in {word}"), y?.to_float() else panic("no y in {word}"))
  })
}

test "noodles that have slumped in the pot aren't served as straight sticks" with test_tabs {
  set_time_limit(120s)

  tab = open_camp()
  wait(8s)
  tab.click("Serve")
  expect text_of(tab, "dialog h2, dialog .muted") == "Crunchy | 15% done, after 2:48 at 0 m"

  drawn = tab.attribute(css("dialog polyline:first-of-type"), "points") else panic("no noodle")
  expect bend(points_in(drawn)) > 0.1
}
