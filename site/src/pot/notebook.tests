import ./burner
import ./texture { Doneness }

fn bowl(doneness: Doneness, lowest: Altitude, highest: Altitude) -> Bowl {
  Bowl {
    texture: Texture { mean: doneness, firmest: doneness },
    journey: Journey { lowest, highest, ticks: 1 },
  }
}

test "a stamp takes al dente noodles, goes to the lowest camp, and outlasts its bowl" {
  var notebook = Notebook {}
  notebook.record(bowl(60, 0, 0))
  notebook.record(bowl(100, 3500, 8849))
  notebook.record(bowl(100, 3440, 3440))
  for _ in 0..12 { notebook.record(bowl(200, 8849, 8849)) }
  expect notebook.stamps == [3440]
  expect notebook.bowls == List.filled(12, bowl(200, 8849, 8849))
}

test "a bowl with a segment over 160% earns no stamp, and is saved as it was judged" {
  softest = each<Doneness>(160, 161)
  var notebook = Notebook()
  notebook.record(Bowl {
    texture: Texture { mean: 118, firmest: 87, softest },
    journey: Journey(0),
  })

  expect notebook.has_stamp(:seashore) == (softest == 160)
  expect json.decode_saved<Notebook>(json.encode(notebook)) == notebook
}

test "a bowl that's stuck or fully scorched earns no stamp, and is saved as it was judged" {
  texture = Texture {
    mean: 100,
    firmest: 80,
    softest: 130,
    stuck: each<Size>(0, 1),
    scorch: each<burner.Percent>(99, 100),
  }

  var notebook = Notebook()
  notebook.record(Bowl { texture, journey: Journey(0) })
  expect notebook.has_stamp(:seashore) == (texture.stuck == 0 and texture.scorch == 99)
  expect json.decode_saved<Notebook>(json.encode(notebook)) == notebook
}
