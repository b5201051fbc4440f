// The thermometer's latest readings.

// That's ten seconds on the cook's watch, so the readings cover 40 minutes.
pub const ticks_between_readings = 30
pub const most_readings = 241

pub data Reading { water: F64, boiling_point: F64, is_dancing: Bool }

// The oldest reading comes first.
pub type History { pub readonly readings: List<Reading> = [] }
  claim @readings.size <= most_readings

pub fn History.new() -> History { History {} }

pub fn History.add(edit self, reading: Reading) {
  if @readings.size == most_readings { _ = @readings.remove(0) }
  @readings.push(reading)
}

// The first and last reading of each spell in which the lid was dancing.
pub fn History.dances(self) -> List<(Size, Size)> {
  var spells = List<(Size, Size)>()
  for i, reading in @readings {
    if not reading.is_dancing { continue }
    if i > 0 and @readings[i - 1].is_dancing {
      spells[spells.size - 1].1 = i
    } else {
      spells.push((i, i))
    }
  }

  spells
}

test "old readings drop off the front, and their dances with them" {
  var history = History()
  for i in 0..most_readings + 10 {
    history.add(Reading {
      water: F64(i),
      boiling_point: 100.0,
      is_dancing: i is 5..=12 | 20 | 248..=250,
    })
  }

  expect history.readings[0].water == 10.0
  expect history.dances() == [(0, 2), (10, 10), (238, 240)]
}
