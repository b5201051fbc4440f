// The bowls that have been served, and the camps that they've earned a stamp for.
import json { Json }
import ./mountain { Altitude, Camp }
import ./texture { Texture }

const most_bowls = 12

// Where a batch has been since it went in, and for how many ticks.
pub data Journey { lowest: Altitude, highest: Altitude, ticks: Size }
pub Journey is Json

pub fn Journey.new(altitude: Altitude) -> Journey {
  Journey { lowest: altitude, highest: altitude, ticks: 0 }
}

pub fn Journey.reach(edit self, altitude: Altitude) {
  claim @lowest == min(old @lowest, altitude) and @highest == max(old @highest, altitude)

  @lowest = min(@lowest, altitude)
  @highest = max(@highest, altitude)
}

pub data Bowl { texture: Texture, journey: Journey }
pub Bowl is Json

// A bowl counts for the lowest place that it has been, so it's no use cooking by the sea and then
// running up the hill.
pub fn Bowl.camp(self) -> Camp {
  claim result.altitude <= @journey.lowest
  claim every camp: Camp { not (result.altitude < camp.altitude <= @journey.lowest) }

  mountain.camp_reached(@journey.lowest)
}

// `bowls` has the newest first. A stamp is the altitude of its camp, and outlasts its bowl.
pub type Notebook { pub readonly bowls: List<Bowl> = [], stamps: List<Altitude> = [] }
  // A stamp is never lost, and only the newest bowl can have earned a new one.
  claim every method {
    every stamp in old @stamps { @stamps.has(stamp) }
  }

  claim every method {
    every stamp in @stamps {
      (old @stamps).has(stamp) or (@bowls.first() is some(bowl) and earns(bowl, stamp))
    }
  }

pub Notebook is Json

spec fn earns(bowl: Bowl, stamp: Altitude) -> Bool {
  bowl.texture.verdict() == :al_dente and stamp == bowl.camp().altitude
}

pub fn Notebook.new() -> Notebook {
  claim result.bowls.is_empty() and every camp: Camp { not result.has_stamp(camp) }

  Notebook {}
}

pub fn Notebook.has_stamp(self, camp: Camp) -> Bool { @stamps.has(camp.altitude) }

pub fn Notebook.record(edit self, bowl: Bowl) {
  claim @bowls.first() == bowl and @bowls.size == min(old @bowls.size + 1, 12)
  claim every i in 1..@bowls.size { @bowls[i] == old @bowls[i - 1] }
  claim every camp: Camp {
    @has_stamp(camp)
      == (old @has_stamp(camp) or (bowl.texture.verdict() == :al_dente and camp == bowl.camp()))
  }

  // No camp is ever stamped for noodles that were cooked below it.
  claim every camp: Camp {
    if camp.altitude > bowl.journey.lowest { @has_stamp(camp) == old @has_stamp(camp) }
  }

  @bowls.insert(0, bowl)
  @bowls.truncate(most_bowls)
  if bowl.texture.verdict() == :al_dente and not @has_stamp(bowl.camp()) {
    @stamps.push(bowl.camp().altitude)
  }
}
