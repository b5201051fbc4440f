// The bowls that have been served, and the camps that they've earned a stamp for.
import json { Json }
import ./mountain { Altitude, Camp }
import ./tasting { Texture }

const most_bowls = 12

// Where a batch has been since it went in, and for how many ticks.
pub data Journey { lowest: Altitude, highest: Altitude, ticks: Size }
pub Journey is Json

pub fn Journey.new(altitude: Altitude) -> Journey {
  Journey { lowest: altitude, highest: altitude, ticks: 0 }
}

pub fn Journey.reach(edit self, altitude: Altitude) {
  claim @lowest == min(old @lowest, altitude) and @highest == max(old @highest, altitude)

  @lowest = min(@lowest, altitude)
  @highest = max(@highest, altitude)
}

pub data Bowl { texture: Texture, journey: Journey }
pub Bowl is Json

// A bowl counts for the lowest place that it has been, so it's no use cooking by the sea and then
// running up the hill.
pub fn Bowl.camp(self) -> Camp {
  claim result.altitude <= @journey.lowest
  claim every camp: Camp { not (result.altitude < camp.altitude <= @journey.lowest) }

  mountain.camp_reached(@journey.lowest)
}

// `bowls` has the newest first. A stamp is the altitude of its camp, and outlasts its bowl.
pub data Notebook { bowls: List<Bowl> = [], stamps: List<Altitude> = [] }
pub Notebook is Json

pub fn Notebook.has_stamp(self, camp: Camp) -> Bool { @stamps.has(camp.altitude) }

pub fn Notebook.record(edit self, bowl: Bowl) {
  claim @bowls.first() == bowl and @bowls.size <= most_bowls
  claim every camp: Camp {
    @has_stamp(camp)
      == (old @has_stamp(camp) or (bowl.texture.verdict() == :al_dente and camp == bowl.camp()))
  }

  // No camp is ever stamped for noodles that were cooked below it.
  claim every camp: Camp {
    if camp.altitude > bowl.journey.lowest { @has_stamp(camp) == old @has_stamp(camp) }
  }

  @bowls.insert(0, bowl)
  @bowls.truncate(most_bowls)
  if bowl.texture.verdict() == :al_dente and not @has_stamp(bowl.camp()) {
    @stamps.push(bowl.camp().altitude)
  }
}
