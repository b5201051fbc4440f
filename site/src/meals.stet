// Serving the noodles, and the notebook that remembers each bowl.
import storage
import ./cook
import ./pot/mountain { Camp }
import ./pot/notebook { Bowl, Notebook }

live saved = storage.slot("notebook", Notebook())
pub live book = @saved.value

// The bowl that's being shown to the cook.
pub var served: Bowl? = none

// The first camp without a stamp, looking uphill from here and then from the bottom.
pub live next_camp = Camp.all
  .filter(camp => not @book.has_stamp(camp))
  .min_by(camp => (camp.altitude < mountain.camp_reached(cook.destination).altitude, camp.altitude))

pub fn serve() {
  bowl = cook.take_bowl() else return
  @saved.change(it => it.record(bowl))
  @served = bowl
}

pub fn clear_away() {
  claim cook.pot.in_bowl.is_empty()

  cook.empty_bowl()
  @served = none
}

pub fn put_back() {
  cook.put_back()
  clear_away()
}

pub fn cook_at(camp: Camp) {
  clear_away()
  cook.set_up_at(camp.altitude)
}
