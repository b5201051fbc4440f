// Serving the noodles, and the notebook that remembers each bowl.
import storage
import ./cook
import ./pot/mountain { Camp }
import ./pot/notebook { Notebook }

live saved = storage.slot("notebook", Notebook())
pub live book = @saved.value

// The bowl that the cook is tasting.
pub live served = cook.pot.served?.bowl

// The first camp without a stamp, looking uphill from here and then from the bottom.
pub live next_camp = Camp.all
  .filter(camp => not @book.has_stamp(camp))
  .min_by(camp => (camp.altitude < mountain.camp_reached(cook.destination).altitude, camp.altitude))

pub fn serve() {
  bowl = cook.take_bowl() else return
  @saved.change(it => it.record(bowl))
}
