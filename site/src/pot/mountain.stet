// The mountain: its camps, and how hot water can get on the way up.

pub const summit = 8849

// In meters above the sea.
pub type Altitude = Int where 0 <= it <= summit

pub table Camp | title: Str  | altitude: Altitude {
  seashore     | "Seashore"  | 0
  kathmandu    | "Kathmandu" | 1400
  namche       | "Namche"    | 3440
  base_camp    | "Base Camp" | 5364
  top          | "Summit"    | summit
}

// In degrees Celsius. The true curve is so nearly straight that a line stays within a fifth of a
// degree of it.
pub fn boiling_point(altitude: Altitude) -> F64 {
  claim 70.0 <= result <= 100.001

  100.0 - F64(altitude) / 297.0
}

pub proof fn boils_cooler_higher_up(low: Altitude, high: Altitude) {
  claim if low < high { boiling_point(high) < boiling_point(low) }
}

// The highest camp that someone at this altitude has reached.
pub fn camp_reached(altitude: Altitude) -> Camp {
  claim result.altitude <= altitude
  claim every camp: Camp { camp.altitude <= result.altitude or camp.altitude > altitude }

  Camp.all.last_where(camp => camp.altitude <= altitude) else :seashore
}

// Where someone gets to by climbing or descending up to `stride` meters.
pub fn walk(from: Altitude, to: Altitude, stride: u16) -> Altitude {
  claim (to - result).abs() == max(0, (to - from).abs() - stride)
  claim min(from, to) <= result <= max(from, to)

  if from < to { min(from + stride, to) } else { max(from - stride, to) }
}
