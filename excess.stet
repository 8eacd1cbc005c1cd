// How far beyond a level the value was, added up over time.

part of excursions

// An amount multiplied by a time, such as 90 degree-minutes. `units` is exact, and counts a Value's
// millionths times microseconds. It has room for the widest gap between two Values, held for the
// longest time between two Moments.
pub data Excess { units: i128 = 0 }

// Returns the excess as a number, for a chosen unit of time: `to_float(1m)` is in degree-minutes if
// the readings are in degrees, and `to_float(1h)` is in degree-hours.
pub fn Excess.to_float(self, time_unit: Duration) -> F64 {
  require time_unit > 0s

  F64(@units) / (F64(time_unit.micros()) * 1_000_000.0)
}

// Returns the excess units that a reading builds up by holding its value until a later time.
fn Limit.excess_units(self, held: Reading, until: Moment) -> i128 {
  rise = i128(held.value.units) - @warning.trigger.units
  distance = match @side {
    :above => rise
    :below => -rise
  }

  if distance > 0 { distance * (until - held.at).micros() } else { 0 }
}
