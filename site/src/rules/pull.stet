// The two things that the player chooses while towing.

pub const slowest = 30
pub const fastest = 120
pub const lowest = 60
pub const highest = 105

// This is in tenths of a kilometer an hour.
pub type Pace = Int where slowest <= it <= fastest

// This is in centimeters above the ground.
pub type HandleHeight = Int where lowest <= it <= highest

pub data Pull { pace: Pace, handle: HandleHeight }

pub fn Pull.meters_a_second(self) -> F64 { F64(@pace) / 36.0 }
pub fn Pull.handle_meters(self) -> F64 { F64(@handle) / 100.0 }

// The pull after a change, which stops at the limits.
pub fn Pull.changed(self, pace: Int = 0, handle: Int = 0) -> Pull {
  Pull {
    pace: (@pace + pace).clamp(slowest, fastest),
    handle: (@handle + handle).clamp(lowest, highest),
  }
}
