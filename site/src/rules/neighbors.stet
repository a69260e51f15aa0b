// The people who are asleep along the lane.
import ./waddle { Rock, Tilt }

pub const houses = 10
pub const frontage_millimeters = 6000

// A wheel that lands from this tilt, which is seven degrees, is loud enough to wake someone.
pub const waking_tilt: Tilt = 70

// The first house is number 0.
pub fn is_awake(house: Int, rocks: [Rock]) -> Bool {
  require 0 <= house < houses

  (from, to) = (house * frontage_millimeters, (house + 1) * frontage_millimeters)
  rocks.any(rock => rock.peak.tilt >= waking_tilt and from <= rock.peak.along < to)
}

pub fn count_awake(rocks: [Rock]) -> Int {
  List.filled_by(houses, house => is_awake(house, rocks)).count(it => it)
}
