// What's packed in the bin, and how it slides about. Weights are in kilograms, and lengths in
// meters.

pub const max_bags = 4
pub const bin_kilograms = 12

// How far a bag can slide from the middle before it meets the bin's wall.
pub const slack = 0.07

const empty_bin_center = 0.42

pub table Weight | kilograms: Int | grip: F64 {
  heavy          | 8              | 0.28
  light          | 1              | 0.1
}

// `offset` is how far the bag has slid to the left, and `speed` is how fast it's going that way.
pub data Bag { weight: Weight, offset: F64 = 0.0, speed: F64 = 0.0 }

// The bags run from the bottom up, so that a bag's index is its level, however many lie on it.
pub data Load { bags: List<Bag> }

pub fn Load.from_the_bottom(weights: [Weight]) -> Load {
  claim result.weights() == weights and result.is_centered()

  Load { bags: weights.map(weight => Bag { weight }) }
}

pub spec fn Load.weights(self) -> [Weight] { @bags.map(bag => bag.weight) }

pub spec fn Load.is_centered(self) -> Bool {
  every bag in @bags { bag.offset == 0.0 and bag.speed == 0.0 }
}

// How far above the axle the middle of a bag is. The bottom bag's level is 0.
pub fn height_of_level(level: Int) -> F64 { 0.14 + 0.22 * F64(level) }

// This and the two centers below count the bin itself.
pub fn Load.kilograms(self) -> Int { bin_kilograms + @bags.sum(bag => bag.weight.kilograms) }

// How far above the axle the center of mass is.
pub fn Load.center_height(self) -> F64 {
  var moment = F64(bin_kilograms) * empty_bin_center
  for level, bag in @bags { moment += F64(bag.weight.kilograms) * height_of_level(level) }
  moment / F64(@kilograms())
}

// How far to the left the center of mass has shifted.
pub fn Load.center_offset(self) -> F64 {
  var moment = 0.0
  for bag in @bags { moment += F64(bag.weight.kilograms) * bag.offset }
  moment / F64(@kilograms())
}

// `push` is the sideways force on the bags, to the left, as a share of their weight.
pub fn Load.slide(edit self, push: F64, seconds: F64) {
  claim @weights() == old @weights()

  for edit bag in @bags { bag.slide(push, seconds) }
}

fn Bag.slide(edit self, push: F64, seconds: F64) {
  // A bag is soft, so one that's squashed toward a wall springs back a little.
  spring = -0.15 * @offset / slack
  unchecked = @speed + 9.81 * (push + spring) * seconds
  friction = 9.81 * @weight.grip * seconds
  @speed = unchecked - unchecked.clamp(-friction, friction)
  @offset = (@offset + @speed * seconds).clamp(-slack, slack)
  if @offset.abs() == slack and @offset * @speed > 0.0 { @speed = 0.0 }
}
