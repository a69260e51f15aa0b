// The bags that the page starts with.
pub const first_load = Load.from_the_bottom([:heavy, :light, :heavy, :light])

test "heavy bags on top raise the center of mass" {
  low = Load.from_the_bottom([:heavy, :heavy, :light, :light])
  high = Load.from_the_bottom([:light, :light, :heavy, :heavy])
  expect low.kilograms() == 30 and high.kilograms() == 30

  // (12 × 0.42 + 8 × 0.14 + 8 × 0.36 + 0.58 + 0.80) / 30, and the same with the bags reversed.
  expect low.center_height().is_near(0.3473, 0.0001)
  expect high.center_height().is_near(0.5527, 0.0001)
}

test "an empty bin has only its own weight" {
  empty = Load.from_the_bottom([])
  expect empty.kilograms() == 12 and empty.center_offset() == 0.0
  expect empty.center_height().is_near(0.42, 0.0001)
}

test "a gentle push moves a light bag and leaves a heavy one" {
  var load = Load.from_the_bottom([:heavy, :light])
  for _ in 0..100 { load.slide(0.12, 0.01) }
  expect load.bags[0].offset == 0.0

  // The spring balances the spare push of 0.02 at 9.3 mm, and the bag swings twice that far.
  expect load.bags[1].offset.is_near(0.0187, 0.0002)
}

test "a hard push slides the load to the wall" {
  var load = Load.from_the_bottom([:heavy])
  for _ in 0..100 { load.slide(-0.5, 0.01) }
  expect load.center_offset().is_near(-0.07 * 8.0 / 20.0, 0.0001)
}

test "no bag slides through a wall" (pushes: List<i8>) {
  var load = Load.from_the_bottom([:heavy, :light])
  for push in pushes {
    load.slide(F64(push), 0.01)
    expect load.bags.all(bag => bag.offset.abs() <= slack)
  }
}
