test "each bump is met once, however the lane is cut into steps" {
  steps = each(1, 7, 120, 1000)
  var met = List<Bump>()
  for step in 0..steps {
    met.extend(bumps_between(length * F64(step) / F64(steps), length * F64(step + 1) / F64(steps)))
  }

  expect met == bumps
}

test "a bin that stands on a bump isn't knocked again" {
  expect bumps_between(3.9, 4.0).size == 1
  expect bumps_between(4.0, 4.0).is_empty()
}

test "curbs knock at the edges of the paving, and cobbles only where there are cobbles" {
  for bump in bumps {
    is_edge = stretches.any(it => it.surface == :paving and [it.from, it.to].has(bump.along))
    is_cobbled = stretches.any(it => it.surface == :cobbles and it.from < bump.along < it.to)
    expect is_edge == (bump.obstacle == :curb)
    expect is_cobbled == (bump.obstacle == :cobble)
  }
}

test "the right wheel leaves the paving before the left" {
  expect height_at(0.0, 0.0) == curb_height
  expect height_at(4.1, 0.3) == curb_height and height_at(4.1, -0.3) == 0.0
  expect height_at(20.0, 0.0) == 0.0
}
