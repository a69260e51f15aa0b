test "the bin stays at one place on the canvas, and the lane recedes to the left" {
  along = each(0.0, 45.0)
  camera = Camera.following(along, 1000.0, 500.0)
  (x, y) = camera.project(at(along, 0.0))
  (far_x, far_y) = camera.project(at(along - 20.0, 0.0))
  expect x.is_near(500.0, 0.01) and 380.0 < y < 420.0
  expect far_x < x and camera.horizon < far_y < y
}

test "a polygon is cut where it passes behind the camera" {
  camera = Camera.following(0.0, 1000.0, 500.0)
  kept = camera.clip([at(-5.0, 0.0), at(50.0, 0.0), at(-5.0, 1.0)])
  expect kept.size == 4 and kept.all(corner => camera.depth(corner) > 0.79)
  expect camera.clip([at(40.0, 0.0), at(50.0, 0.0), at(40.0, 1.0)]).is_empty()
}
