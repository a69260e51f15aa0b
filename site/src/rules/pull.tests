test "a change stops at the limits" {
  pull = Pull { pace: 115, handle: 62 }
  expect pull.changed(pace: -5, handle: 5) == Pull { pace: 110, handle: 67 }
  expect pull.changed(pace: 10, handle: -5) == Pull { pace: 120, handle: 60 }
}
