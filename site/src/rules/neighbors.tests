import ./waddle { Lean }

fn rock(tilt: Tilt, along: Int) -> Rock {
  Rock { peak: Lean { side: :left, tilt, along }, place: 1 }
}

test "a loud clack wakes the house beside it, once" {
  rocks = [rock(69, 1000), rock(70, 6000), rock(200, 11_999), rock(90, 59_000), rock(90, 60_500)]
  expect not is_awake(0, rocks) and is_awake(1, rocks) and not is_awake(2, rocks)
  expect count_awake(rocks) == 2 and count_awake([]) == 0
}

test "just seven degrees wakes a house, from the first millimeter of its frontage to the last" {
  (house, into) = (each(0, 4, 9), each(0, 5999))
  along = 6000 * house + into
  expect is_awake(house, [rock(70, along)]) and count_awake([rock(70, along)]) == 1
  expect count_awake([rock(69, along)]) == 0
}
