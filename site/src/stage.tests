// These stop the page's clock at a chosen moment, and read the scene's and the cutaway's pixels.
import test_tabs { BrowserTab, TestColor, becomes_true, css, wait }
import ./helpers {
  bin_at_the_gate, open_page, scene_color, set_handle, set_pull, text_of, tow_to_the_end,
}
import ./picture/camera { at }
import ./picture/pose { Pose }
import ./rules/bin { Bin }
import ./rules/pull { Pull }

with test_tabs

// Tows until the bin leans well to the left with its lid wide open, and returns it as it is then.
fn tow_into_a_waddle(tab: BrowserTab) -> Bin {
  var towed = bin_at_the_gate(1.05), tenths = 0
  while towed.tilt > -0.25 or towed.lid.angle < 0.6 or towed.load.bags[3].offset < 0.06 {
    for _ in 0..24 { towed.advance(Pull { pace: 65, handle: 105 }) }
    tenths += 1
  }

  tab.click("Take the handle")
  expect becomes_true(15s, () => text_of(tab, "#time") == "{words.tenths(tenths)} s")
  towed
}

fn is_yellow(color: TestColor) -> Bool { color.r > 190 and color.g > 140 and color.b < 160 }

test "the lid is drawn open while it flaps" {
  tab = open_page()
  towed = tow_into_a_waddle(tab)
  lid = Pose.of(towed).hinged(at(0.03, 0.0, 0.98), towed.lid.angle)
  expect is_yellow(scene_color(tab, towed.along, lid.place(at(-0.48, -0.1, 1.04))))
  expect not is_yellow(scene_color(tab, towed.along, Pose.of(towed).place(at(-0.4, -0.25, 0.98))))
}

test "the cutaway leans as the bin does, and its bags have slid" {
  tab = open_page()
  towed = tow_into_a_waddle(tab)

  // The canvas is 136 by 120, with the ground 6 pixels up. The bin pivots on its left wheel.
  (sin, cos, scale) = (towed.tilt.sin(), towed.tilt.cos(), 120.0 / 1.4)
  colors = [0.19, -0.16].map(across => {
    (x, y) = (across - 0.27, 0.12 + 0.8)
    (right, up) = (0.27 + x * cos - y * sin, x * sin + y * cos)
    tab.color_at(css(".cutaway canvas"), 68.0 + right * scale, 114.0 - up * scale)
  })

  // The light bag on top has slid to the low side, and left the green wall bare on the other.
  expect colors[0] == TestColor { r: 239, g: 233, b: 245, a: 255 }
  expect colors[1] == TestColor { r: 60, g: 154, b: 112, a: 255 }
}

test "the windows are lit in the house beside a loud waddle, and dark where it was quiet" {
  tab = open_page()
  towed = tow_into_a_waddle(tab)
  house = (towed.along / 6.0).floor()
  expect house > 0.0 and is_yellow(scene_color(tab, towed.along, at(6.0 * house + 1.2, 3.3, 1.85)))
  expect scene_color(tab, towed.along, at(1.2, 3.3, 1.3)).g < 140
}

test "a parked bin leans over as its handle is lowered" {
  tab = open_page()
  lid = Pose.of(bin_at_the_gate(0.6)).place(at(-0.1, 0.15, 1.04))
  expect not is_yellow(scene_color(tab, 0.0, lid))
  set_handle(tab, 60)
  wait(200ms)
  expect is_yellow(scene_color(tab, 0.0, lid))
}

test "the picture is painted again to fit a new window" {
  tab = open_page()
  tab.resize(500, 800)
  wait(200ms)
  expect tab.attribute(css("#scene"), "width") == "476"
  expect is_yellow(
    scene_color(tab, 0.0, Pose.of(bin_at_the_gate(1.05)).place(at(-0.25, 0.0, 1.04)))
  )
}

test "the lid of a bin that spills toward the camera stops short of the card under the picture" {
  set_time_limit(120s)
  tab = open_page()
  tab.resize(390, 800)
  set_pull(tab, 105, 75)
  tow_to_the_end(tab)
  picture = tab.bounding_box(css("#scene"))
  for (up, has_lid) in [(20.0, true), (1.0, false)] {
    row = List.filled_by(
      60,
      i => tab.color_at(css("#scene"), 70.0 + 2.0 * F64(i), picture.height - up),
    )
    expect row.any(color => color.r > color.b + 80) == has_lid
  }
}
