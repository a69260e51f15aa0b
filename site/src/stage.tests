// These stop the page's clock at a chosen moment, and read the scene's and the cutaway's pixels.
import test_tabs { BoundingBox, BrowserTab, TestColor, becomes_true, css, wait }
import ./helpers { open_page, text_of }
import ./picture/camera { Camera, Point, at }
import ./picture/pose { Pose }
import ./picture/wheelie
import ./rules/bin { Bin }
import ./rules/load { Load }
import ./rules/pull { Pull }
import ./rules/tow { mixed, trip }

with test_tabs

fn parked_bin(handle: F64) -> Bin {
  Bin { load: Load.of([:heavy, :light, :heavy, :light]), handle }
}

// Tows until the bin leans well to the left with its lid wide open, and returns it as it is then.
fn tow_into_a_waddle(tab: BrowserTab) -> Bin {
  var towed = parked_bin(1.05), tenths = 0
  while towed.tilt > -0.25 or towed.lid.angle < 0.6 or towed.load.bags[3].offset < 0.06 {
    for _ in 0..24 { towed.advance(Pull { pace: 65, handle: 105 }) }
    tenths += 1
  }

  tab.click("Take the handle")
  expect becomes_true(15s, () => text_of(tab, "#time") == "{words.tenths(tenths)} s")
  towed
}

fn scene_color(tab: BrowserTab, along: F64, point: Point) -> TestColor {
  box = tab.bounding_box(css("#scene"))
  (x, y) = Camera.following(along, box.width, box.height).project(point)
  tab.color_at(css("#scene"), x, y)
}

fn is_yellow(color: TestColor) -> Bool { color.r > 190 and color.g > 140 and color.b < 160 }

test "the lid is drawn open while it flaps" {
  tab = open_page()
  towed = tow_into_a_waddle(tab)
  lid = Pose.of(towed).hinged(at(0.03, 0.0, 0.98), towed.lid.angle)
  expect is_yellow(scene_color(tab, towed.along, lid.place(at(-0.48, -0.1, 1.04))))
  expect not is_yellow(scene_color(tab, towed.along, Pose.of(towed).place(at(-0.4, -0.25, 0.98))))
}

test "the cutaway leans as the bin does, and its bags have slid" {
  tab = open_page()
  towed = tow_into_a_waddle(tab)

  // The canvas is 136 by 120, with the ground 6 pixels up. The bin pivots on its left wheel.
  (sin, cos, scale) = (towed.tilt.sin(), towed.tilt.cos(), 120.0 / 1.4)
  colors = [0.19, -0.16].map(across => {
    (x, y) = (across - 0.27, 0.12 + 0.8)
    (right, up) = (0.27 + x * cos - y * sin, x * sin + y * cos)
    tab.color_at(css(".cutaway canvas"), 68.0 + right * scale, 114.0 - up * scale)
  })

  // The light bag on top has slid to the low side, and left the green wall bare on the other.
  expect colors[0] == TestColor { r: 239, g: 233, b: 245, a: 255 }
  expect colors[1] == TestColor { r: 60, g: 154, b: 112, a: 255 }
}

test "the windows are lit in the house beside a loud waddle, and dark where it was quiet" {
  tab = open_page()
  towed = tow_into_a_waddle(tab)
  house = (towed.along / 6.0).floor()
  expect house > 0.0 and is_yellow(scene_color(tab, towed.along, at(6.0 * house + 1.2, 3.3, 1.85)))
  expect scene_color(tab, towed.along, at(1.2, 3.3, 1.3)).g < 140
}

test "a parked bin leans over as its handle is lowered" {
  tab = open_page()
  lid = Pose.of(parked_bin(0.6)).place(at(-0.1, 0.15, 1.04))
  expect not is_yellow(scene_color(tab, 0.0, lid))
  tab.type("Handle height", "60")
  wait(200ms)
  expect is_yellow(scene_color(tab, 0.0, lid))
}

test "the picture is painted again to fit a new window" {
  tab = open_page()
  tab.resize(500, 800)
  wait(200ms)
  expect tab.attribute(css("#scene"), "width") == "476"
  expect is_yellow(scene_color(tab, 0.0, Pose.of(parked_bin(1.05)).place(at(-0.25, 0.0, 1.04))))
}

fn encloses(outer: BoundingBox, inner: BoundingBox) -> Bool {
  outer.x <= inner.x
    and inner.x + inner.width <= outer.x + outer.width
    and outer.y <= inner.y
    and inner.y + inner.height <= outer.y + outer.height
}

// The bin spills to one side, spills to the other, or arrives.
test "on an upright phone, the bin and the card with both tries are seen together" {
  set_time_limit(240s)
  (pace, handle) = each((65, 105), (80, 105), (120, 60))
  tab = helpers.make_the_first_trip()
  helpers.set_pull(tab, pace, handle)
  tab.click("Tow again")
  helpers.wait_for_the_end(tab)
  tab.resize(390, 800)
  tab.scroll_by(css("html"), 0.0, -2000.0)
  wait(200ms)

  towed = trip(mixed, Pull { pace, handle }).bin
  scene = tab.bounding_box(css("#scene"))
  camera = Camera.following(towed.along, scene.width, scene.height)
  covers = tab.bounding_boxes(css(".verdict, .tally, .summary"))
  for corner in wheelie.outlines(Pose.of(towed)).flat_map(ring => ring) {
    (x, y) = camera.project(corner)
    spot = BoundingBox { x: scene.x + x, y: scene.y + y, width: 1.0, height: 1.0 }
    expect encloses(scene, spot) and not covers.any(cover => cover.overlaps(spot))
  }

  body = scene_color(tab, towed.along, Pose.of(towed).place(at(-0.2, 0.0, 0.25)))
  expect body.g > 2 * body.r and body.g > body.b

  figures = tab.bounding_boxes(css(".now, .before"))
  expect figures.size == 12 and figures.all(box => encloses(tab.bounding_box(css(".stage")), box))
  screen = BoundingBox { x: 0.0, y: 0.0, width: 390.0, height: 800.0 }
  for target in [css(".stage"), "Moment", "Replay"] {
    expect encloses(screen, tab.bounding_box(target))
  }
}
