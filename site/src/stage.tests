// These stop the page's clock at a chosen moment, and read the scene's and the cutaway's pixels.
import test_tabs { BoundingBox, BrowserTab, TestColor, becomes_true, css, wait }
import ./helpers {
  bin_at_the_gate, make_the_first_trip, open_for_a_long_trip, open_page, pick, pick_latest,
  scroll_to_the_top, set_handle, set_pull, shrink_for_speed, text_of, tow_to_the_end,
}
import ./picture/camera { Camera, Point, at }
import ./picture/pose { Pose }
import ./picture/scene { camera_on }
import ./picture/wheelie
import ./rules/bin { Bin }
import ./rules/load { Weight, first_load }
import ./rules/pull { Pull }
import ./rules/tow { trip }

with test_tabs

// Tows until the bin leans well to the left with its lid wide open, and returns it as it is then.
fn tow_into_a_waddle(tab: BrowserTab) -> Bin {
  var towed = bin_at_the_gate(1.05), tenths = 0
  while towed.tilt > -0.25 or towed.lid.angle < 0.6 or towed.load.bags[3].offset < 0.06 {
    for _ in 0..24 { towed.advance(Pull { pace: 65, handle: 105 }) }
    tenths += 1
  }

  tab.click("Take the handle")
  expect becomes_true(15s, () => text_of(tab, "#time") == "{words.tenths(tenths)} s")
  towed
}

fn scene_color(tab: BrowserTab, along: F64, point: Point) -> TestColor {
  box = tab.bounding_box(css("#scene"))
  (x, y) = Camera.following(along, box.width, box.height).project(point)
  tab.color_at(css("#scene"), x, y)
}

fn is_yellow(color: TestColor) -> Bool { color.r > 190 and color.g > 140 and color.b < 160 }

test "the lid is drawn open while it flaps" {
  tab = open_page()
  towed = tow_into_a_waddle(tab)
  lid = Pose.of(towed).hinged(at(0.03, 0.0, 0.98), towed.lid.angle)
  expect is_yellow(scene_color(tab, towed.along, lid.place(at(-0.48, -0.1, 1.04))))
  expect not is_yellow(scene_color(tab, towed.along, Pose.of(towed).place(at(-0.4, -0.25, 0.98))))
}

test "the cutaway leans as the bin does, and its bags have slid" {
  tab = open_page()
  towed = tow_into_a_waddle(tab)

  // The canvas is 136 by 120, with the ground 6 pixels up. The bin pivots on its left wheel.
  (sin, cos, scale) = (towed.tilt.sin(), towed.tilt.cos(), 120.0 / 1.4)
  colors = [0.19, -0.16].map(across => {
    (x, y) = (across - 0.27, 0.12 + 0.8)
    (right, up) = (0.27 + x * cos - y * sin, x * sin + y * cos)
    tab.color_at(css(".cutaway canvas"), 68.0 + right * scale, 114.0 - up * scale)
  })

  // The light bag on top has slid to the low side, and left the green wall bare on the other.
  expect colors[0] == TestColor { r: 239, g: 233, b: 245, a: 255 }
  expect colors[1] == TestColor { r: 60, g: 154, b: 112, a: 255 }
}

test "the windows are lit in the house beside a loud waddle, and dark where it was quiet" {
  tab = open_page()
  towed = tow_into_a_waddle(tab)
  house = (towed.along / 6.0).floor()
  expect house > 0.0 and is_yellow(scene_color(tab, towed.along, at(6.0 * house + 1.2, 3.3, 1.85)))
  expect scene_color(tab, towed.along, at(1.2, 3.3, 1.3)).g < 140
}

test "a parked bin leans over as its handle is lowered" {
  tab = open_page()
  lid = Pose.of(bin_at_the_gate(0.6)).place(at(-0.1, 0.15, 1.04))
  expect not is_yellow(scene_color(tab, 0.0, lid))
  set_handle(tab, 60)
  wait(200ms)
  expect is_yellow(scene_color(tab, 0.0, lid))
}

test "the picture is painted again to fit a new window" {
  tab = open_page()
  tab.resize(500, 800)
  wait(200ms)
  expect tab.attribute(css("#scene"), "width") == "476"
  expect is_yellow(scene_color(tab, 0.0, Pose.of(bin_at_the_gate(1.05)).place(at(-0.25, 0.0, 1.04))))
}

fn encloses(outer: BoundingBox, inner: BoundingBox) -> Bool {
  outer.x <= inner.x
    and inner.x + inner.width <= outer.x + outer.width
    and outer.y <= inner.y
    and inner.y + inner.height <= outer.y + outer.height
}

// The box round the bin, with its wheels, lid and handle, in a picture that has this box.
fn box_round(towed: Bin, picture: BoundingBox) -> BoundingBox {
  posed = Pose.of(towed)
  lid = posed.hinged(at(0.03, 0.0, 0.98), towed.lid_opening())
  var corners = wheelie.outlines(posed).flat_map(ring => ring)
  for y in [-0.275, 0.275] { corners.push(lid.place(at(-0.55, y, 0.98))) }
  for y in [-0.245, 0.245] { corners.push(lid.place(at(-0.52, y, 1.04))) }
  for y in [-0.3, 0.3] {
    corners.extend([at(0.11, y, 1.06), at(0.12, y), at(-0.12, y)].map(part => posed.place(part)))
  }

  camera = camera_on(towed, picture.width, picture.height)
  spots = corners.map(corner => camera.project(corner))
  var (left, top) = spots[0], (right, bottom) = spots[0]
  for (x, y) in spots {
    (left, top, right, bottom) = (min(left, x), min(top, y), max(right, x), max(bottom, y))
  }

  BoundingBox { x: picture.x + left, y: picture.y + top, width: right - left, height: bottom - top }
}

// Returns the screen's box.
fn show_the_top(tab: BrowserTab, width: Int, height: Int) -> BoundingBox {
  tab.resize(width, height)
  if tab.bounding_box(css("html")).y != 0.0 { scroll_to_the_top(tab) }
  BoundingBox { x: 0.0, y: 0.0, width: F64(width), height: F64(height) }
}

const overlays = ".verdict, .mark, .tally, .cutaway, .ahead, .invitation, .summary"

fn is_in_view(tab: BrowserTab, towed: Bin, screen: BoundingBox) -> Bool {
  picture = tab.bounding_box(css("#scene"))
  box = box_round(towed, picture)
  encloses(screen, box)
    and encloses(picture, box)
    and not tab.bounding_boxes(css(overlays)).any(cover => cover.overlaps(box))
}

fn shows_how_to_begin(tab: BrowserTab, screen: BoundingBox) -> Bool {
  words = tab.bounding_box(css(".invitation"))
  encloses(screen, words)
    and encloses(tab.bounding_box(css("#scene")), words)
    and not tab.overflows_horizontally(css(".invitation"))
    and tab.bounding_boxes(css(overlays)).count(cover => cover.overlaps(words)) == 1
    and is_in_view(tab, bin_at_the_gate(1.05), screen)
}

test "a small phone opens on the bin and the words on how to begin, before a tap and after it" {
  (width, height) = each((915, 356), (844, 340), (667, 331), (568, 260), (320, 454))
  tab = open_page(has_touch_screen: true)
  screen = show_the_top(tab, width, height)
  expect text_of(tab, ".invitation") == "Tap to begin" and shows_how_to_begin(tab, screen)
  tab.tap(css("#scene"))
  expect tab.is_visible("Press and hold the picture to tow") and shows_how_to_begin(tab, screen)
  expect tab.is_visible("Dragging the Bins Out")
    and text_of(tab, "header p").starts_with("A knock lifts one wheel.")
}

// From the smallest windows to large ones, with both sides of each size where the layout changes.
const windows: List<(Int, Int)> = [
  (320, 454), (320, 480), (320, 600), (320, 601), (345, 454), (390, 800), (410, 454), (480, 601),
  (567, 454), (568, 260), (568, 480), (600, 481), (601, 481), (667, 331), (700, 430), (768, 1024),
  (844, 390), (900, 260), (900, 480), (901, 260), (901, 430), (901, 481), (901, 1100), (920, 600),
  (1263, 800), (1264, 480), (1264, 481), (1280, 800), (1264, 1100), (1920, 1080),
]

fn windows_that_fail(tab: BrowserTab, is_right: fn(BoundingBox) -> Bool) -> List<(Int, Int)> {
  windows.filter(((width, height)) => not is_right(show_the_top(tab, width, height)))
}

test "every window opens on the whole bin, and all of the words on how to begin" {
  set_time_limit(240s)
  tab = open_page(has_touch_screen: true)
  if each(false, true) { tab.tap(css("#scene")) }
  expect windows_that_fail(tab, screen => shows_how_to_begin(tab, screen)) == []
}

// A table's cells have padding to part them, and the other pieces need a gap.
fn has_its_words_apart(tab: BrowserTab) -> Bool {
  card = tab.bounding_box(css(".summary"))
  pieces = tab.bounding_boxes(css(".summary :is(h2, dt, dd, table, p)"))
  for i, piece in pieces {
    widened = BoundingBox { ..piece, x: piece.x - 8.0, width: piece.width + 16.0 }
    if pieces[..i].any(other => other.overlaps(widened)) { return false }
  }

  tab.bounding_boxes(css(".summary *")).all(box => encloses(card, box))
    and encloses(tab.bounding_box(css(".stage")), card)
    and not tab.overflows_horizontally(css(".summary"))
}

fn shows_bin_and_card(tab: BrowserTab, towed: Bin, screen: BoundingBox) -> Bool {
  is_in_view(tab, towed, screen)
    and encloses(screen, tab.bounding_box(css(".summary h2")))
    and has_its_words_apart(tab)
}

fn expect_bin_and_card_in_six_windows(tab: BrowserTab, pull: Pull) {
  towed = trip(first_load, pull).bin
  for (width, height) in [(320, 454), (320, 480), (390, 800), (667, 331), (844, 390), (920, 600)] {
    expect shows_bin_and_card(tab, towed, show_the_top(tab, width, height))
  }

  tab.resize(1280, 800)
  expect tab.bounding_box(css("html")).height == 800.0
  shrink_for_speed(tab)
}

test "the card leaves the bin in view after a spill, a second spill and then an arrival" {
  set_time_limit(240s)
  tab = make_the_first_trip()
  expect text_of(tab, ".summary :is(h2, dt, dd)")
    == "Spilled at 22 m | Steepest rock | 20.8° | Longest waddle | 18 rocks"
  expect_bin_and_card_in_six_windows(tab, Pull { pace: 65, handle: 105 })

  tow_to_the_end(tab, button: "Tow again")
  expect tab.count(css(".now, .before")) == 12
  expect_bin_and_card_in_six_windows(tab, Pull { pace: 65, handle: 105 })

  tab.click("Start over")
  set_pull(tab, 90, 95)
  tow_to_the_end(tab)
  expect text_of(tab, "#clacks, .summary .won")
    == "56 | Won: Bins out, Long dance, On the brink, Dawn chorus"
  expect_bin_and_card_in_six_windows(tab, Pull { pace: 90, handle: 95 })
}

// The bin spills to one side, spills to the other, or arrives with its handle high or low. The
// second try is practice and frozen, so it has the most marks.
test "in every window, the whole bin is seen with either card, however the trip ended" {
  set_time_limit(240s)
  (pace, handle) = each((65, 105), (80, 105), (90, 95), (120, 60))
  towed = trip(first_load, Pull { pace, handle }).bin
  tab = open_for_a_long_trip()
  set_pull(tab, pace, handle)
  tow_to_the_end(tab)
  if each(false, true) {
    pick(tab, 50)
    tow_to_the_end(tab)
    pick(tab, 50)
    pick_latest(tab)
    expect tab.count(css(".mark, .summary table")) == 3
  }

  expect windows_that_fail(tab, screen => shows_bin_and_card(tab, towed, screen)) == []
}

// The bin spills to one side, spills to the other, or arrives.
test "on an upright phone, the bin and the card with both tries are seen together" {
  set_time_limit(240s)
  (pace, handle) = each((65, 105), (80, 105), (120, 60))
  tab = make_the_first_trip()
  set_pull(tab, pace, handle)
  tow_to_the_end(tab, button: "Tow again")
  tab.resize(390, 800)
  tab.scroll_by(css("html"), 0.0, -2000.0)
  wait(200ms)

  towed = trip(first_load, Pull { pace, handle }).bin
  scene = tab.bounding_box(css("#scene"))
  camera = Camera.following(towed.along, scene.width, scene.height)
  covers = tab.bounding_boxes(css(".verdict, .tally, .summary"))
  for corner in wheelie.outlines(Pose.of(towed)).flat_map(ring => ring) {
    (x, y) = camera.project(corner)
    spot = BoundingBox { x: scene.x + x, y: scene.y + y, width: 1.0, height: 1.0 }
    expect encloses(scene, spot) and not covers.any(cover => cover.overlaps(spot))
  }

  body = scene_color(tab, towed.along, Pose.of(towed).place(at(-0.2, 0.0, 0.25)))
  expect body.g > 2 * body.r and body.g > body.b

  figures = tab.bounding_boxes(css(".now, .before"))
  expect figures.size == 12 and figures.all(box => encloses(tab.bounding_box(css(".stage")), box))
  screen = BoundingBox { x: 0.0, y: 0.0, width: 390.0, height: 800.0 }
  for target in [css(".stage"), "Moment", "Replay"] {
    expect encloses(screen, tab.bounding_box(target))
  }
}

test "the lid of a bin that spills toward the camera stops short of the card under the picture" {
  set_time_limit(120s)
  tab = open_page()
  _ = show_the_top(tab, 390, 800)
  set_pull(tab, 105, 75)
  tow_to_the_end(tab)
  picture = tab.bounding_box(css("#scene"))
  for (up, has_lid) in [(20.0, true), (1.0, false)] {
    row = List.filled_by(
      60,
      i => tab.color_at(css("#scene"), 70.0 + 2.0 * F64(i), picture.height - up),
    )
    expect row.any(color => color.r > color.b + 80) == has_lid
  }
}

test "however a trip ends, all of the bin is in the picture, whatever the picture's shape" {
  set_time_limit(120s)
  loads: List<List<Weight>> = [[], first_load, [:light, :light, :heavy, :heavy]]
  bags = each(loads)
  for pace in 60..=120 by 15 {
    for handle in 60..=105 by 15 {
      towed = trip(bags, Pull { pace, handle }).bin
      for (width, height) in [(296.0, 192.0), (366.0, 310.0), (280.0, 700.0), (1388.0, 410.0)] {
        picture = BoundingBox { x: 0.0, y: 0.0, width, height }
        expect encloses(picture, box_round(towed, picture))
      }
    }
  }
}
