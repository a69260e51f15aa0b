// Where things stand in windows of every size, and that none of them covers another.
// site/layout.css lists the layouts.
import test_tabs { BoundingBox, BrowserTab, becomes_true, css, wait }
import ./helpers {
  bin_at_the_gate, let_go_of_a_lopsided_waddle, make_the_first_trip, open_for_a_long_trip,
  open_page, pick, pick_latest, scene_color, scroll_to_the_top, set_pull, shrink_for_speed, text_of,
  tow_to_the_end, verdict, wait_for_the_end,
}
import ./picture/camera { at }
import ./picture/pose { Pose }
import ./picture/scene { camera_on }
import ./picture/wheelie
import ./rules/bin { Bin }
import ./rules/load { Load, first_load }
import ./rules/pull { Pull }
import ./rules/tow { trip }

with test_tabs

const windows: List<(Int, Int)> = [
  // The smallest, upright and sideways.
  (320, 454), (568, 260),

  // Both sides of each width at which the layout changes: 568, 600, 900 and 1264.
  (567, 454), (567, 480), (568, 480),
  (600, 280), (601, 280), (600, 481), (601, 481),
  (900, 260), (901, 260), (901, 430), (901, 1100),
  (1263, 800), (1264, 1100),

  // Both sides of each height: 480 and 600.
  (900, 480), (900, 481), (901, 481), (1264, 480), (1264, 481),
  (320, 600), (320, 601), (480, 601),

  // Both sides of where the picture gets small, by its width and by its height.
  (536, 480), (537, 480), (601, 426), (601, 427),

  // Phones, upright and sideways, and then larger screens.
  (320, 480), (320, 568), (340, 700), (345, 454), (360, 640), (390, 800), (410, 454),
  (667, 331), (700, 430), (800, 280), (844, 390),
  (768, 1024), (920, 600), (1280, 800), (1920, 1080),
]

// All that may stand over the picture.
const overlays = ".verdict, .mark, .tally, .cutaway, .ahead, .invitation, .summary"

fn encloses(outer: BoundingBox, inner: BoundingBox) -> Bool {
  outer.x <= inner.x
    and inner.x + inner.width <= outer.x + outer.width
    and outer.y <= inner.y
    and inner.y + inner.height <= outer.y + outer.height
}

// Returns the screen's box.
fn show_the_top(tab: BrowserTab, width: Int, height: Int) -> BoundingBox {
  tab.resize(width, height)
  if tab.bounding_box(css("html")).y != 0.0 { scroll_to_the_top(tab) }
  BoundingBox { x: 0.0, y: 0.0, width: F64(width), height: F64(height) }
}

fn windows_that_fail(tab: BrowserTab, is_right: fn(BoundingBox) -> Bool) -> List<(Int, Int)> {
  windows.filter(((width, height)) => not is_right(show_the_top(tab, width, height)))
}

fn place_of_card(tab: BrowserTab, width: Int, height: Int) -> Str {
  tab.resize(width, height)
  (picture, card) = (tab.bounding_box(css("#scene")), tab.bounding_box(css(".summary")))
  if encloses(picture, card) { return "inside" }
  if card.x >= picture.x + picture.width { return "beside" }
  if card.y >= picture.y + picture.height { "under" } else { "across its edge" }
}

fn place_of_title(tab: BrowserTab, width: Int, height: Int) -> Str {
  tab.resize(width, height)
  (title, controls) = (tab.bounding_box(css("h1")), tab.bounding_box(css(".controls")))
  if title.y + title.height <= tab.bounding_box(css("#scene")).y { return "before the picture" }
  if title.y >= controls.y + controls.height { "after the controls" } else { "between" }
}

test "the card and the title change places just at the sizes that are given for them" {
  set_time_limit(120s)
  tab = make_the_first_trip()
  expect place_of_card(tab, 1264, 800) == "inside"
  expect place_of_card(tab, 1264, 481) == "inside"
  expect place_of_card(tab, 1263, 800) == "beside"
  expect place_of_card(tab, 1264, 480) == "beside"
  expect place_of_card(tab, 568, 800) == "beside"
  expect place_of_card(tab, 567, 800) == "under"

  expect place_of_title(tab, 600, 600) == "after the controls"
  expect place_of_title(tab, 900, 480) == "after the controls"
  expect place_of_title(tab, 600, 601) == "before the picture"
  expect place_of_title(tab, 601, 600) == "before the picture"
  expect place_of_title(tab, 900, 481) == "before the picture"
}

test "a laptop needs no scrolling, and a phone has the picture, Moment and Replay on one screen" {
  tab = open_page()
  laptop = show_the_top(tab, 1280, 800)
  expect tab.bounding_box(css("html")).height == 800.0
  panels = tab.bounding_boxes(css(".stage, .rewind, .chart-panel, .dares"))
  expect panels.size == 4 and panels.all(panel => encloses(laptop, panel))
  expect shows_stage_and_rewind(tab, show_the_top(tab, 390, 800))
}

fn shows_stage_and_rewind(tab: BrowserTab, screen: BoundingBox) -> Bool {
  [css(".stage"), css("#scene"), "Moment", "Replay"].all(
    it => encloses(screen, tab.bounding_box(it))
  )
}

fn has_readings_in_the_clear(tab: BrowserTab) -> Bool {
  (stage, boxes) = (tab.bounding_box(css(".stage")), tab.bounding_boxes(css(overlays)))
  for i, box in boxes {
    if not encloses(stage, box) or boxes[..i].any(other => other.overlaps(box)) { return false }
  }

  boxes.size >= 3
    and not tab.overflows_horizontally(css("html"))
    and (tab.count(css(".summary")) == 0 or not tab.overflows_horizontally(css(".summary")))
}

fn expect_readings_in_the_clear(tab: BrowserTab) {
  expect windows_that_fail(tab, _ => has_readings_in_the_clear(tab)) == []
  shrink_for_speed(tab)
}

// The first trip spills, and the second wakes ten houses and wins four dares.
test "in any window, from start to end, each reading is whole and none covers another" {
  set_time_limit(240s)
  tab = open_page()
  expect_readings_in_the_clear(tab)
  for (pace, handle, button) in [(80, 105, "Take the handle"), (90, 95, "Tow again")] {
    set_pull(tab, pace, handle)
    tab.click(button)
    expect becomes_true(4s, () => verdict(tab) == "Knocked")
    expect_readings_in_the_clear(tab)
    wait_for_the_end(tab)
    expect_readings_in_the_clear(tab)
  }

  expect text_of(tab, "#woken") == "10 of 10"
}

test "in any window, the two tilts of a growing waddle are whole and cover no other reading" {
  set_time_limit(120s)
  tab = open_for_a_long_trip()
  tab.click("Take the handle")
  wait(6s)
  expect_readings_in_the_clear(tab)
  expect verdict(tab) == "Growing"
}

test "in any window, the three tilts of an uneven rock are whole and cover no other reading" {
  set_time_limit(240s)
  tab = let_go_of_a_lopsided_waddle()
  expect becomes_true(3s, () => text_of(tab, "#clacks") == "13")
  expect_readings_in_the_clear(tab)
  expect text_of(tab, ".verdict > *") == "Uneven | 22.7°, 9.1°, then 9.4°"
}

test "in any window, the marks of a frozen practice trip and both tries cover no other reading" {
  set_time_limit(240s)
  tab = make_the_first_trip()
  pick(tab, 110)
  tow_to_the_end(tab)
  for step in [0, 100] {
    pick(tab, step)
    expect_readings_in_the_clear(tab)
  }

  pick_latest(tab)
  expect tab.count(css(".mark, .summary table")) == 3
  expect_readings_in_the_clear(tab)
}

// The box round the bin, with its wheels, lid and handle, in a picture that has this box.
fn box_round(towed: Bin, picture: BoundingBox) -> BoundingBox {
  posed = Pose.of(towed)
  lid = posed.hinged(at(0.03, 0.0, 0.98), towed.lid_opening())
  var corners = wheelie.outlines(posed).flat_map(ring => ring)
  for y in [-0.275, 0.275] { corners.push(lid.place(at(-0.55, y, 0.98))) }
  for y in [-0.245, 0.245] { corners.push(lid.place(at(-0.52, y, 1.04))) }
  for y in [-0.3, 0.3] {
    corners.extend([at(0.11, y, 1.06), at(0.12, y), at(-0.12, y)].map(part => posed.place(part)))
  }

  camera = camera_on(towed, picture.width, picture.height)
  spots = corners.map(corner => camera.project(corner))
  var (left, top) = spots[0], (right, bottom) = spots[0]
  for (x, y) in spots {
    (left, top, right, bottom) = (min(left, x), min(top, y), max(right, x), max(bottom, y))
  }

  BoundingBox { x: picture.x + left, y: picture.y + top, width: right - left, height: bottom - top }
}

test "however a trip ends, all of the bin is in the picture, whatever the picture's shape" {
  set_time_limit(120s)
  top_heavy = Load.from_the_bottom([:light, :light, :heavy, :heavy])
  packed = each(Load.from_the_bottom([]), first_load, top_heavy)
  for pace in 60..=120 by 15 {
    for handle in 60..=105 by 15 {
      towed = trip(packed, Pull { pace, handle }).bin
      for (width, height) in [(296.0, 192.0), (366.0, 310.0), (280.0, 700.0), (1388.0, 410.0)] {
        picture = BoundingBox { x: 0.0, y: 0.0, width, height }
        expect encloses(picture, box_round(towed, picture))
      }
    }
  }
}

fn is_in_view(tab: BrowserTab, towed: Bin, screen: BoundingBox) -> Bool {
  picture = tab.bounding_box(css("#scene"))
  box = box_round(towed, picture)
  encloses(screen, box)
    and encloses(picture, box)
    and not tab.bounding_boxes(css(overlays)).any(cover => cover.overlaps(box))
}

fn shows_how_to_begin(tab: BrowserTab, screen: BoundingBox) -> Bool {
  words = tab.bounding_box(css(".invitation"))
  encloses(screen, words)
    and encloses(tab.bounding_box(css("#scene")), words)
    and not tab.overflows_horizontally(css(".invitation"))
    and tab.bounding_boxes(css(overlays)).count(cover => cover.overlaps(words)) == 1
    and is_in_view(tab, bin_at_the_gate(1.05), screen)
}

test "a small phone opens on the bin and the words on how to begin, before a tap and after it" {
  (width, height) = each((915, 356), (844, 340), (667, 331), (568, 260), (320, 454))
  tab = open_page(has_touch_screen: true)
  screen = show_the_top(tab, width, height)
  expect text_of(tab, ".invitation") == "Tap to begin" and shows_how_to_begin(tab, screen)
  tab.tap(css("#scene"))
  expect tab.is_visible("Press and hold the picture to tow") and shows_how_to_begin(tab, screen)
  expect tab.is_visible("Dragging the Bins Out")
    and text_of(tab, "header p").starts_with("A knock lifts one wheel.")
}

test "every window opens on the whole bin, and all of the words on how to begin" {
  set_time_limit(240s)
  tab = open_page(has_touch_screen: true)
  if each(false, true) { tab.tap(css("#scene")) }
  expect windows_that_fail(tab, screen => shows_how_to_begin(tab, screen)) == []
}

// A table's cells have padding to part them, and the other pieces need a gap.
fn has_its_words_apart(tab: BrowserTab) -> Bool {
  card = tab.bounding_box(css(".summary"))
  pieces = tab.bounding_boxes(css(".summary :is(h2, dt, dd, table, p)"))
  for i, piece in pieces {
    widened = BoundingBox { ..piece, x: piece.x - 8.0, width: piece.width + 16.0 }
    if pieces[..i].any(other => other.overlaps(widened)) { return false }
  }

  tab.bounding_boxes(css(".summary *")).all(box => encloses(card, box))
    and encloses(tab.bounding_box(css(".stage")), card)
    and not tab.overflows_horizontally(css(".summary"))
}

fn shows_bin_and_card(tab: BrowserTab, towed: Bin, screen: BoundingBox) -> Bool {
  is_in_view(tab, towed, screen)
    and encloses(screen, tab.bounding_box(css(".summary h2")))
    and has_its_words_apart(tab)
}

fn expect_bin_and_card_in_six_windows(tab: BrowserTab, pull: Pull) {
  towed = trip(first_load, pull).bin
  for (width, height) in [(320, 454), (320, 480), (390, 800), (667, 331), (844, 390), (920, 600)] {
    expect shows_bin_and_card(tab, towed, show_the_top(tab, width, height))
  }

  tab.resize(1280, 800)
  expect tab.bounding_box(css("html")).height == 800.0
  shrink_for_speed(tab)
}

test "the card leaves the bin in view after a spill, a second spill and then an arrival" {
  set_time_limit(240s)
  tab = make_the_first_trip()
  expect text_of(tab, ".summary :is(h2, dt, dd)")
    == "Spilled at 22 m | Steepest rock | 20.8° | Longest waddle | 18 rocks"
  expect_bin_and_card_in_six_windows(tab, Pull { pace: 65, handle: 105 })

  tow_to_the_end(tab, button: "Tow again")
  expect tab.count(css(".now, .before")) == 12
  expect_bin_and_card_in_six_windows(tab, Pull { pace: 65, handle: 105 })

  tab.click("Start over")
  set_pull(tab, 90, 95)
  tow_to_the_end(tab)
  expect text_of(tab, "#clacks, .summary .won")
    == "56 | Won: Bins out, Long dance, On the brink, Dawn chorus"
  expect_bin_and_card_in_six_windows(tab, Pull { pace: 90, handle: 95 })
}

// The bin spills to one side, spills to the other, or arrives with its handle high or low. The
// second try is practice and frozen, so it has the most marks.
test "in every window, the whole bin is seen with either card, however the trip ended" {
  set_time_limit(240s)
  (pace, handle) = each((65, 105), (80, 105), (90, 95), (120, 60))
  towed = trip(first_load, Pull { pace, handle }).bin
  tab = open_for_a_long_trip()
  set_pull(tab, pace, handle)
  tow_to_the_end(tab)
  if each(false, true) {
    pick(tab, 50)
    tow_to_the_end(tab)
    pick(tab, 50)
    pick_latest(tab)
    expect tab.count(css(".mark, .summary table")) == 3
  }

  expect windows_that_fail(tab, screen => shows_bin_and_card(tab, towed, screen)) == []
}

// The bin spills to one side, spills to the other, or arrives.
test "on an upright phone, both tries leave the bin painted, and Moment and Replay on the screen" {
  set_time_limit(240s)
  (pace, handle) = each((65, 105), (80, 105), (120, 60))
  tab = make_the_first_trip()
  set_pull(tab, pace, handle)
  tow_to_the_end(tab, button: "Tow again")
  screen = show_the_top(tab, 390, 800)
  wait(200ms)

  towed = trip(first_load, Pull { pace, handle }).bin
  expect tab.count(css(".now, .before")) == 12
  expect shows_bin_and_card(tab, towed, screen) and shows_stage_and_rewind(tab, screen)
  body = scene_color(tab, towed.along, Pose.of(towed).place(at(-0.2, 0.0, 0.25)))
  expect body.g > 2 * body.r and body.g > body.b
}
