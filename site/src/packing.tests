import test_tabs { BrowserTab, TestColor, becomes_true, css, wait }
import ./helpers {
  count_lifted_bags, first_trip, lift_by_keys, move_up, open_for_a_long_trip, open_page,
  park_at_10_meters, park_at_16_meters, pick, pick_latest, set_handle, set_pull, shrink_for_speed,
  take_out_top_bag, tally, text_of, tow_and_let_go, tow_and_park, tow_to_the_end, wait_for_the_end,
}
import ./rules/load
import ./sound { Silence, Speaker }

with test_tabs, Speaker = Silence {}

test "a full bin takes no more, and a bag that's added goes on top" {
  tab = open_page()
  expect text_of(tab, ".bag span") == "Light bag | Heavy bag | Light bag | Heavy bag"
  expect tab.is_disabled("Add heavy") and tab.is_disabled("Add light")

  // (12 × 42 + 8 × 14 + 36 + 8 × 58 + 80) / 30 is 39.9.
  expect text_of(tab, "#weight") == "30 kg with the bin, centered 40 cm up."

  take_out_top_bag(tab)
  tab.click("Add heavy")
  expect text_of(tab, ".bag span") == "Heavy bag | Heavy bag | Light bag | Heavy bag"
  expect text_of(tab, "#weight") == "37 kg with the bin, centered 47 cm up."
}

test "moving a heavy bag to the top raises the weight" {
  tab = open_page()
  tab.drag(css(".bin li:nth-child(2)"), css(".bin li:first-child"))
  wait(1s)
  expect text_of(tab, ".bag span") == "Heavy bag | Light bag | Light bag | Heavy bag"

  // (12 × 42 + 8 × 14 + 36 + 58 + 8 × 80) / 30 is 45.
  expect text_of(tab, "#weight") == "30 kg with the bin, centered 45 cm up."
}

test "an empty bin can be towed" {
  tab = open_page()
  for _ in 0..4 { take_out_top_bag(tab) }
  expect tab.is_visible("It's empty. Add a bag, or tow it as it is.")
  expect text_of(tab, "#weight") == "12 kg with the bin, centered 42 cm up."
  tab.click("Take the handle")
  wait(4s)
  expect text_of(tab, "#clacks") != "0"
}

// The list, from the top down, as in "light heavy".
fn listed(tab: BrowserTab) -> Text {
  tab.texts(css(".bag span")).join(" ").replace(" bag", "").lower_ascii()
}

fn is_locked(tab: BrowserTab) -> Bool {
  is_inert = tab.count(css(".bin[inert]")) == 1
  expect is_inert == (text_of(tab, "#packing-hint") == "Park the bin to repack.")
  if is_inert {
    expect tab.is_disabled("Add heavy") and tab.is_disabled("Add light")
  }

  is_inert
}

// What the cutaway of an upright bin has at each level, from the top down, this far to the left of
// the middle. A dash is the bare wall.
fn seen_inside(tab: BrowserTab, across: F64) -> Text {
  (box, levels) = (tab.bounding_box(css(".cutaway canvas")), [3, 2, 1, 0])
  scale = box.height / 1.4
  levels
    .map(level => {
      x = box.width / 2.0 + across * scale
      y = 0.95 * box.height - (0.12 + load.height_of_level(level)) * scale
      match tab.color_at(css(".cutaway canvas"), x, y) {
        TestColor { r: 35, g: 32, b: 51, .. } => Text("heavy")
        TestColor { r: 239, g: 233, b: 245, .. } => "light"
        TestColor { r: 60, g: 154, b: 112, .. } => "-"
        else => "?"
      }
    })
    .join(" ")
}

// A bag that has slid leaves the wall bare on one side, so both sides agree only if none has.
fn cutaway(tab: BrowserTab) -> Text {
  tab.resize(1000, 640)
  wait(100ms)
  (left, right) = (seen_inside(tab, 0.1), seen_inside(tab, -0.1))
  shrink_for_speed(tab)
  if left == right { left } else { "{left} / {right}" }
}

test "packing is locked until the bin is let go and stands still, and Start over keeps the bags" {
  tab = open_page()
  take_out_top_bag(tab)
  tab.click("Take the handle")
  expect is_locked(tab)
  wait(1s)
  tab.click("Let go")
  wait(200ms)
  expect is_locked(tab)
  wait(2s)
  expect not is_locked(tab) and text_of(tab, ".ahead, .invitation") == "Curb in 3 m"
  tab.click("Add heavy")

  // It's held, though it hasn't moved off yet.
  tab.click("Take the handle")
  expect is_locked(tab)
  tab.click("Let go")
  take_out_top_bag(tab)
  take_out_top_bag(tab)
  tab.click("Start over")
  expect tab.is_enabled("Add light") and listed(tab) == "light heavy"
  expect tally(tab) == "0 | 0 of 10 | 0.0 s" and cutaway(tab) == "- - light heavy"
}

test "a parked bin that's packed low goes on with the same trip, and wins its dare" {
  set_time_limit(240s)
  tab = open_for_a_long_trip()
  tow_and_let_go(tab, 6s)
  wait(1s)
  expect text_of(tab, "#time") == "7.0 s" and is_locked(tab)
  expect becomes_true(3s, () => not is_locked(tab))
  expect tally(tab) == "21 | 1 of 10 | 8.7 s"

  heard = Speaker.play.calls.size
  move_up(tab, 3)
  wait(1s)
  expect listed(tab) == "light light heavy heavy" and cutaway(tab) == listed(tab)
  expect text_of(tab, "#weight") == "30 kg with the bin, centered 35 cm up."
  expect tally(tab) == "21 | 1 of 10 | 8.7 s" and text_of(tab, "#moment") == "8.7 s"
  expect Speaker.play.calls.size == heard

  set_handle(tab, 90)
  tow_to_the_end(tab)
  expect tally(tab) == "120 | 1 of 10 | 36.6 s" and text_of(tab, ".dares .won b") == "Bins out"
  expect text_of(tab, ".summary .won") == "Won: Bins out"
  expect tab.count(css(".summary table, .practice")) == 0
}

test "a parked bin that's packed high spills, and is towed again with those bags" {
  set_time_limit(240s)
  tab = park_at_10_meters()
  for row in [2, 4, 3] { move_up(tab, row) }
  expect listed(tab) == "heavy heavy light light"
  expect text_of(tab, "#weight") == "30 kg with the bin, centered 55 cm up."
  set_handle(tab, 90)
  tow_to_the_end(tab)
  expect text_of(tab, ".tally dd, .summary h2") == "46 | 3 of 10 | 20.7 s | Spilled at 32 m"
  tab.click("Tow again")
  expect listed(tab) == "heavy heavy light light" and cutaway(tab) == listed(tab)
  expect text_of(tab, ".ahead") == "Curb in 4 m"
}

test "a parked bin that's emptied dances to the end, where repacking starts over" {
  set_time_limit(240s)
  tab = park_at_10_meters()
  for _ in 0..4 { take_out_top_bag(tab) }
  expect text_of(tab, "#weight") == "12 kg with the bin, centered 42 cm up."
  expect cutaway(tab) == "- - - -"
  set_handle(tab, 90)
  tow_to_the_end(tab)
  expect tally(tab) == "131 | 1 of 10 | 36.6 s"
  expect text_of(tab, ".summary dl > :last-child dd, .summary .won")
    == "51 rocks | Won: Bins out, Long dance"
  tab.click("Add light")
  expect tally(tab) == "0 | 0 of 10 | 0.0 s" and listed(tab) == "light"
  expect tab.is_disabled("Moment")
}

test "a change sets the bags that had slid back in the middle" {
  set_time_limit(240s)
  tab = park_at_16_meters()
  expect text_of(tab, "#clacks") == "22"
  expect cutaway(tab) == "light - light - / light heavy light heavy"
  take_out_top_bag(tab)
  expect cutaway(tab) == "- heavy light heavy"
  tab.click("Add light")
  set_handle(tab, 60)
  tow_to_the_end(tab)
  expect tally(tab) == "80 | 3 of 10 | 33.1 s"
}

test "a bag that's dropped where it was lifted is no change" {
  set_time_limit(240s)
  tab = park_at_16_meters()
  slid = cutaway(tab)
  lift_by_keys(tab, 2)
  for key in ["down", "up", "space"] { tab.press(key) }
  tab.point_at(css(".bin li:nth-child(3)"), 80.0, 18.0)
  tab.pointer_down()
  tab.point_at(css(".bin li:nth-child(3)"), 120.0, 18.0)
  expect count_lifted_bags(tab) == 1
  if each(true, false) { tab.press("space") }
  tab.pointer_up()
  expect cutaway(tab) == slid
  set_handle(tab, 60)
  tow_to_the_end(tab)
  expect tally(tab) == "84 | 3 of 10 | 33.1 s"
}

test "a bin can be filled at one stop and emptied at the next" {
  set_time_limit(240s)
  tab = open_for_a_long_trip()
  for _ in 0..4 { take_out_top_bag(tab) }
  set_pull(tab, 65, 60)
  tow_and_park(tab, 1s)
  expect text_of(tab, "#time") == "1.5 s"
  for _ in 0..4 { tab.click("Add heavy") }
  expect text_of(tab, "#weight").starts_with("44 kg")
  expect tab.is_disabled("Add heavy") and tab.is_disabled("Add light")

  tow_and_park(tab, 10s)
  expect tally(tab) == "17 | 0 of 10 | 12.0 s"
  for _ in 0..4 { take_out_top_bag(tab) }
  set_handle(tab, 60)
  tow_to_the_end(tab)
  expect tally(tab) == "75 | 2 of 10 | 35.1 s"
  expect text_of(tab, ".summary dl > :first-child dd") == "7.9°"
}

// Until a bag is dropped, the rows only slide about.
fn has_moved_a_row_down(tab: BrowserTab) -> Bool {
  wait(500ms)
  rows = tab.bounding_boxes(css(".bag"))
  rows[0].y > rows[1].y
}

test "a bag that's still lifted when the handle is taken goes back" {
  set_time_limit(240s)
  tab = park_at_10_meters()
  take_out_top_bag(tab)
  if each(true, false) {
    lift_by_keys(tab, 1)
    tab.press("down")
    expect has_moved_a_row_down(tab)
    tab.click("Take the handle")
  } else {
    tab.resize(1000, 640)
    tab.point_at(css(".bin li:first-child"), 80.0, 18.0)
    tab.pointer_down()
    tab.point_at(css(".bin li:nth-child(2)"), 80.0, 30.0)
    expect has_moved_a_row_down(tab)
    tab.tap("Take the handle")
    tab.pointer_up()
  }

  expect tab.is_visible("Let go") and listed(tab) == "heavy light heavy"
  expect cutaway(tab) == "- heavy light heavy" and not has_moved_a_row_down(tab)
  tab.click("Let go")
  wait(2s)
  expect not is_locked(tab) and listed(tab) == "heavy light heavy"
}

const first_bags = "light heavy light heavy"

test "going back shows the bags of that moment, and a repack waits at the latest" {
  set_time_limit(240s)
  tab = park_at_10_meters()
  take_out_top_bag(tab)
  pick(tab, 80)
  expect is_locked(tab) and listed(tab) == first_bags
  expect text_of(tab, "#weight") == "30 kg with the bin, centered 40 cm up."
  if each(true, false) {
    pick_latest(tab)
  } else {
    tab.click("Replay")
    wait(600ms)
    expect is_locked(tab) and listed(tab) == first_bags
    wait(1s)
  }

  expect not is_locked(tab) and listed(tab) == "heavy light heavy"
  tab.click("Add light")
  move_up(tab, 3)
  expect text_of(tab, ".mark b") == "Frozen at 8.7 s" and cutaway(tab) == "light light heavy heavy"
  set_handle(tab, 90)
  tow_to_the_end(tab)
  expect text_of(tab, ".tally dd, .summary .won") == "120 | 1 of 10 | 36.6 s | Won: Bins out"
}

fn spill_with_heavy_bags_on_top() -> BrowserTab {
  tab = park_at_10_meters()
  for row in [2, 4, 3] { move_up(tab, row) }
  set_handle(tab, 90)
  tow_to_the_end(tab)
  tab
}

test "a replay repacks where the trip did, and ends in the same spill" {
  set_time_limit(240s)
  tab = spill_with_heavy_bags_on_top()
  pick(tab, 80)
  tab.click("Replay")
  expect listed(tab) == first_bags
  wait(1s)
  expect listed(tab) == "heavy heavy light light" and is_locked(tab)
  expect text_of(tab, "#weight") == "30 kg with the bin, centered 55 cm up."
  wait_for_the_end(tab)
  expect text_of(tab, ".tally dd, .summary h2") == "46 | 3 of 10 | 20.7 s | Spilled at 32 m"
}

test "towing on or starting over from before a repack has the bags that the list shows" {
  set_time_limit(240s)
  tab = spill_with_heavy_bags_on_top()
  (step, button) = each((60, "Take the handle"), (0, "Take the handle"), (60, "Start over"))
  pick(tab, step)
  tab.click(button)
  if button == "Start over" { tab.click("Take the handle") }
  wait_for_the_end(tab)
  expect listed(tab) == first_bags
  expect text_of(tab, ".now") == first_trip
  expect text_of(tab, ".before").starts_with("Spilled at 32 m | 20.7 s | 46 | 3")
}

// From 5 km/h the bin takes 96 ticks to stop, so it parks just at one of Moment's steps.
test "a repack at an earlier stop discards nothing, until the handle is taken" {
  tab = open_page()
  set_pull(tab, 50, 105)
  tow_and_park(tab, 1s)
  tow_and_park(tab, 1s)
  pick(tab, 14)
  take_out_top_bag(tab)
  expect listed(tab) == "heavy light heavy" and cutaway(tab) == "- heavy light heavy"
  expect text_of(tab, ".mark b") == "Frozen at 1.4 s" and tab.attribute("Moment", "max") == "28"
  pick_latest(tab)
  expect listed(tab) == first_bags

  // The repack at the latest moment is discarded with it.
  for _ in 0..3 { take_out_top_bag(tab) }
  pick(tab, 14)
  expect listed(tab) == first_bags
  is_repacked = each(true, false)
  if is_repacked { take_out_top_bag(tab) }
  tow_and_park(tab, 1s)
  expect cutaway(tab) == (if is_repacked { "- heavy light heavy" } else { first_bags })
  expect text_of(tab, ".mark b") == "Practice"
}
