import test_tabs { BrowserTab, becomes_true, css, wait }
import ./helpers {
  Onlooker, SeenRock, let_go_of_a_lopsided_waddle, open_page, set_handle, set_pull, tally, text_of,
  tow_and_let_go, verdict,
}
import ./rules/pull { Pull }

with test_tabs

// The two tilts that are shown under the verdict.
fn tilts(tab: BrowserTab) -> (F64, F64) {
  (earlier, later) = text_of(tab, ".verdict span").replace("°", "").cut_text(", then ")
  (earlier.to_float() else panic("no first tilt"), later?.to_float() else panic("no second tilt"))
}

test "the bin moves only while the handle is held, at the pace that's shown" {
  tab = open_page()
  set_pull(tab, 36, 80)
  wait(1s)
  expect text_of(tab, "#pace, #height") == "3.6 km/h | 80 cm"
  expect tally(tab) == "0 | 0 of 10 | 0.0 s" and verdict(tab) == "No waddle"

  // That's a meter a second, so the bin stops a little short of 3 meters.
  tow_and_let_go(tab, 3s)
  wait(1s)
  stopped_at = text_of(tab, "#time")
  wait(2s)
  expect text_of(tab, ".ahead") == "Curb in 2 m" and text_of(tab, "#time") == stopped_at
}

test "the first pull grows a waddle, and lowering the handle fades it, as the header says" {
  tab = open_page()
  tab.click("Take the handle")
  expect becomes_true(4s, () => verdict(tab) == "Knocked")
  wait(3s)
  expect verdict(tab) == "Growing" and tilts(tab).0 < tilts(tab).1

  set_handle(tab, 60)
  wait(1500ms)
  expect verdict(tab) == "Fading" and tilts(tab).0 > tilts(tab).1
  expect becomes_true(3s, () => verdict(tab) == "No waddle")
}

test "slowing down fades it too" {
  tab = open_page()
  tab.click("Take the handle")
  wait(5s)
  expect verdict(tab) == "Growing"
  tab.type("Pace", "30")
  wait(1500ms)
  expect verdict(tab) == "Fading"
}

test "a lopsided waddle that's dying away is called uneven, and not growing" {
  set_time_limit(120s)
  tab = let_go_of_a_lopsided_waddle()
  var said = List<Text>()
  for clacks in 10..=21 {
    expect becomes_true(2s, () => text_of(tab, "#clacks") == "{clacks}")
    said.push(text_of(tab, ".verdict > *"))
  }

  expect said == [
    "Growing | 20.5°, then 21.2°",
    "Growing | 21.2°, then 22.7°",
    "Fading | 22.7°, then 9.1°",
    "Uneven | 22.7°, 9.1°, then 9.4°",
    "Fading | 9.4°, then 5.1°",
    "Uneven | 9.4°, 5.1°, then 5.3°",
    "Fading | 5.3°, then 2.9°",
    "Uneven | 5.3°, 2.9°, then 3.1°",
    "Fading | 3.1°, then 1.7°",
    "Fading | 1.7°, then 1.6°",
    "Fading | 1.6°, then 0.9°",
    "Steady | 0.9°, then 0.9°",
  ]

  wait(2s)
  expect text_of(tab, ".verdict strong, #clacks") == "No waddle | 22"
}

fn degrees(rock: SeenRock) -> Text { "{(F64(rock.tenths) / 10.0).to_fixed(1)}°" }

// The verdict's word, the line under it, and the class that colors it.
fn expected_verdict(seen: Onlooker) -> (Text, Text, Text?) {
  if seen.towed.is_falling() { return ("Over it goes", "It leaned too far", "growing") }
  if seen.in_waddle == 0 and seen.towed.tilt == 0.0 {
    return ("No waddle", "Both wheels are down", none)
  }

  if seen.in_waddle < 2 { return ("Knocked", "Measuring two rocks…", none) }
  [.., before, last] = seen.rocks else panic("a waddle of two has two rocks")
  figures = "{degrees(before)}, then {degrees(last)}"
  match last.trend() {
    "uneven" => ("Uneven", "{degrees(seen.rocks[seen.rocks.size - 3])}, {figures}", "uneven")
    "growing" => ("Growing", figures, "growing")
    "fading" => ("Fading", figures, "fading")
    else => ("Steady", figures, "steady")
  }
}

test "at every frame of a trip that has each verdict, the page says what an onlooker would" {
  set_time_limit(120s)
  tab = open_page()
  set_pull(tab, 90, 90)
  tab.click("Take the handle")
  var seen = Onlooker(Pull { pace: 90, handle: 90 }), said = Set<Text>()
  while not seen.towed.is_flat() {
    wait(100ms)
    for _ in 0..24 { seen.watch_tick() }
    (word, line, color) = expected_verdict(seen)
    expect text_of(tab, ".verdict > *, #clacks") == "{word} | {line} | {seen.rocks.size}"
    expect tab.attribute(css(".verdict strong"), "class") == color
    _ = said.add(word)
  }

  expect said.size == 7
}

test "slow motion runs at a quarter of the speed" {
  tab = open_page()
  tab.click("Slow motion")
  tab.click("Take the handle")
  wait(4100ms)
  expect text_of(tab, "#time") == "1.0 s"
}

test "starting over in the middle of a waddle clears everything but the pull" {
  tab = open_page()
  set_pull(tab, 80, 100)
  tab.click("Take the handle")
  wait(4s)
  expect text_of(tab, "#clacks") != "0"
  tab.click("Start over")
  wait(1s)
  expect tally(tab) == "0 | 0 of 10 | 0.0 s" and verdict(tab) == "No waddle"
  expect text_of(tab, "#pace, #height") == "8.0 km/h | 100 cm" and tab.is_visible("Take the handle")
}

test "the sound can be turned off and on while the bin clacks" {
  tab = open_page()
  tab.click("Take the handle")
  wait(4s)
  tab.click("Sound")
  wait(1s)
  expect tab.attribute("Sound", "aria-pressed") == "false"
  tab.click("Sound")
  wait(1s)
  expect tab.attribute("Sound", "aria-pressed") == "true" and verdict(tab) == "Growing"
}

test "random clicks and keys don't break the page" {
  set_time_limit(120s)
  open_page().run_random_steps(60)
}
