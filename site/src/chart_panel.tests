// These read the canvases' pixels, and compare them with a bin that's watched from outside.
import test_tabs { BrowserTab, TestColor, becomes_true, css, wait }
import ./helpers {
  Onlooker, SeenRock, bin_at_the_gate, make_the_first_trip, open_page, park_at_16_meters, pick,
  set_pull, shrink_for_speed, take_out_top_bag, text_of, tow_to_the_end,
}
import ./picture/camera { Camera, at }
import ./rules/bin { Bin }
import ./rules/lane { Side }
import ./rules/load { Load, first_load }
import ./rules/pull { Pull }
import ./rules/tow { Tow, trip }
import ./rules/waddle { Lean }
import ./words

with test_tabs

// The bin at the top of each rock that it comes back from, on a trip that ends with a fall. Then
// the bin as it lies.
fn watch_trip() -> (List<Bin>, Bin) {
  var towed = bin_at_the_gate(1.05)
  var peaks = List<Bin>(), peak = copy towed
  while not towed.is_flat() {
    towed.advance(Pull { pace: 70, handle: 105 })
    if towed.tilt.abs() > peak.tilt.abs() { peak = copy towed }
    if towed.tilt == 0.0 and peak.tilt != 0.0 { peaks.push(replace(edit peak, copy towed)) }
  }

  (peaks, towed)
}

// The same trip on the page, once its echoes have faded.
fn show_watched_trip() -> BrowserTab {
  tab = open_page()
  set_pull(tab, 70, 105)
  tow_to_the_end(tab, within: 20s)
  wait(2s)
  tab
}

fn is_ink(color: TestColor, side: Side) -> Bool {
  if side == :left { color.b > 180 and color.g > 180 } else { color.r > 220 and color.g > 170 }
}

fn is_down(peak: Bin, side: Side) -> Bool { (peak.tilt > 0.0) == (side == :right) }

test "the chart has a gap and a bar for each rock, and the tally a clack" {
  tab = show_watched_trip()
  (peaks, _) = watch_trip()
  expect peaks.size > 5 and text_of(tab, "#clacks") == "{peaks.size}"

  scale = tab.bounding_box(css("#chart")).width / 66.0
  for i, peak in peaks {
    x = (peak.along + 1.0) * scale
    for side in Side.all {
      y = 52.0 - 28.0 * peak.wheel_place(side).1
      expect is_ink(tab.color_at(css("#chart"), x, y), side) == is_down(peak, side)
    }

    // The bar is on the lifted wheel's side, and is as long as the tilt.
    tip = 17.0 + 0.7 * peak.tilt.abs().to_degrees()
    inside = tab.color_at(css("#chart"), x, 52.0 - peak.tilt.sign() * (tip - 2.0))
    outside = tab.color_at(css("#chart"), x, 52.0 - peak.tilt.sign() * (tip + 2.0))
    expect inside.a == 255 and outside.a == 0
    is_growing = i > 0 and peaks[max(i - 2, 0)..i].all(it => peak.tilt.abs() > it.tilt.abs())
    expect (inside == TestColor { r: 255, g: 143, b: 125, a: 255 }) == is_growing
  }
}

test "in the scene, only the wheel that was down has left a track" {
  tab = show_watched_trip()
  (peaks, fallen) = watch_trip()
  box = tab.bounding_box(css("#scene"))
  camera = Camera.following(fallen.along, box.width, box.height)

  // Nearer than this the fallen bin is in the way, and further off a track is a pixel wide.
  in_view = peaks.filter(peak => 2.5 < fallen.along - peak.along < 6.0)
  expect in_view.size >= 3
  for peak in in_view {
    for side in Side.all {
      (along, across) = peak.wheel_place(side)
      (x, y) = camera.project(at(along, across))
      expect is_ink(tab.color_at(css("#scene"), x, y), side) == is_down(peak, side)
    }
  }
}

test "the houses that are woken are those where a rock reached seven degrees" {
  tab = show_watched_trip()
  loud = watch_trip().0.filter(peak => peak.tilt.abs().to_degrees() >= 6.95)
  houses = Set.of(loud.map(peak => (peak.along / 6.0).to_int_clamped()))
  expect houses.size > 0 and text_of(tab, "#woken") == "{houses.size} of 10"
}

test "with the handle low, the curb's first bar is plain and the next is marked as fading" {
  tab = open_page()
  set_pull(tab, 100, 60)
  tab.click("Take the handle")
  wait(4s)
  scale = tab.bounding_box(css("#chart")).width / 66.0
  rocks = trip(first_load, Pull { pace: 100, handle: 60 }).gauge.rocks
  places = rocks.map(rock => (F64(rock.peak.along) / 1000.0 + 1.0) * scale)
  expect tab.color_at(css("#chart"), places[0], 34.0)
    == TestColor { r: 195, g: 187, b: 220, a: 255 }
  expect tab.color_at(css("#chart"), places[1], 70.0)
    == TestColor { r: 143, g: 232, b: 180, a: 255 }
}

test "the bar of a very steep rock ends inside the chart" {
  set_time_limit(120s)
  tab = open_page()
  for _ in 0..3 { take_out_top_bag(tab) }
  set_pull(tab, 95, 100)
  tab.click("Take the handle")
  wait(10s)

  rocks = trip(Load.from_the_bottom([:heavy]), Pull { pace: 95, handle: 100 }).gauge.rocks
  peak = rocks.max_by(rock => rock.peak.tilt)?.peak else panic("the curb rocks it")
  x = (F64(peak.along) / 1000.0 + 1.0) * tab.bounding_box(css("#chart")).width / 66.0
  expect peak.tilt > 420
  expect tab.color_at(css("#chart"), x, 52.0 - peak.side.sign * 45.0) == bar_ink("growing")
  expect tab.color_at(css("#chart"), x, 52.0 - peak.side.sign * 51.5).a == 0
}

table bar_ink(trend: Str) -> TestColor {
  "growing" => TestColor { r: 255, g: 143, b: 125, a: 255 }
  "fading"  => TestColor { r: 143, g: 232, b: 180, a: 255 }
  else      => TestColor { r: 195, g: 187, b: 220, a: 255 }
}

// On a phone the chart has two rows, each 160 pixels high with 33 meters of the lane. `down` is in
// pixels from the middle of the lane.
fn phone_chart_color(tab: BrowserTab, width: F64, along: F64, down: F64) -> TestColor {
  row = ((along + 1.0) / 33.0).floor()
  tab.color_at(css("#chart"), ((along + 1.0) / 33.0 - row) * width, 160.0 * row + 52.0 + down)
}

test "on a phone the chart's two rows have the whole trip, with a gap and a bar for each rock" {
  set_time_limit(120s)
  tab = open_page()
  tab.resize(340, 400)
  set_pull(tab, 120, 80)
  tow_to_the_end(tab, within: 30s)

  // A dense screen is slow to paint, but gives the shortest gaps whole pixels of their own.
  tab.resize(390, 700, pixel_ratio: 2.0)
  wait(200ms)

  // The bin stops at 61.6 m and rocks on the spot, where the tracks end and the bars pile up.
  // `level` has it between waddles, every two meters and clear of the blurred end of any gap.
  var seen = Onlooker(Pull { pace: 120, handle: 80 }), level = List<Bin>(), next = 0.5
  while seen.towed.along < 61.5 {
    seen.watch_tick()
    along = copy seen.towed.along
    if seen.towed.tilt != 0.0 or not lane.bumps_between(along, along + 0.2).is_empty() {
      next = along + 0.2
    } else if along > next {
      level.push(seen.towed)
      next = along + 2.0
    }
  }

  width = tab.bounding_box(css("#chart")).width
  for towed in seen.rocks.map(rock => copy rock.peak) + level {
    for side in Side.all {
      (along, across) = towed.wheel_place(side)
      color = phone_chart_color(tab, width, along, -28.0 * across)
      expect is_ink(color, side) == (towed.tilt == 0.0 or is_down(towed, side))
    }
  }

  for rock in seen.rocks {
    foot = -16.5 * rock.peak.tilt.sign()
    expect phone_chart_color(tab, width, rock.peak.along, foot) == bar_ink(rock.trend())
  }

  in_second_row = seen.rocks.filter(rock => rock.peak.along > 32.0)
  expect Set.of(in_second_row.map(rock => Text(rock.trend()))).size == 5
  expect level.any(towed => towed.along > 32.0)

  // A white dot marks where the bin is.
  expect phone_chart_color(tab, width, 61.6, 0.0) == TestColor { r: 255, g: 255, b: 255, a: 255 }
}

test "in the scene, the tracks carry on over the second stretch of paving" {
  set_time_limit(120s)
  tab = open_page()
  set_pull(tab, 120, 80)
  var seen = Onlooker(Pull { pace: 120, handle: 80 }), tenths = 0
  while seen.towed.along < 43.0 {
    for _ in 0..24 { seen.watch_tick() }
    tenths += 1
  }

  tab.click("Take the handle")
  expect becomes_true(20s, () => text_of(tab, "#time") == "{words.tenths(tenths)} s")
  box = tab.bounding_box(css("#scene"))
  camera = Camera.following(seen.towed.along, box.width, box.height)
  in_view = seen.rocks.map(rock => copy rock.peak).filter(peak => 37.5 < peak.along < 40.5)
  expect in_view.size >= 2
  for peak in in_view {
    for side in Side.all {
      (along, across) = peak.wheel_place(side)
      (x, y) = camera.project(at(along, across, lane.curb_height))
      expect is_ink(tab.color_at(css("#scene"), x, y), side) == is_down(peak, side)
    }
  }
}

fn click_chart(tab: BrowserTab, x: F64, y: F64) {
  tab.point_at(css("#chart"), x, y)
  tab.pointer_down()
  tab.pointer_up()
}

test "a click on the chart picks the first step at which the bin had got that far, or the latest" {
  set_time_limit(120s)
  tab = make_the_first_trip()
  tab.resize(1280, 800)
  scale = tab.bounding_box(css("#chart")).width / 66.0
  click_chart(tab, 16.0 * scale, 52.0)
  expect text_of(tab, ".mark b, #time") == "Frozen at 8.8 s | 8.8 s"
  click_chart(tab, 51.0 * scale, 20.0)
  expect text_of(tab, ".summary h2") == "Spilled at 22 m"
  click_chart(tab, 0.5 * scale, 52.0)
  expect text_of(tab, ".mark b") == "Frozen at 0.0 s"

  // On a phone, 48 m is right under 15 m.
  tab.resize(390, 1400)
  box = tab.bounding_box(css("#chart"))
  click_chart(tab, box.width * 16.0 / 33.0, box.height / 2.0 + 3.0)
  expect text_of(tab, ".summary h2") == "Spilled at 22 m"
  click_chart(tab, box.width * 16.0 / 33.0, box.height / 2.0 - 3.0)
  expect text_of(tab, ".mark b") == "Frozen at 8.8 s"
}

test "a click on the chart does nothing until the bin has moved" {
  tab = open_page()
  tab.click(css("#chart"))
  expect tab.count(css(".mark")) == 0
}

// The rocks of the first trip, as an onlooker sees them.
fn first_rocks() -> List<SeenRock> {
  var seen = Onlooker(Pull { pace: 65, handle: 105 })
  while not seen.towed.is_flat() { seen.watch_tick() }
  seen.rocks
}

test "at an earlier moment, the chart dims the bars and the tracks that came later" {
  set_time_limit(120s)
  tab = make_the_first_trip()
  pick(tab, 60)
  tab.resize(1280, 800)
  wait(200ms)
  scale = tab.bounding_box(css("#chart")).width / 66.0
  for i, rock in first_rocks() {
    bar = tab.color_at(
      css("#chart"),
      (rock.peak.along + 1.0) * scale,
      52.0 - 18.0 * rock.peak.tilt.sign(),
    )
    expect if i < 8 { bar == bar_ink(rock.trend()) } else { 70 < bar.a < 85 }

    // The ninth rock is under way.
    if i == 8 { continue }
    down: Side = if rock.peak.tilt > 0.0 { :right } else { :left }
    (along, across) = rock.peak.wheel_place(down)
    track = tab.color_at(css("#chart"), (along + 1.0) * scale, 52.0 - 28.0 * across)
    expect is_ink(track, down) == (i < 8) and track.g > 70
  }
}

test "at an earlier moment, the scene has the tracks behind the bin and none ahead of it" {
  set_time_limit(120s)
  tab = make_the_first_trip()
  pick(tab, 60)
  tab.resize(1280, 800)
  wait(200ms)
  var seen = Onlooker(Pull { pace: 65, handle: 105 })
  for _ in 0..1440 { seen.watch_tick() }
  expect seen.towed.along.round() == 10.0 and seen.towed.tilt != 0.0
  box = tab.bounding_box(css("#scene"))
  camera = Camera.following(seen.towed.along, box.width, box.height)
  for (index, is_behind) in [(5, true), (6, true), (9, false)] {
    peak = first_rocks()[index].peak
    down: Side = if peak.tilt > 0.0 { :right } else { :left }
    (along, across) = peak.wheel_place(down)
    (x, y) = camera.project(at(along, across))
    expect is_ink(tab.color_at(css("#scene"), x, y), down) == is_behind
  }
}

// `down` is in pixels from the middle of the lane, in a window that's 1280 pixels wide.
fn wide_chart_color(tab: BrowserTab, along: F64, down: F64, right: F64 = 0.0) -> TestColor {
  tab.color_at(css("#chart"), (along + 1.0) * 884.0 / 66.0 + right, 52.0 + down)
}

// On a dense screen, a thin line has whole pixels of its own.
fn widen(tab: BrowserTab) {
  tab.resize(1280, 800, pixel_ratio: 2.0)
  wait(100ms)
  expect tab.bounding_box(css("#chart")).width == 884.0
}

const pale = TestColor { r: 239, g: 233, b: 245, a: 255 }

// An outline is too thin to find from an onlooker's peak, which may be a few ticks after the
// gauge's.
fn has_outline(tab: BrowserTab, peak: Lean) -> Bool {
  down = -peak.side.sign * (16.0 + 0.035 * F64(peak.tilt))
  x = ((F64(peak.along) / 1000.0 + 1.0) * 884.0 / 66.0).round()
  [-2.5, 2.5].all(right => tab.color_at(css("#chart"), x + right, 52.0 + down) == pale)
}

fn has_cross(tab: BrowserTab, along: F64) -> Bool {
  [(-5.0, -5.0), (5.0, -5.0), (-5.0, 5.0), (5.0, 5.0)].all(
    ((right, down)) => wide_chart_color(tab, along, down, right) == pale
  )
}

// Which lines are at this height, over the eight pixels that make a dash and its gap.
fn lines_at(tab: BrowserTab, along: F64, down: F64) -> List<Text> {
  colors = List.filled_by(4, i => wide_chart_color(tab, along, down, 2.0 * F64(i)))
  inks: List<(Text, TestColor)> = [
    ("pace", TestColor { r: 127, g: 168, b: 255, a: 255 }),
    ("handle", TestColor { r: 229, g: 143, b: 224, a: 255 }),
    ("before", pale),
  ]

  inks.filter(ink => colors.has(ink.1)).map(ink => copy ink.0)
}

test "the chart has the try before's bars in outline, a cross where it spilled, and both pulls" {
  set_time_limit(240s)
  tab = make_the_first_trip()
  first = trip(first_load, Pull { pace: 65, handle: 105 })
  (rocks, spilled_at) = (first.gauge.rocks, first.bin.along)
  pick(tab, 60)
  widen(tab)
  expect not has_cross(tab, spilled_at) and not has_outline(tab, rocks[17].peak)

  shrink_for_speed(tab)
  set_pull(tab, 120, 60)
  tab.click("Take the handle")
  wait(6s)
  widen(tab)
  expect rocks.size == 18 and rocks.all(rock => has_outline(tab, rock.peak))
  expect has_cross(tab, spilled_at)

  // The pace runs from 73 pixels down for 3 km/h to 55 for 12, and the handle from 100 to 82.
  expect lines_at(tab, 9.0, 66.0) == ["pace", "before"]
  expect lines_at(tab, 9.0, 82.0) == ["handle", "before"]
  expect lines_at(tab, 11.0, 66.0) == ["before"] and lines_at(tab, 11.0, 55.0) == ["pace"]
  expect lines_at(tab, 11.0, 82.0) == ["before"] and lines_at(tab, 11.0, 100.0) == ["handle"]
  expect lines_at(tab, 23.0, 66.0).is_empty() and lines_at(tab, 23.0, 55.0) == ["pace"]
  expect lines_at(tab, 40.0, 55.0).is_empty()

  // What was set later is dim.
  pick(tab, 50)
  expect lines_at(tab, 7.0, 82.0) == ["handle", "before"] and lines_at(tab, 11.0, 100.0).is_empty()
  expect 70 < wide_chart_color(tab, 11.0, 100.0).r < 100
}

test "a try that was stopped stays on the chart with no cross, until the page is reloaded" {
  set_time_limit(240s)
  tab = park_at_16_meters()
  for _ in 0..2 { tab.click("Start over") }
  take_out_top_bag(tab)
  widen(tab)
  brisk = Pull { pace: 75, handle: 105 }
  var stopped = Tow(first_load, brisk)
  for tick in 0..3000 { stopped.tick(brisk, tick < 1920) }
  rocks = stopped.gauge.rocks
  expect rocks.size == 22 and rocks.all(rock => has_outline(tab, rock.peak))
  expect List.filled_by(10, i => 15.5 + 0.1 * F64(i)).all(along => not has_cross(tab, along))
  expect lines_at(tab, 9.0, 64.0) == ["before"]

  tab.reload()
  expect not has_outline(tab, rocks[5].peak) and lines_at(tab, 9.0, 64.0).is_empty()
}
