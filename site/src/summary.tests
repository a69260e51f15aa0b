import test_tabs { css, wait }
import ./helpers {
  first_trip, make_the_first_trip, move_up, open_on_a_laptop, open_page, park_at_16_meters, pick,
  set_handle, set_pull, take_out_top_bag, tally, text_of, tow_to_the_end, wait_for_the_end,
}
import ./rules/load { first_load }
import ./rules/pull { Pull }
import ./rules/tow { trip }

with test_tabs

test "a finished trip is summed up, and its dares outlast a fall and a reload" {
  set_time_limit(120s)
  tab = open_page()
  expect tab.count(css(".dares li")) == 5 and tab.count(css(".dares .won")) == 0
  set_pull(tab, 115, 90)
  tow_to_the_end(tab)

  // 60 m at 11.5 km/h takes 18.8 s, and getting up to speed loses 0.8 more.
  expect text_of(tab, "#woken, #time") == "10 of 10 | 19.6 s"
  expect text_of(tab, ".summary h2, .summary dd") == "The bin is out | 34.7° | 43 rocks"
  expect text_of(tab, ".summary p") == "Won: Bins out, On the brink, Dawn chorus"

  set_pull(tab, 80, 105)
  tow_to_the_end(tab, button: "Tow again")
  fallen = trip(first_load, Pull { pace: 80, handle: 105 })
  expect text_of(tab, ".summary h2") == "Spilled at 14 m"
  expect text_of(tab, "#clacks") == "{fallen.clacks()}"
  tab.reload()
  expect text_of(tab, ".dares .won b") == "Bins out | On the brink | Dawn chorus"
}

// This is README.md's first trip, step by step.
test "a bin that's packed low and towed low wakes nobody, and wins Tiptoe" {
  set_time_limit(240s)
  tab = open_on_a_laptop()
  move_up(tab, 3)
  expect text_of(tab, ".bag span") == "Light bag | Light bag | Heavy bag | Heavy bag"
  for _ in 0..5 { tab.press("right") }
  for _ in 0..9 { tab.press("down") }
  expect text_of(tab, "#pace, #height") == "9.0 km/h | 60 cm"
  tow_to_the_end(tab)
  expect tally(tab) == "76 | 0 of 10 | 24.6 s"
  expect text_of(tab, ".summary :is(h2, dd, p)")
    == "The bin is out | 6.1° | 16 rocks | Won: Bins out, Tiptoe"
}

test "repacking after a fall puts the bin back at the gate" {
  tab = open_page()
  set_pull(tab, 80, 105)
  tow_to_the_end(tab)
  take_out_top_bag(tab)
  expect tab.count(css(".summary")) == 0 and tally(tab) == "0 | 0 of 10 | 0.0 s"
}

test "a trip that's towed on another way is practice, and the same pull from the start wins" {
  set_time_limit(240s)
  tab = make_the_first_trip()
  pick(tab, 60)
  set_handle(tab, 60)
  tow_to_the_end(tab)
  expect text_of(tab, ".tally dd, .summary h2") == "85 | 1 of 10 | 33.7 s | The bin is out"
  practiced = "Arrived | 33.7 s | 85 | 1 | 10.6° | 19 rocks"
  expect text_of(tab, ".now") == practiced and text_of(tab, ".before") == first_trip
  expect text_of(tab, ".mark b, .summary p")
    == "Practice | Practice wins no dare, since you went back and discarded part of this trip."
  expect tab.count(css(".won")) == 0 and tab.stored_keys(:local).is_empty()

  pick(tab, 50)
  expect text_of(tab, "#clacks, #height") == "6 | 105 cm"
  pick(tab, 70)
  expect text_of(tab, ".mark b, #clacks, #height") == "Frozen at 7.0 s | Practice | 11 | 60 cm"
  pick(tab, 0)
  expect text_of(tab, "#height") == "105 cm"
  tab.click("Take the handle")
  wait(6s)
  set_handle(tab, 60)
  wait_for_the_end(tab)
  expect text_of(tab, ".now") == practiced and text_of(tab, ".before") == practiced
  expect tab.count(css(".mark")) == 0
  expect text_of(tab, ".summary p, .dares .won b") == "Won: Bins out | Bins out"
}

test "a spill that's saved at the last moment wins nothing, and half a second later is too late" {
  set_time_limit(240s)
  tab = make_the_first_trip()
  is_in_time = each(true, false)
  pick(tab, if is_in_time { 115 } else { 120 })
  set_handle(tab, 60)
  tow_to_the_end(tab)
  if is_in_time {
    [ended, _, clacks, woken, steepest, _] = tab.texts(css(".now")) else panic("it has six figures")
    expect "{ended} | {clacks} | {woken} | {steepest}" == "Arrived | 67 | 3 | 26.9°"
  } else {
    expect text_of(tab, "#clacks, .summary h2") == "18 | Spilled at 22 m"
  }

  expect tab.count(css(".won")) == 0
}

test "a trip that's started over is the try before, until one that moved replaces it, or a reload" {
  set_time_limit(240s)
  tab = park_at_16_meters()
  for _ in 0..2 { tab.click("Start over") }
  take_out_top_bag(tab)
  expect tab.is_disabled("Moment")
  set_pull(tab, 120, 105)
  tow_to_the_end(tab)
  expect text_of(tab, ".summary th")
    == "This try | The try before | Ended | Time | Clacks | Houses woken | Steepest rock | "
      + "Longest waddle"
  expect text_of(tab, ".before") == "Stopped at 16 m | 11.5 s | 22 | 3 | 22.7° | 22 rocks"

  // The whole of a trip is kept, even if it's started over from an earlier moment.
  spilled = text_of(tab, ".now")
  pick(tab, 10)
  tab.click("Start over")
  tow_to_the_end(tab)
  expect text_of(tab, ".before") == spilled

  tab.reload()
  expect tab.is_disabled("Moment")
  set_pull(tab, 120, 105)
  tow_to_the_end(tab)
  expect tab.count(css(".summary table")) == 0
}
