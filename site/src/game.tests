import test_tabs { becomes_true, wait }
import ./helpers { open_page, text_of, tow_to_the_end }
import ./rules/load { first_load }
import ./rules/tow { trip }
import ./words

with test_tabs

// Neither rate has a whole number of ticks in a frame.
test "the bin keeps time at any frame rate" {
  set_time_limit(120s)
  tab = open_page()
  tab.set_frame_rate(each(50, 144))
  tab.click("Take the handle")
  wait(1030ms)
  expect text_of(tab, "#time") == "1.0 s"
}

test "a trip ends the same way at any frame rate" {
  set_time_limit(120s)
  tab = open_page()
  tab.set_frame_rate(each(7, 13))
  helpers.set_pull(tab, 80, 105)
  tow_to_the_end(tab, within: 20s)
  fallen = trip(first_load, Pull { pace: 80, handle: 105 })
  expect text_of(tab, "#clacks") == "{fallen.clacks()}"
  expect text_of(tab, "#time") == "{words.tenths(fallen.time_in_tenths())} s"
}

test "the bin waits while the tab is hidden, and carries on from where it was" {
  tab = open_page()
  tab.click("Take the handle")
  wait(1s)
  tab.hide()
  wait(1m)
  expect text_of(tab, "#time") == "1.0 s"

  // A frame comes as the tab is shown, and the whole minute counts for a tenth of a second.
  tab.show()
  expect text_of(tab, "#time") == "1.1 s"
  wait(1s)
  expect text_of(tab, "#time") == "2.1 s"
}
