import test_tabs { BrowserTab, becomes_true, css }
import ./helpers { open_page, set_pull, text_of }
import ./rules/pull { Pull }
import ./rules/tow { mixed, trip }

with test_tabs

fn tow_to_the_end(tab: BrowserTab, button: Str) {
  tab.click(button)
  expect becomes_true(40s, () => tab.is_visible("Tow again"))
}

test "a finished trip is summed up, and its dares outlast a fall and a reload" {
  set_time_limit(120s)
  tab = open_page()
  expect tab.count(css(".dares li")) == 5 and tab.count(css(".dares .won")) == 0
  set_pull(tab, 115, 90)
  tow_to_the_end(tab, "Take the handle")

  // 60 m at 11.5 km/h takes 18.8 s, and getting up to speed loses 0.8 more.
  expect text_of(tab, "#woken, #time") == "10 of 10 | 19.6 s"
  expect text_of(tab, ".summary h2, .summary dd") == "The bin is out | 34.7° | 43 rocks"
  expect text_of(tab, ".summary p") == "Won: Bins out, On the brink, Dawn chorus"

  set_pull(tab, 80, 105)
  tow_to_the_end(tab, "Tow again")
  fallen = trip(mixed, Pull { pace: 80, handle: 105 })
  expect text_of(tab, ".summary h2") == "Spilled at 14 m"
  expect text_of(tab, "#clacks") == "{fallen.clacks()}"
  tab.reload()
  expect text_of(tab, ".dares .won b") == "Bins out | On the brink | Dawn chorus"
}

test "a new dare is added to those that were saved" {
  set_time_limit(120s)
  tab = open_page()
  tab.store(:local, "trophies", `{"won":["dance"]}`)
  set_pull(tab, 115, 60)
  tow_to_the_end(tab, "Take the handle")
  expect text_of(tab, ".dares .won b") == "Bins out | Long dance"
}

test "repacking after a fall puts the bin back at the gate" {
  tab = open_page()
  set_pull(tab, 80, 105)
  tow_to_the_end(tab, "Take the handle")
  tab.click(css(".bin li:first-child .bag button"))
  expect tab.count(css(".summary")) == 0 and text_of(tab, ".tally dd") == "0 | 0 of 10 | 0.0 s"
}
