import test_tabs { css, wait }
import ./helpers {
  open_for_a_long_trip, open_on_a_laptop, open_page, pick, pick_latest, set_pull, shrink_for_speed,
  tally, text_of, tow_to_the_end, wait_for_the_end,
}

with test_tabs

test "saved dares that can't be read count as none, and the next one is saved" {
  set_time_limit(240s)
  tab = open_on_a_laptop()
  tab.store(:local, "trophies", "not json")
  tab.reload()
  expect tab.count(css(".dares li")) == 5 and tab.count(css(".dares .won")) == 0
  shrink_for_speed(tab)
  set_pull(tab, 120, 60)
  tow_to_the_end(tab)
  expect tally(tab) == "58 | 3 of 10 | 18.8 s" and text_of(tab, ".summary .won") == "Won: Bins out"
  expect tab.stored(:local, "trophies") == `{"won":["deliver"]}`
  tab.reload()
  expect text_of(tab, ".dares .won b") == "Bins out"
}

test "a new dare is added to those that were saved" {
  set_time_limit(120s)
  tab = open_page()
  tab.store(:local, "trophies", `{"won":["dance"]}`)
  set_pull(tab, 115, 60)
  tow_to_the_end(tab)
  expect text_of(tab, ".dares .won b") == "Bins out | Long dance"
}

test "looking and replaying win nothing and spoil nothing, and practice takes no dare away" {
  set_time_limit(240s)
  tab = open_for_a_long_trip()
  set_pull(tab, 120, 60)
  tow_to_the_end(tab)
  won = text_of(tab, ".summary .won")

  // If the replay won "Bins out" again, it would be back in the list.
  tab.store(:local, "trophies", `{"won":["dance"]}`)
  pick(tab, 180)
  tab.click("Replay")
  wait_for_the_end(tab)
  expect won == "Won: Bins out" and text_of(tab, ".summary .won") == won
  expect text_of(tab, ".dares .won b") == "Long dance" and tab.count(css(".practice")) == 0

  // Towing on from its latest moment doesn't make a practice trip ordinary again, but Tow again
  // does.
  pick(tab, 180)
  tab.click("Take the handle")
  wait(200ms)
  pick(tab, 181)
  pick_latest(tab)
  tow_to_the_end(tab)
  expect text_of(tab, ".practice, .dares .won b") == "Practice | Long dance"
  tab.click("Tow again")
  expect tab.count(css(".practice")) == 0
}
