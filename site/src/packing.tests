import test_tabs { BrowserTab, css, wait }
import ./helpers { open_page, text_of }

with test_tabs

fn take_out_top_bag(tab: BrowserTab) { tab.click(css(".bin li:first-child .bag button")) }

test "a full bin takes no more, and a bag that's added goes on top" {
  tab = open_page()
  expect text_of(tab, ".bag span") == "Light bag | Heavy bag | Light bag | Heavy bag"
  expect tab.is_disabled("Add heavy") and tab.is_disabled("Add light")

  // (12 × 42 + 8 × 14 + 36 + 8 × 58 + 80) / 30 is 39.9.
  expect text_of(tab, "#weight") == "30 kg with the bin, centered 40 cm up."

  take_out_top_bag(tab)
  tab.click("Add heavy")
  expect text_of(tab, ".bag span") == "Heavy bag | Heavy bag | Light bag | Heavy bag"
  expect text_of(tab, "#weight") == "37 kg with the bin, centered 47 cm up."
}

test "moving a heavy bag to the top raises the weight" {
  tab = open_page()
  tab.drag(css(".bin li:nth-child(2)"), css(".bin li:first-child"))
  wait(1s)
  expect text_of(tab, ".bag span") == "Heavy bag | Light bag | Light bag | Heavy bag"

  // (12 × 42 + 8 × 14 + 36 + 58 + 8 × 80) / 30 is 45.
  expect text_of(tab, "#weight") == "30 kg with the bin, centered 45 cm up."
}

test "an empty bin can be towed" {
  tab = open_page()
  for _ in 0..4 { take_out_top_bag(tab) }
  expect tab.is_visible("It's empty. Add a bag, or tow it as it is.")
  expect text_of(tab, "#weight") == "12 kg with the bin, centered 42 cm up."
  tab.click("Take the handle")
  wait(4s)
  expect text_of(tab, "#clacks") != "0"
}

test "the bin can't be repacked halfway down the lane" {
  tab = open_page()
  take_out_top_bag(tab)
  tab.click("Take the handle")
  wait(1s)
  tab.click("Let go")
  wait(2s)
  expect tab.is_disabled("Add light") and tab.is_visible("Start over to repack.")
  expect tab.count(css(".bin[inert]")) == 1
  tab.click("Start over")
  expect tab.is_enabled("Add light") and tab.count(css(".bag")) == 3
}
