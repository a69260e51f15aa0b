// A finger that scrolls the page, and one that sets a slider.
import test_tabs { BrowserTab, css, wait }
import ./helpers {
  park_at_10_meters, pick, scroll_to_the_top, set_handle, set_pull, shrink_for_speed,
  take_out_top_bag, text_of, top_bag_button, tow_to_the_end,
}

with test_tabs

const sliders: List<Text> = ["Pace", "Handle height", "Moment"]

fn scrolled(tab: BrowserTab) -> F64 { -tab.bounding_box(css("html")).y }

fn park_on_a_phone() -> BrowserTab {
  tab = park_at_10_meters(has_touch_screen: true)
  tab.resize(390, 800)
  scroll_to_the_top(tab)
  tab
}

// Swipes from the middle of the target, and expects the page to follow. It slants toward the middle
// of the screen.
fn swipe(tab: BrowserTab, target: Str, down: F64, slant: F64 = 0.0) {
  box = tab.bounding_box(target)
  right = if box.x < 150.0 { slant } else { -slant }
  tab.finger_down(target, box.width / 2.0, box.height / 2.0)
  before = scrolled(tab)
  tab.finger_move(target, box.width / 2.0 + right, box.height / 2.0 + down)
  tab.finger_up()
  expect (before - scrolled(tab)) * down.sign() > 0.0
}

test "a swipe up from a slider only scrolls, and the trip goes on to win its dare" {
  set_time_limit(240s)
  tab = park_on_a_phone()
  for slider in sliders {
    scroll_to_the_top(tab)
    swipe(tab, slider, -300.0)
    expect text_of(tab, "#clacks, #time, #pace, #height") == "21 | 8.7 s | 6.5 km/h | 105 cm"
    expect tab.count(css(".mark, .bin[inert]")) == 0
  }

  scroll_to_the_top(tab)
  shrink_for_speed(tab)
  set_handle(tab, 60)
  tow_to_the_end(tab)
  expect text_of(tab, ".tally dd, .summary .won") == "86 | 1 of 10 | 36.6 s | Won: Bins out"
  expect tab.count(css(".summary table")) == 0
}

test "a swipe from Moment loses no repack and stops no tow, but a tap there freezes the trip" {
  set_time_limit(120s)
  tab = park_on_a_phone()
  tab.tap(css(top_bag_button))
  swipe(tab, "Moment", 300.0)
  repacked = "Heavy bag | Light bag | Heavy bag | 29 kg"
  expect text_of(tab, ".bag span, #weight").starts_with(repacked)

  scroll_to_the_top(tab)
  tab.tap("Take the handle")
  wait(1s)
  swipe(tab, "Moment", -300.0)
  wait(300ms)
  expect text_of(tab, ".bag span, #weight").starts_with(repacked)
  expect text_of(tab, "#time, .take") == "10.0 s | Let go" and tab.count(css(".mark")) == 0

  // The slider's middle is halfway between two steps.
  expect tab.attribute("Moment", "max") == "101"
  scroll_to_the_top(tab)
  tab.tap("Moment")
  wait(1s)
  expect text_of(tab, ".mark b, .take") == "Frozen at 5.1 s | Take the handle"
}

test "a slanting finger scrolls if it goes more up than along Pace, and otherwise sets it" {
  set_time_limit(120s)
  (right, up, pace, scrolls) = each((100.0, 140.0, "6.5", true), (140.0, 100.0, "12.0", false))
  tab = park_on_a_phone()
  box = tab.bounding_box("Pace")
  (x, y) = (box.width / 2.0 - 30.0, box.height / 2.0)
  tab.finger_down("Pace", x, y)
  tab.finger_move("Pace", x + right, y - up)
  tab.finger_up()
  expect text_of(tab, "#pace") == "{pace} km/h" and (scrolled(tab) > 0.0) == scrolls
}

type Doing = repacked | towing | replaying | frozen | spilled

fn open_while(doing: Doing) -> BrowserTab {
  tab = park_at_10_meters(has_touch_screen: true)
  take_out_top_bag(tab)
  match doing {
    :repacked => {}
    :towing => tab.click("Take the handle")
    :replaying => tab.click("Replay")
    :frozen => pick(tab, 20)
    :spilled => {
      set_pull(tab, 120, 105)
      tow_to_the_end(tab)
    }
  }

  wait(1s)
  tab.resize(390, 800)
  tab
}

// All of the page's words, where each thumb stands, and which buttons are on.
fn everything(tab: BrowserTab) -> (Text, List<Text>, Int) {
  (
    text_of(tab, "main"),
    sliders.map(slider => tab.value(slider)),
    tab.count(css("[aria-pressed=true]")),
  )
}

// A finger on the picture tows, and one on a grip drags its bag, so neither of those scrolls.
const other_places: List<Text> = [
  "header p", ".take", ".tools > :first-child", ".tools > :last-child", "#pace", "#moment",
  ".replay", "#chart", ".packing",
]

const places_for_packing: List<Text> = [
  ".bin li:first-child .bag",
  top_bag_button,
  ".add > :first-child",
]

// Each swipe scrolls toward the middle of the page. Any more slanted, and it may not scroll.
test "a swipe that scrolls changes nothing else, wherever it starts and whatever is going on" {
  set_time_limit(240s)
  doing = each(Doing.all)
  tab = open_while(doing)
  expect tab.count(css("input")) == sliders.size
  var swipes = sliders.flat_map(slider => [(slider, 0.0), (slider, 76.0)])
  for place in other_places { swipes.push((css(place), 30.0)) }
  if doing is :repacked | :spilled {
    for place in places_for_packing { swipes.push((css(place), 30.0)) }
  }

  before = everything(tab)
  for (target, slant) in swipes {
    tab.scroll_by(css("html"), 0.0, tab.bounding_box(target).y - 400.0)
    swipe(tab, target, if scrolled(tab) < 400.0 { -80.0 } else { 80.0 }, slant: slant)
    expect everything(tab) == before
  }
}

test "a finger that taps a slider, or drags along it, sets it just as a mouse does" {
  set_time_limit(120s)
  (tab, slider) = (park_on_a_phone(), each(sliders))
  width = tab.bounding_box(slider).width
  for (from, to) in [(0.3, 0.3), (0.2, 0.7), (0.9, 0.4)] {
    tab.point_at(slider, to * width, 12.0)
    tab.pointer_down()
    tab.pointer_up()
    clicked = everything(tab)
    tab.press_in(slider, "home")
    expect everything(tab) != clicked

    // A drag shows its effect before the finger lifts.
    tab.finger_down(slider, from * width, 12.0)
    if from != to {
      tab.finger_move(slider, to * width, 16.0)
      expect everything(tab) == clicked
    }

    tab.finger_up()
    expect everything(tab) == clicked
  }
}
