// What the page tests share: ways to open, read and work the page, and trips to begin with.
import test_tabs { BrowserTab, TestColor, becomes_true, css, open_blank_tab, wait }
import ./picture/camera { Camera, Point }
import ./rules/bin { Bin }
import ./rules/load { first_load }
import ./rules/pull { Pull }

// Few frames and a modest window keep a trip quick. The bin's own ticks don't depend on either.
pub fn open_page(has_touch_screen: Bool = false) -> BrowserTab {
  tab = open_blank_tab()
  if has_touch_screen { tab.add_touch_screen() }
  tab.resize(1000, 640)
  tab.set_frame_rate(10)
  tab.visit("/")
  tab
}

pub fn open_on_a_laptop() -> BrowserTab {
  tab = open_page()
  tab.resize(1280, 800)
  tab
}

// Most of a long trip's time goes on painting, which is quickest in a tiny window.
pub fn shrink_for_speed(tab: BrowserTab) { tab.resize(320, 260) }

pub fn open_for_a_long_trip(has_touch_screen: Bool = false) -> BrowserTab {
  tab = open_page(has_touch_screen: has_touch_screen)
  shrink_for_speed(tab)
  tab
}

// This also stops a page that's still gliding after a swipe.
pub fn scroll_to_the_top(tab: BrowserTab) { tab.scroll_by(css("html"), 0.0, -5000.0) }

pub fn text_of(tab: BrowserTab, selector: Str) -> Text { tab.texts(css(selector)).join(" | ") }

// The clacks, the houses woken and the time.
pub fn tally(tab: BrowserTab) -> Text { text_of(tab, ".tally dd") }

pub fn verdict(tab: BrowserTab) -> Text { text_of(tab, ".verdict strong") }

// The color of a point in the lane, while the bin is this many meters along.
pub fn scene_color(tab: BrowserTab, along: F64, point: Point) -> TestColor {
  box = tab.bounding_box(css("#scene"))
  (x, y) = Camera.following(along, box.width, box.height).project(point)
  tab.color_at(css("#scene"), x, y)
}

pub fn set_handle(tab: BrowserTab, handle: Int) { tab.type("Handle height", "{handle}") }

pub fn set_pull(tab: BrowserTab, pace: Int, handle: Int) {
  tab.type("Pace", "{pace}")
  set_handle(tab, handle)
}

// Picks a moment, in tenths of a second.
pub fn pick(tab: BrowserTab, step: Int) { tab.type("Moment", "{step}") }

pub fn pick_latest(tab: BrowserTab) {
  tab.type("Moment", tab.attribute("Moment", "max") else panic("a slider has an end"))
}

// The button that takes out the top bag.
pub const top_bag_button = ".bin li:first-child .bag button"

pub fn take_out_top_bag(tab: BrowserTab) { tab.click(css(top_bag_button)) }

// The top row is number 1.
pub fn move_up(tab: BrowserTab, row: Int) {
  tab.drag(css(".bin li:nth-child({row})"), css(".bin li:nth-child({row - 1})"))
  wait(500ms)
}

pub fn count_lifted_bags(tab: BrowserTab) -> Int { tab.count(css(".bin [aria-pressed=true]")) }

// The grip has to be reached by Tab, or Space would take the handle.
pub fn lift_by_keys(tab: BrowserTab, row: Int) {
  tab.focus(css(".bin li:nth-child({row}) .bag button"))
  for key in ["shift+tab", "space"] { tab.press(key) }
  expect count_lifted_bags(tab) == 1
}

pub fn wait_for_the_end(tab: BrowserTab, within: Duration = 40s) {
  expect becomes_true(within, () => tab.count(css(".summary")) == 1)
  expect tab.is_visible("Tow again")
}

pub fn tow_to_the_end(tab: BrowserTab, button: Str = "Take the handle", within: Duration = 40s) {
  tab.click(button)
  wait_for_the_end(tab, within: within)
}

pub fn tow_and_let_go(tab: BrowserTab, time: Duration) {
  tab.click("Take the handle")
  wait(time)
  tab.click("Let go")
}

pub fn tow_and_park(tab: BrowserTab, time: Duration) {
  tow_and_let_go(tab, time)
  wait(5s)
}

// Tows with the bags and the pull that the page starts with, which spills at 22 m.
pub fn make_the_first_trip() -> BrowserTab {
  tab = open_for_a_long_trip()
  tow_to_the_end(tab)
  tab
}

// What the card with both tries says of that trip.
pub const first_trip = "Spilled at 22 m | 12.4 s | 18 | 3 | 20.8° | 18 rocks"

// This has the bags and the pull that the page starts with, too.
pub fn park_at_10_meters(has_touch_screen: Bool = false) -> BrowserTab {
  tab = open_for_a_long_trip(has_touch_screen: has_touch_screen)
  tow_and_park(tab, 6s)
  tab
}

// Its load has slid to one side, so the bin rocks further on one wheel than on the other.
pub fn let_go_of_a_lopsided_waddle() -> BrowserTab {
  tab = open_for_a_long_trip()
  set_pull(tab, 75, 105)
  tow_and_let_go(tab, 8s)
  tab
}

// Waits until long after that waddle has died away.
pub fn park_at_16_meters() -> BrowserTab {
  tab = let_go_of_a_lopsided_waddle()
  wait(20s)
  tab
}

// The handle's height is in meters.
pub fn bin_at_the_gate(handle: F64) -> Bin { Bin { load: first_load, handle } }

// A rock as an onlooker saw it: the bin at its top, and the tilt there in tenths of a degree.
// `earlier` is the tilt of the rock before it in the same waddle, and `earliest` of the one before
// that.
pub data SeenRock { peak: Bin, tenths: Int, earlier: Int?, earliest: Int? }

pub fn SeenRock.trend(self) -> Str {
  before = @earlier else return "first"
  if @earliest is some(first) and (@tenths - first) * (@tenths - before) < 0 { return "uneven" }
  if @tenths > before { "growing" } else if @tenths < before { "fading" } else { "steady" }
}

// Watches the page's first load being towed, and shares no code with the tracks or the gauge.
// `in_waddle` counts the latest rocks, since the bin last stayed on both wheels.
pub data Onlooker { towed: Bin, pull: Pull, peak: Bin, rocks: List<SeenRock>, in_waddle: Int }

pub fn Onlooker.new(pull: Pull) -> Onlooker {
  towed = bin_at_the_gate(pull.handle_meters())
  Onlooker { towed, pull, peak: towed, rocks: [], in_waddle: 0 }
}

pub fn Onlooker.watch_tick(edit self) {
  was_level = @towed.tilt == 0.0
  @towed.advance(@pull, is_towed: @towed.along < 60.0)
  if @towed.tilt.abs() > @peak.tilt.abs() { @peak = copy @towed }
  if @towed.tilt != 0.0 { return }
  if was_level {
    @in_waddle = 0
    return
  }

  tenths = (@peak.tilt.abs().to_degrees() * 10.0).round().to_int_clamped()
  earlier = if @in_waddle > 0 { @rocks.last()?.tenths } else { none }
  earliest = if @in_waddle > 1 { @rocks[@rocks.size - 2].tenths } else { none }
  @rocks.push(SeenRock { peak: replace(edit @peak, copy @towed), tenths, earlier, earliest })
  @in_waddle += 1
}
