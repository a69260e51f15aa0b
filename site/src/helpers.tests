import test_tabs { BrowserTab, becomes_true, css, open_blank_tab, wait }
import ./rules/bin { Bin }
import ./rules/load { Load }
import ./rules/pull { Pull }

// Few frames and a small window keep a long trip quick. The bin's own ticks don't depend on either.
pub fn open_page(has_touch_screen: Bool = false) -> BrowserTab {
  tab = open_blank_tab()
  if has_touch_screen { tab.add_touch_screen() }
  tab.resize(1000, 640)
  tab.set_frame_rate(10)
  tab.visit("/")
  tab
}

pub fn text_of(tab: BrowserTab, selector: Str) -> Text { tab.texts(css(selector)).join(" | ") }

// This also stops a page that's still gliding after a swipe.
pub fn scroll_to_the_top(tab: BrowserTab) { tab.scroll_by(css("html"), 0.0, -5000.0) }

pub fn set_pull(tab: BrowserTab, pace: Int, handle: Int) {
  tab.type("Pace", "{pace}")
  tab.type("Handle height", "{handle}")
}

// Picks a moment, in tenths of a second.
pub fn pick(tab: BrowserTab, step: Int) { tab.type("Moment", "{step}") }

pub fn pick_latest(tab: BrowserTab) {
  tab.type("Moment", tab.attribute("Moment", "max") else panic("a slider has an end"))
}

pub fn wait_for_the_end(tab: BrowserTab) {
  expect becomes_true(60s, () => tab.count(css(".summary")) == 1)
}

// Tows with the bags and the pull that the page starts with, which spills at 22 m.
pub fn make_the_first_trip() -> BrowserTab {
  tab = open_page()
  tab.resize(320, 260)
  tab.click("Take the handle")
  wait_for_the_end(tab)
  tab
}

// Lets go at 6 s, with the bags and the pull that the page starts with.
pub fn let_go_before_10_meters(has_touch_screen: Bool = false) -> BrowserTab {
  tab = open_page(has_touch_screen: has_touch_screen)
  tab.resize(320, 260)
  tab.click("Take the handle")
  wait(6s)
  tab.click("Let go")
  tab
}

pub fn park_at_10_meters(has_touch_screen: Bool = false) -> BrowserTab {
  tab = let_go_before_10_meters(has_touch_screen: has_touch_screen)
  wait(5s)
  tab
}

// Lets go of a lopsided waddle at 8 s, and waits until long after it has died away.
pub fn park_at_16_meters() -> BrowserTab {
  tab = open_page()
  tab.resize(320, 260)
  set_pull(tab, 75, 105)
  tab.click("Take the handle")
  wait(8s)
  tab.click("Let go")
  wait(20s)
  tab
}

// A rock as an onlooker saw it: the bin at its top, and the tilt there in tenths of a degree.
// `earlier` is the tilt of the rock before it in the same waddle, and `earliest` of the one before
// that.
pub data SeenRock { peak: Bin, tenths: Int, earlier: Int?, earliest: Int? }

pub fn SeenRock.trend(self) -> Str {
  before = @earlier else return "first"
  if @earliest is some(first) and (@tenths - first) * (@tenths - before) < 0 { return "uneven" }
  if @tenths > before { "growing" } else if @tenths < before { "fading" } else { "steady" }
}

// Watches the page's first load being towed, and shares no code with the tracks or the gauge.
// `in_waddle` counts the latest rocks, since the bin last stayed on both wheels.
pub data Onlooker { towed: Bin, pull: Pull, peak: Bin, rocks: List<SeenRock>, in_waddle: Int }

pub fn Onlooker.new(pull: Pull) -> Onlooker {
  towed = Bin { load: Load.of([:heavy, :light, :heavy, :light]), handle: pull.handle_meters() }
  Onlooker { towed, pull, peak: towed, rocks: [], in_waddle: 0 }
}

pub fn Onlooker.watch_tick(edit self) {
  was_level = @towed.tilt == 0.0
  @towed.advance(@pull, is_towed: @towed.along < 60.0)
  if @towed.tilt.abs() > @peak.tilt.abs() { @peak = copy @towed }
  if @towed.tilt != 0.0 { return }
  if was_level {
    @in_waddle = 0
    return
  }

  tenths = (@peak.tilt.abs().to_degrees() * 10.0).round().to_int_clamped()
  earlier = if @in_waddle > 0 { @rocks.last()?.tenths } else { none }
  earliest = if @in_waddle > 1 { @rocks[@rocks.size - 2].tenths } else { none }
  @rocks.push(SeenRock { peak: replace(edit @peak, copy @towed), tenths, earlier, earliest })
  @in_waddle += 1
}
