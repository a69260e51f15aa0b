// These stop the page's clock soon after a landing, and look for its echo in the scene's pixels.
import test_tabs { BrowserTab, TestColor, becomes_true, css }
import ./helpers { bin_at_the_gate, open_page, set_pull, text_of }
import ./picture/camera { Camera, Point, at }
import ./rules/lane { Side }
import ./words

with test_tabs

const brisk = Pull { pace: 100, handle: 85 }

// `place` is where the wheel came down, and `degrees` is the tilt that it came down from.
data Landing { tab: BrowserTab, camera: Camera, place: Point, degrees: F64 }

// Tows until a wheel first lands, as an onlooker sees it, and then for some more frames.
fn watch_landing(side: Side, more_frames: Int) -> Landing {
  var towed = bin_at_the_gate(0.85)
  var peak = 0.0, ticks = 0
  while peak == 0.0 or towed.tilt != 0.0 {
    towed.advance(brisk)
    peak = max(peak, side.sign * towed.tilt)
    ticks += 1
  }

  (along, across) = towed.wheel_place(side)
  frames = ticks.ceil_div(24) + more_frames
  for _ in ticks..frames * 24 { towed.advance(brisk) }

  // On a dense screen, a thin line has whole pixels of its own.
  tab = open_page()
  tab.resize(1000, 640, pixel_ratio: 2.0)
  set_pull(tab, brisk.pace, brisk.handle)
  tab.click("Take the handle")
  expect becomes_true(10s, () => text_of(tab, "#time") == "{words.tenths(frames)} s")
  box = tab.bounding_box(css("#scene"))
  camera = Camera.following(towed.along, box.width, box.height)
  Landing { tab, camera, place: at(along, across), degrees: peak.to_degrees() }
}

fn Landing.color(self, offset: Point, pixels_right: F64 = 0.0) -> TestColor {
  (x, y) = @camera.project(@place + offset)
  @tab.color_at(css("#scene"), x + pixels_right, y)
}

fn ink(side: Side) -> TestColor {
  match side {
    :left => TestColor { r: 127, g: 227, b: 240 }
    :right => TestColor { r: 255, g: 196, b: 107 }
  }
}

fn distance(a: TestColor, b: TestColor) -> Int {
  max((a.r - b.r).abs(), max((a.g - b.g).abs(), (a.b - b.b).abs()))
}

test "a landing leaves one ripple, around the wheel that landed and in its ink" {
  side = each(Side.left, Side.right)
  landing = watch_landing(side, 4)

  // It's 0.4 s old, so 3/7 of its strength is left. Two on top of each other would have 2/3.
  radius = 0.05 + (0.08 + min(landing.degrees / 60.0, 0.25)) * (4.0 / 7.0).sqrt()
  for toward in [at(-0.5, -0.866), at(0.0, -1.0)] {
    ground = landing.color(toward * (radius - 0.08))
    ripple = TestColor {
      r: (4 * ground.r + 3 * ink(side).r) / 7,
      g: (4 * ground.g + 3 * ink(side).g) / 7,
      b: (4 * ground.b + 3 * ink(side).b) / 7,
    }

    expect distance(landing.color(toward * radius), ripple) <= 12
  }
}

test "the word for a clack is written beside the wheel that landed, and not beside the other" {
  side = each(Side.left, Side.right)
  landing = watch_landing(side, 0)
  inked = [0.36, -0.9].map(outward => {
    middle = at(0.0, side.sign * outward, 0.09)
    List
      .filled_by(30, i => landing.color(middle, F64(i) - 15.0))
      .count(color => distance(color, ink(side)) <= 12)
  })

  expect inked[0] >= 5 and inked[1] == 0
}
