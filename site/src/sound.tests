import test_tabs { becomes_true, wait }
import ./helpers { Onlooker, open_for_a_long_trip, open_page, set_pull, text_of, tow_to_the_end }
import ./rules/load { first_load }
import ./rules/pull { Pull }
import ./rules/tow { trip }

pub data Silence {}

pub Silence is Speaker {
  fn play(self, _noise: Noise, _delay: F64) {}
}

test "each clack that's counted is heard once, and a fall is one crash"
    with test_tabs, Speaker = Silence {} {
  tab = open_page()
  tab.click("Take the handle")
  wait(16s)
  heard = Speaker.play.calls.map(call => call.args.noise)
  expect text_of(tab, "#clacks") == "{heard.count(noise => noise is :clack(_))}"
  expect heard.has(:clap) and heard.count(noise => noise == :crash) == 1

  // Each is the clack of its own rock, and each clap is one that the lid made.
  fallen = trip(first_load, Pull { pace: 65, handle: 105 })
  expect heard.filter(noise => noise is :clack(_))
    == fallen.gauge.rocks.map(rock => Noise.clack(rock.peak))
  expect heard.count(noise => noise == :clap) == fallen.bin.lid.claps
}

test "at any speed and frame rate, a clack is heard as far into its frame as its wheel landed"
    with test_tabs, Speaker = Silence {} {
  set_time_limit(120s)
  (frames, slowing) = (each(10, 20), each(1, 4))
  tab = open_for_a_long_trip()
  tab.set_frame_rate(frames)
  tab.click("Take the handle")

  // Nothing lands in the first half of these five seconds.
  wait(2500ms)
  if slowing > 1 { tab.click("Slow motion") }
  wait(2500ms * slowing)
  var seen = Onlooker(Pull { pace: 65, handle: 105 }), ticks_in = List<F64>()
  for tick in 0..1200 {
    seen.watch_tick()
    if seen.rocks.size > ticks_in.size { ticks_in.push(F64(tick % (240 / slowing / frames))) }
  }

  clacks = Speaker.play.calls.filter(call => call.args.noise is :clack(_))
  expect clacks.size > 3
  expect clacks.map(call => (call.args.delay * F64(240 / slowing)).round()) == ticks_in
}

test "nothing is heard with the sound off" with test_tabs, Speaker = Silence {} {
  tab = open_page()
  tab.click("Sound")
  tab.click("Take the handle")
  wait(5s)
  expect text_of(tab, "#clacks") != "0" and Speaker.play.calls.is_empty()
}

test "the lid doesn't clap once a fall has thrown it open" with test_tabs, Speaker = Silence {} {
  tab = open_page()
  set_pull(tab, 75, 100)
  tow_to_the_end(tab, within: 30s)
  expect Speaker.play.calls.last()?.args.noise == :crash
}
