// A recorded trip, the moment of it that's shown, and the try before it.
import ./recording { Recording, ticks_a_step }
import ./rules/pull { Pull }
import ./rules/tow { Tow }
import ./sound { Noise }
import ./still { Bags, Cue, Still, is_listed }

data Earlier { moment: Size, still: Still, repacked: Bags? = none }

// `earlier` is none while the latest moment is shown.
//
// A repack waits beside its moment, and joins the recording only with the next tick that's towed
// from there. Two can wait at once, and they don't last equally long. `repacked_at_latest` is kept
// while you look back. One at an earlier moment is forgotten as you leave that moment, so it's part
// of `Earlier`, and goes with it. `repacked()` gives the one for the moment that's shown.
pub type Reel {
  pub readonly recording: Recording,
  pub readonly try_before: Frozen<Recording>? = none,
  earlier: Earlier? = none,
  repacked_at_latest: Bags? = none,
}
  // What's shown is the trip as it was then, so nothing that came later can be in it.
  claim if @earlier is some(past) {
    past.moment < @recording.cues.size
      and identical(past.still.trip, @recording.history[past.moment].trip)
      and past.still.pull == @recording.history[past.moment].pull
      and past.still.bags == @recording.history[past.moment].bags
  }
  // Only a bin that stands still has been repacked.
  claim if @earlier is some(past) { past.repacked is none or past.still.trip.bin.is_at_rest() }
  claim @repacked_at_latest is none or @recording.latest.trip.bin.is_at_rest()

pub fn Reel.new(start: Still) -> Reel { Reel { recording: Recording(start) } }

// The moment that's shown, in ticks from the start.
pub fn Reel.moment(self) -> Size { @earlier?.moment else @recording.length() }

// The moment that's shown, in tenths of a second. It's rounded as `Tow.time_in_tenths` is, but it
// carries on after that clock has stopped, while the bin falls or settles.
pub fn Reel.moment_in_tenths(self) -> Size { (@moment() + ticks_a_step / 2) / ticks_a_step }

// Where the slider stands. A moment that's only near an end stands a step away, so that the end can
// still be picked.
pub fn Reel.step(self) -> Size {
  claim (result == @recording.last_step()) == @is_at_latest()

  last = @recording.last_step()
  if @is_at_latest() { return last }
  if @moment() == 0 { 0 } else { min(max(@moment_in_tenths(), 1), last - 1) }
}

pub fn Reel.is_at_latest(self) -> Bool { @earlier is none }

pub fn Reel.shown(self) -> read Still {
  claim identical(result.trip, @recording.history[@moment()].trip)
  claim result.pull == @recording.history[@moment()].pull

  if @earlier is some(past) { past.still } else { @recording.latest }
}

// The new bags, if the bin has been repacked at the moment that's shown.
fn Reel.repacked(self) -> read Bags? {
  if @earlier is some(past) { past.repacked } else { @repacked_at_latest }
}

// The bags that the page lists.
pub fn Reel.bags(self) -> Bags {
  claim @repacked() is not none or result == @recording.history[@moment()].bags

  @repacked() else @shown().bags
}

// The trip as the page shows it.
pub fn Reel.trip_with(self, chosen: Pull) -> Tow {
  spec recorded = @shown().trip
  claim result.differs_only_in_load_and_handle(recorded) and is_listed(result, @bags())
  claim if @repacked() is none {
    identical(result.bin.load, recorded.bin.load)
  } else {
    result.bin.load.is_centered()
  }

  @shown().trip_with(@repacked(), chosen)
}

pub fn Reel.repack(edit self, bags: Bags) {
  require @shown().trip.bin.is_at_rest()

  // It leaves the recording alone, so it can't make the trip practice.
  claim @repacked() == bags and @moment() == old @moment() and identical(@shown(), old @shown())
  claim identical(@recording, old @recording) and identical(@try_before, old @try_before)

  if edit @earlier is some(past) { past.repacked = bags } else { @repacked_at_latest = bags }
}

pub fn Reel.look_at(edit self, moment: Size) {
  require moment <= @recording.length()

  claim @moment() == moment and identical(@shown(), @recording.history[moment])
  claim @is_at_latest() or @repacked() is none
  claim identical(self, Reel { ..old self, earlier: @earlier })

  @earlier = if moment < @recording.length() {
    Earlier { moment, still: @recording.at(moment) }
  } else {
    none
  }
}

// Shows the recording's next tick, and returns the noises that it made. The echoes fade by `lapse`,
// and not as they first did, so that one that was followed by parked time is still seen.
pub fn Reel.replay(edit self, lapse: Size) -> List<Noise> {
  require not @is_at_latest()

  claim @moment() == old @moment() + 1
  claim @is_at_latest() or @repacked() is none
  claim identical(self, Reel { ..old self, earlier: @earlier })

  // Each landing that it passes is one clack, and nothing else is.
  claim result.count(noise => noise is :clack(_))
    == @shown().trip.clacks() - old @shown().trip.clacks()

  Earlier { moment, still, .. } = @earlier.take() else panic("it isn't at the latest moment")
  var next = still
  noises = next.advance(Cue { ..@recording.cues[moment], lapse })
  if moment + 1 < @recording.length() { @earlier = Earlier { moment: moment + 1, still: next } }
  noises
}

// Makes the moment that's shown the latest.
pub fn Reel.discard_what_followed(edit self) {
  claim @is_at_latest() and @moment() == old @moment() and @repacked() == old @repacked()
  claim identical(@recording.history, (old @recording.history)[..@moment() + 1])
  claim @recording.is_practice == (old @recording.is_practice or not old @is_at_latest())
  claim if old @is_at_latest() {
    identical(self, old self)
  } else {
    is_whole(@try_before, old @recording)
  }

  past = @earlier.take() else return
  @try_before = Frozen.of(@recording)
  @recording.cut(past.moment)
  @repacked_at_latest = past.repacked
}

pub fn Reel.start_over(edit self, start: Still) {
  claim identical(@recording.history, [start]) and not @recording.is_practice
  claim @bags() == start.bags and @repacked() is none
  claim if old @recording.length() == 0 {
    identical(@try_before, old @try_before)
  } else {
    is_whole(@try_before, old @recording)
  }

  @earlier = none
  @repacked_at_latest = none
  ended = replace(edit @recording, Recording(start))
  if ended.length() > 0 { @try_before = Frozen.of(ended) }
}

spec fn is_whole(kept: Frozen<Recording>?, made: Recording) -> Bool {
  kept is some(it) and identical(it.value, made)
}

// Moves the trip on by a new tick, and returns the noises that it makes.
pub fn Reel.tow(edit self, chosen: Pull, is_held: Bool, lapse: Size) -> List<Noise> {
  require @is_at_latest()

  spec cue = Cue { pull: chosen, is_held, lapse, repacked: old @repacked_at_latest }
  claim @is_at_latest() and @recording.cues == old @recording.cues + [cue]
  claim identical(@recording.history, old @recording.history + [@shown()])
  claim @recording.is_practice == old @recording.is_practice

  // The bin goes on with the bags that were listed, and a repack is used just once.
  claim @bags() == old @bags() and @repacked() is none
  claim identical(@try_before, old @try_before)

  @recording.add(Cue { pull: chosen, is_held, lapse, repacked: @repacked_at_latest.take() })
}
