// The recording of a trip. It keeps what each tick was given, and works out an earlier moment by
// running those ticks again from the nearest bookmark.
//
// A tick moves the trip on from one moment to the next. A moment is numbered by how many ticks came
// before it.
import ./rules/bin { ticks_a_second }
import ./rules/dares { Dare }
import ./rules/pull { Pull }
import ./sound { Noise }
import ./still { Cue, Still, bags_after, towed }

// There's a bookmark for each second, so going back costs the same however long the trip is.
const bookmark_spacing = ticks_a_second

// A moment is picked in steps of a tenth of a second.
pub const ticks_a_step = ticks_a_second / 10

// A pull that was set at this moment, with the bin this many meters along.
pub data Setting { moment: Size, along: F64, pull: Pull }

// `history` has each moment as it was when it was the latest. It exists only for the proofs.
// `places` has how far the bin had got at each, in meters. `settings` has the first pull, and each
// change to it.
pub type Recording {
  pub readonly cues: List<Cue>,
  pub readonly settings: List<Setting> = [],
  pub readonly latest: Still,
  pub readonly is_practice: Bool = false,
  pub readonly history: ProofOnly<List<Still>>,
  places: List<F64>,
  bookmarks: List<Frozen<Still>>,
}
  claim @history.size == @cues.size + 1 and identical(@latest, @history[@cues.size])
  // Each moment follows from the one before it and its cue, and from nothing else.
  claim every tick, cue in @cues { identical(@history[tick + 1], @history[tick].advanced(cue)) }
  claim every tick, cue in @cues {
    identical(
      @history[tick + 1].trip,
      towed(@history[tick].trip, cue.repacked, cue.pull, cue.is_held),
    ) and @history[tick + 1].pull == cue.pull
  }
  claim every tick, cue in @cues { @history[tick + 1].bags == bags_after(@history[tick], cue) }
  // Said without the cues: no bag is added, taken out or reordered while the bin is moving.
  claim every tick in 0..@cues.size {
    @history[tick].trip.bin.is_at_rest()
      or @history[tick + 1].trip.bin.load.weights() == @history[tick].trip.bin.load.weights()
  }
  claim @places.size == @history.size
  claim every moment, place in @places { identical(place, @history[moment].trip.bin.along) }
  claim @bookmarks.size == @cues.size / bookmark_spacing + 1
  claim every i, bookmark in @bookmarks {
    identical(bookmark.value, @history[i * bookmark_spacing])
  }

pub fn Recording.new(start: Still) -> Recording {
  claim identical(result.history, [start]) and not result.is_practice

  Recording {
    cues: [],
    latest: start,
    history: proof_only([start]),
    places: [start.trip.bin.along],
    bookmarks: [Frozen.of(start)],
  }
}

// The latest moment, in ticks from the start.
pub fn Recording.length(self) -> Size { @cues.size }

// The last step is the latest moment, so it may be a short one.
pub fn Recording.last_step(self) -> Size { @length().ceil_div(ticks_a_step) }

pub fn Recording.moment_of(self, step: Size) -> Size {
  claim result == (if step < @last_step() { step * 24 } else { @length() })

  min(step * ticks_a_step, @length())
}

// The first step at which the bin had got this far, or else the last.
pub fn Recording.step_at(self, along: F64) -> Size {
  claim result == @last_step()
    or (result < @last_step() and @history[result * 24].trip.bin.along >= along)
  claim every step in 0..result { not (@history[step * 24].trip.bin.along >= along) }

  for step in 0..@last_step() {
    if @places[step * ticks_a_step] >= along { return step }
  }

  @last_step()
}

// Moves the trip on by one tick, and returns the noises that it makes.
pub fn Recording.add(edit self, cue: Cue) -> List<Noise> {
  claim @cues == old @cues + [cue] and @is_practice == old @is_practice
  claim identical(@history, old @history + [@latest])

  if @settings.last()?.pull != cue.pull {
    @settings.push(Setting { moment: @length(), along: @latest.trip.bin.along, pull: cue.pull })
  }

  noises = @latest.advance(cue)
  @cues.push(cue)
  @places.push(@latest.trip.bin.along)
  @history = proof_only(@history + [@latest])
  if @cues.size % bookmark_spacing == 0 { @bookmarks.push(Frozen.of(@latest)) }
  noises
}

// The trip as it was at this moment.
pub fn Recording.at(self, moment: Size) -> Still {
  require moment <= @cues.size

  claim identical(result, @history[moment])

  nearest = moment / bookmark_spacing
  var found = copy @bookmarks[nearest].value
  for passed in nearest * bookmark_spacing..moment {
    invariant identical(found, @history[passed])

    _ = found.advance(@cues[passed])
  }

  found
}

// Discards all that followed this moment, which makes the trip practice.
pub fn Recording.cut(edit self, moment: Size) {
  require moment < @cues.size

  claim @cues == (old @cues)[..moment] and @is_practice
  claim identical(@history, (old @history)[..moment + 1])

  @latest = @at(moment)
  @is_practice = true
  @cues.truncate(moment)
  @settings.retain(setting => setting.moment < moment)
  @places.truncate(moment + 1)
  @bookmarks.truncate(moment / bookmark_spacing + 1)
  @history = proof_only(@history[..moment + 1])
}

pub fn Recording.dares_won(self) -> List<Dare> {
  claim if @is_practice { result.is_empty() } else { result == dares.won_by(@latest.trip) }

  if @is_practice { [] } else { dares.won_by(@latest.trip) }
}

// However two recordings were cut and added to, the same start and cues give the same trip.
pub proof fn same_pulling_gives_the_same_trip(first: Recording, second: Recording, moment: Size) {
  require identical(first.history[0], second.history[0])
  require moment <= first.cues.size and moment <= second.cues.size
  require first.cues[..moment] == second.cues[..moment]
  claim identical(first.history[moment], second.history[moment])

  if moment > 0 { same_pulling_gives_the_same_trip(first, second, moment - 1) }
}
