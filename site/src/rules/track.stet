// The track that one wheel leaves, and the count of its landings.

// A place on the ground, in millimeters.
pub data Spot { along: Int, across: Int }

// A track is drawn by joining each mark to the one before it, unless it starts a new dash.
pub data Mark { spot: Spot, tick: Size, starts_dash: Bool }

// Inside a dash, marks are kept about this far apart, in millimeters.
const mark_spacing = 50

// `history` has where the wheel touched the ground at each tick, or none if it was in the air. It
// exists only for the proofs, and takes no memory.
pub type Track {
  pub readonly marks: List<Mark>,
  pub readonly clacks: Size,
  pub readonly is_down: Bool,
  pub readonly history: ProofOnly<List<Spot?>>,
  ticks: Size,
}
  claim @ticks == @history.size and @ticks > 0 and @marks.size > 0 and @marks[0].starts_dash
  claim @is_down == (@history[@ticks - 1] is not none)
  claim if @is_down { @marks[@marks.size - 1].tick == @ticks - 1 }
  // Every mark is where the wheel really touched the ground.
  claim every mark in @marks { mark.tick < @ticks and @history[mark.tick] == mark.spot }
  // Two marks are joined only if the wheel was down all the way from one to the other.
  claim every i in 1..@marks.size {
    @marks[i].starts_dash or stayed_down(@history, @marks[i - 1].tick, @marks[i].tick)
  }
  // Nothing is left out: the track starts at the start, and has a gap only where the wheel was up.
  claim @marks[0].tick == 0
  claim every i in 1..@marks.size {
    not @marks[i].starts_dash or stayed_up(@history, @marks[i - 1].tick + 1, @marks[i].tick)
  }
  claim @is_down or stayed_up(@history, @marks[@marks.size - 1].tick + 1, @ticks)
  // There's exactly one clack for each landing, and a new dash for each clack.
  claim @clacks == landings(@history)
  claim @marks.count(mark => mark.starts_dash) == @clacks + 1

spec fn stayed_down(history: [Spot?], from: Int, to: Int) -> Bool {
  0 <= from < to < history.size and every tick in from..=to { history[tick] is not none }
}

// From `from` until just before `to`, which is at least one tick.
spec fn stayed_up(history: [Spot?], from: Int, to: Int) -> Bool {
  0 <= from < to <= history.size and every tick in from..to { history[tick] is none }
}

// A landing is a tick on the ground that follows one in the air.
pub spec fn landings(history: [Spot?]) -> Int {
  last = history.size - 1
  if last < 1 { return 0 }
  is_landing = history[last - 1] is none and history[last] is not none
  landings(history[..last]) + (if is_landing { 1 } else { 0 })
}

// A wheel starts on the ground, which isn't a landing.
pub fn Track.new(start: Spot) -> Track {
  claim result.history == [some(start)] and result.clacks == 0

  Track {
    marks: [Mark { spot: start, tick: 0, starts_dash: true }],
    clacks: 0,
    is_down: true,
    history: proof_only([some(start)]),
    ticks: 1,
  }
}

// Records one tick. `contact` is where the wheel touches the ground, or none if it's in the air.
pub fn Track.record(edit self, contact: Spot?) {
  claim @history == old @history + [contact]
  claim @is_down == (contact is not none)
  claim @clacks == old @clacks + (if @is_down and not old @is_down { 1 } else { 0 })

  // The track reaches right up to a wheel that's down, and one that's up leaves it as it was.
  claim if contact is some(spot) { @marks[@marks.size - 1].spot == spot }
  claim if contact is none { @marks == old @marks }

  if contact is some(spot) {
    is_landing = not @is_down
    if is_landing { @clacks += 1 }
    if not is_landing and ends_in_short_step(@marks) { _ = @marks.pop() }
    @marks.push(Mark { spot, tick: @ticks, starts_dash: is_landing })
  }

  @is_down = contact is not none
  @history = proof_only(@history + [contact])
  @ticks += 1
}

// The lines to draw. Each runs from a landing, or the start, to where the wheel next lifted.
pub fn Track.dashes(self) -> List<List<Spot>> {
  claim result.size == @clacks + 1
  claim result.flat_map(dash => copy dash) == @marks.map(mark => mark.spot)

  // A line is only ever drawn between two marks that are next to each other, and joined.
  claim every dash in result {
    every k in 1..dash.size { are_joined(@marks, dash[k - 1], dash[k]) }
  }

  var dashes = List<List<Spot>>()
  for at, mark in @marks {
    invariant dashes.size == @marks[..at].count(it => it.starts_dash)
    invariant dashes.flat_map(dash => copy dash) == @marks[..at].map(it => it.spot)
    invariant at == 0 or (dashes.size > 0 and dashes[dashes.size - 1].last() == @marks[at - 1].spot)

    if mark.starts_dash { dashes.push([]) }
    dashes[dashes.size - 1].push(mark.spot)
  }

  dashes
}

spec fn are_joined(marks: [Mark], from: Spot, to: Spot) -> Bool {
  any i in 1..marks.size {
    not marks[i].starts_dash and marks[i - 1].spot == from and marks[i].spot == to
  }
}

// Whether the last mark is so close to the one before that the next can take its place. That keeps
// a track small, however long the bin stands or creeps.
fn ends_in_short_step(marks: [Mark]) -> Bool {
  [.., before, last] = marks else return false
  not last.starts_dash and last.spot.along - before.spot.along < mark_spacing
}
