import ./rules/load { Load, first_load }
import ./rules/pull { Pull }
import ./rules/tow { Spell, Spells, Tow }
import ./still { Bags, PackedBag }

// This gets a waddle going, so that the spells after it have something to change.
pub const opening = Spell { pull: Pull { pace: 80, handle: 100 }, is_held: true, ticks: 700 }

pub fn cues_of(spells: [Spell]) -> List<Cue> {
  spells.flat_map(spell => List.filled(spell.ticks, Cue {
    pull: spell.pull,
    is_held: spell.is_held,
    lapse: 1,
  }))
}

// The page's list for this load.
pub fn packed(stack: Load) -> Bags {
  List.filled_by(stack.bags.size, id => PackedBag { id, weight: stack.bags[id].weight }).reversed()
}

// A trip that was never recorded, made as the page made one before it could rewind.
fn towed_plainly(cues: [Cue]) -> Tow {
  var plain = Tow(first_load, opening.pull), chosen = opening.pull
  for cue in cues {
    if cue.pull != chosen { plain.rest_handle(cue.pull) }
    chosen = cue.pull
    plain.tick(chosen, cue.is_held)
  }

  plain
}

pub fn is_same_trip(a: Tow, b: Tow) -> Bool {
  a.bin == b.bin
    and (a.left.marks, a.right.marks) == (b.left.marks, b.right.marks)
    and (a.gauge.rocks, a.gauge.verdict()) == (b.gauge.rocks, b.gauge.verdict())
    and (a.clacks(), a.time_in_tenths()) == (b.clacks(), b.time_in_tenths())
}

fn recorded(cues: [Cue]) -> Recording {
  var made = Recording(Still.at_gate(packed(first_load), opening.pull))
  for cue in cues { _ = made.add(cue) }
  made
}

test "a moment on either side of a bookmark is as it was, echoes and all" {
  cues = cues_of([opening, Spell { ..opening, is_held: false }])
  tick = each(0, 1, 239, 240, 241, 719, 720, 1399, 1400)
  (found, then) = (recorded(cues).at(tick), recorded(cues[..tick]).latest)
  expect is_same_trip(found.trip, towed_plainly(cues[..tick]))
  expect found.pull == then.pull and found.echoes == then.echoes
  if tick == 720 { expect not found.echoes.is_empty() }
}

test "a handle that was moved while the bin was parked is moved in the recording too" {
  (high, low) = (Pull { pace: 30, handle: 105 }, Pull { pace: 30, handle: 60 })
  made = recorded(cues_of([
    Spell { pull: high, is_held: true, ticks: 10 },
    Spell { pull: high, is_held: false, ticks: 10 },
    Spell { pull: low, is_held: true, ticks: 10 },
  ]))

  expect made.at(20).trip.bin.handle == 1.05 and made.at(21).trip.bin.handle == 0.6
}

test "a trip that's cut anywhere and towed on is one that was pulled that way the first time" (
  first: Spells,
  second: Spells,
  back: u16,
) {
  set_time_limit(120s)
  (discarded, added) = (cues_of([opening] + first), cues_of(second))
  tick = discarded.size - 1 - back % discarded.size
  var made = recorded(discarded)
  made.cut(tick)
  for cue in added { _ = made.add(cue) }

  cues = discarded[..tick] + added
  expect made.length() == cues.size and is_same_trip(made.latest.trip, towed_plainly(cues))
  changes =
    List.filled_by(cues.size, i => i).filter(i => i == 0 or cues[i].pull != cues[i - 1].pull)
  expect made.settings
    == changes.map(i => Setting { moment: i, along: made.at(i).trip.bin.along, pull: cues[i].pull })
  middle = tick + added.size / 2
  expect is_same_trip(made.at(middle).trip, towed_plainly(cues[..middle]))
}

test "a place that the bin was parked at picks the step at which it first got there" {
  made = recorded(cues_of([
    Spell { ..opening, ticks: 48 },
    Spell { ..opening, is_held: false, ticks: 96 },
    Spell { ..opening, ticks: 50 },
  ]))

  // From 0.4 m/s it takes 28 ticks to stop, which is within the fourth step.
  parked_at = made.at(144).trip.bin.along
  expect made.step_at(parked_at) == 4 and made.step_at(parked_at + 0.0001) == 7
  expect made.step_at(-1.0) == 0 and made.step_at(0.0) == 0 and made.step_at(50.0) == 9
  expect (made.moment_of(8), made.moment_of(9)) == (192, 194)
}

const top_heavy = Load.from_the_bottom([:light, :heavy, :heavy])

// Tows into a waddle, lets go until the bin stands, and then tows on with other bags.
fn repacked_on_the_way() -> (Recording, Size) {
  var made = recorded(cues_of([opening]))
  while not made.latest.trip.bin.is_at_rest() {
    _ = made.add(Cue { pull: opening.pull, is_held: false, lapse: 1 })
  }

  parked = made.length()
  _ = made.add(Cue { pull: opening.pull, is_held: true, lapse: 1, repacked: packed(top_heavy) })
  for cue in cues_of([opening]) { _ = made.add(cue) }
  (made, parked)
}

test "each moment has the bags that the bin came there with" {
  (made, parked) = repacked_on_the_way()
  for tick in [0, parked, parked + 1, parked + 300, made.length()] {
    stack = if tick <= parked { first_load } else { top_heavy }
    found = made.at(tick)
    expect found.bags == packed(stack)
    expect found.trip.bin.load.bags.map(bag => bag.weight) == stack.bags.map(bag => bag.weight)
  }

  expect not made.is_practice and is_same_trip(made.at(made.length()).trip, made.latest.trip)
}

test "a repack is discarded with the rest of what followed" {
  (whole, parked) = repacked_on_the_way()
  var made = whole
  made.cut(parked - each(0, 100))
  cues = made.cues + cues_of([opening])
  for cue in cues_of([opening]) { _ = made.add(cue) }
  expect made.latest.bags == packed(first_load)
    and is_same_trip(made.latest.trip, towed_plainly(cues))
}

test "a bin that's moving keeps its bags, whatever a tick is given" {
  cues = cues_of([opening])
  var made = recorded(cues[..1])
  for cue in cues[1..] { _ = made.add(Cue { ..cue, repacked: packed(top_heavy) }) }
  expect made.latest.bags == packed(first_load)
    and is_same_trip(made.latest.trip, towed_plainly(cues))
}
