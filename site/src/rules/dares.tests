import ./load { Load, first_load }
import ./pull { Pull }
import ./tow { trip }

test "every dare can be won" {
  expect won_by(trip(Load.from_the_bottom([:heavy, :heavy, :light, :light]), Pull {
    pace: 90,
    handle: 60,
  })) == [:deliver, :tiptoe]

  expect won_by(trip(first_load, Pull { pace: 90, handle: 95 }))
    == [:deliver, :dance, :brink, :chorus]
}

test "a near miss wins nothing more" {
  // The first wakes nobody but takes 29 s, and the second is quick but wakes three houses.
  expect won_by(trip(first_load, Pull { pace: 75, handle: 90 })) == [:deliver]
  expect won_by(trip(first_load, Pull { pace: 90, handle: 60 })) == [:deliver]

  // This wakes eight houses, and comes back from 24.3°.
  expect won_by(trip(Load.from_the_bottom([:light, :heavy, :light, :heavy]), Pull {
    pace: 50,
    handle: 105,
  })) == [:deliver, :dance]
}

test "a trip that's unfinished, or ends in a fall, wins nothing" {
  pull = Pull { pace: 80, handle: 105 }
  expect won_by(Tow(first_load, pull)).is_empty() and won_by(trip(first_load, pull)).is_empty()
}
