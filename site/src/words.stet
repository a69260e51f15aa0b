// How the page words its figures.
import ./rules/lane
import ./rules/tow { Tow }
import ./rules/waddle { Comparison, Tilt, Trend }

// A whole number of tenths, such as 65, as "6.5".
pub fn tenths(count: Size) -> Text { "{count / 10}.{count % 10}" }

pub fn degrees(tilt: Tilt) -> Text { "{tenths(tilt)}°" }

pub table trend(it: Trend) -> Str {
  :growing => "Growing"
  :steady  => "Steady"
  :uneven  => "Uneven"
  :fading  => "Fading"
}

// The tilts that a verdict comes from, in order.
pub fn tilts(rocks: Comparison) -> Text {
  last_two = "{degrees(rocks.earlier)}, then {degrees(rocks.later)}"
  if rocks.earliest is some(tilt) { "{degrees(tilt)}, {last_two}" } else { last_two }
}

pub fn outcome(trip: Tow) -> Text {
  meters = trip.bin.along.to_fixed(0)
  match trip.ending() {
    some(:arrived) => "Arrived"
    some(:toppled) => "Spilled at {meters} m"
    none => "Stopped at {meters} m"
  }
}

table obstacle(it: lane.Obstacle) -> Str {
  :curb    => "Curb"
  :pothole => "Pothole"
  :drain   => "Drain"
  :cobble  => "Cobbles"
}

// The camera looks backward, so the page says what's coming.
pub fn ahead(along: F64) -> Text {
  if along >= lane.length { return "End of the lane" }
  next = lane.bumps_between(along, lane.length).first()
  (name, place) = if next is some(bump) {
    (obstacle(bump.obstacle), bump.along)
  } else {
    ("Finish", lane.length)
  }

  "{name} in {(place - along).ceil().to_fixed(0)} m"
}

expect degrees(0) == "0.0°" and degrees(205) == "20.5°"

expect Trend.all.map(it => Text(trend(it))) == ["Growing", "Steady", "Uneven", "Fading"]

expect ahead(0.0) == "Curb in 4 m"
  and ahead(4.0) == "Drain in 8 m"
  and ahead(29.4) == "Pothole in 1 m"

expect ahead(55.0) == "Finish in 5 m" and ahead(60.0) == "End of the lane"
