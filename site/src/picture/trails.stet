// The wheels' tracks on the ground.
import browser
import ../rules/lane { Side }
import ../rules/track { Spot, Track }
import ./brush { Brush }
import ./camera { Point, at }
import ./pose { on_ground }

pub table ink(side: Side) -> Str {
  :left  => "#7fe3f0"
  :right => "#ffc46b"
}

pub fn place_of(spot: Spot) -> Point {
  on_ground(F64(spot.along) / 1000.0, F64(spot.across) / 1000.0)
}

// Each dash is a ribbon as wide as a tire, whose ends are cut square at its first and last marks.
// `from` is the curb at which to begin.
pub fn paint(brush: Brush, wheel: Track, side: Side, from: F64) {
  edge = at(0.0, 0.028)
  brush.pen.begin_path()
  for dash in wheel.dashes() {
    middle = dash.map(place_of).filter(it => it.x - it.y * lane.curb_slant >= from)
    brush.outline(middle.map(it => it + edge) + middle.reversed().map(it => it - edge))
  }

  brush.fill(ink(side))
}
