// The lane that the bin is towed along. Lengths are in meters. `along` runs from the garden gate to
// the truck, and `across` runs to the left of the lane's middle.

pub const length = 60.0
pub const curb_height = 0.1

// The curbs cross the lane on a slant, so one wheel always meets them before the other.
pub const curb_slant = 0.45

// The bin's wheels, as someone who follows it sees them. The sign is that of `across`.
pub table Side | sign: F64 {
  left         | 1.0
  right        | -1.0
}

pub type Surface = paving | cobbles
pub data Stretch { surface: Surface, from: F64, to: F64 }

// Paving stands a curb's height above the rest. Asphalt fills the gaps between these stretches.
pub const stretches: List<Stretch> = [
  Stretch { surface: :paving, from: -12.0, to: 4.0 },
  Stretch { surface: :cobbles, from: 17.0, to: 25.0 },
  Stretch { surface: :paving, from: 37.0, to: 42.0 },
  Stretch { surface: :cobbles, from: 48.0, to: 53.0 },
]

// How hard each thing knocks a wheel, as the spin in radians a second that it gives a bin of
// ordinary weight at one meter a second.
pub table Obstacle | force: F64 {
  curb             | 0.8
  pothole          | 0.7
  drain            | 0.5
  cobble           | 0.42
}

// Something that knocks the wheel on one side upward.
pub data Bump { obstacle: Obstacle, along: F64, side: Side }

pub const bumps: List<Bump> = [
  Bump { obstacle: :curb, along: 4.0, side: :left },
  Bump { obstacle: :drain, along: 11.5, side: :right },
  Bump { obstacle: :cobble, along: 17.4, side: :left },
  Bump { obstacle: :cobble, along: 18.5, side: :right },
  Bump { obstacle: :cobble, along: 19.2, side: :right },
  Bump { obstacle: :cobble, along: 20.4, side: :left },
  Bump { obstacle: :cobble, along: 21.3, side: :right },
  Bump { obstacle: :cobble, along: 22.1, side: :left },
  Bump { obstacle: :cobble, along: 23.4, side: :left },
  Bump { obstacle: :cobble, along: 24.5, side: :right },
  Bump { obstacle: :pothole, along: 29.5, side: :left },
  Bump { obstacle: :curb, along: 37.0, side: :right },
  Bump { obstacle: :curb, along: 42.0, side: :left },
  Bump { obstacle: :cobble, along: 48.5, side: :right },
  Bump { obstacle: :cobble, along: 49.4, side: :left },
  Bump { obstacle: :cobble, along: 50.6, side: :right },
  Bump { obstacle: :cobble, along: 51.3, side: :left },
  Bump { obstacle: :cobble, along: 52.5, side: :left },
]

// The bumps that a bin meets as it rolls on from `from` to `to`.
pub fn bumps_between(from: F64, to: F64) -> List<Bump> {
  bumps.filter(bump => from < bump.along <= to)
}

// The height of the ground. A wheel is round, so it takes a little way to roll over a curb.
pub fn height_at(along: F64, across: F64) -> F64 {
  rolling_distance = 0.16
  square_on = along - across * curb_slant
  var height = 0.0
  for stretch in stretches {
    if stretch.surface != :paving { continue }
    outside = max(stretch.from - square_on, square_on - stretch.to)
    height += curb_height * (1.0 - outside / rolling_distance).clamp(0.0, 1.0)
  }

  height
}
