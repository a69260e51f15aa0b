// The bin's lid, which a hard landing throws open. Its claps are its own, and aren't clacks.

// A landing with less spin than this, in radians a second, doesn't lift the lid.
const least_jolt = 0.7
const widest = 1.9

// `angle` is how far open it is, in radians, and `spin` is how fast it's opening.
pub data Lid { angle: F64 = 0.0, spin: F64 = 0.0, claps: Size = 0 }

pub fn Lid.is_shut(self) -> Bool { @angle == 0.0 and @spin == 0.0 }

pub fn Lid.jolt(edit self, strength: F64) {
  if strength >= least_jolt { @spin = max(@spin, 3.2 * strength) }
}

// `uprightness` is 1 for a bin that stands straight. The further it leans, the lazier its lid.
pub fn Lid.swing(edit self, uprightness: F64, seconds: F64) {
  if @is_shut() { return }
  @spin -= (14.0 + 16.0 * uprightness) * seconds
  @angle = min(@angle + @spin * seconds, widest)
  if @angle <= 0.0 { self = Lid { claps: @claps + 1 } }
}
