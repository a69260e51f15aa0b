// The ripple, and the word, that show each clack for a moment.
import browser
import ../rules/bin { Bin }
import ../rules/waddle { Lean }
import ./brush { Brush, puddle }
import ./camera { Point, at }
import ./pose { on_ground }
import ./trails

pub const lifetime = 0.7

// `age` is in seconds.
pub data Echo { place: Point, peak: Lean, age: F64 = 0.0 }

// The echo of a wheel that has just landed from this peak.
pub fn Echo.of(peak: Lean, landed: Bin) -> Echo {
  // An echo is never put at a wheel that's in the air.
  proved require landed.touches(peak.side)

  spec wheel = landed.wheel_place(peak.side)
  claim identical((result.place.x, result.place.y), wheel)
  claim result.peak == peak and result.age == 0.0

  (along, across) = landed.wheel_place(peak.side)
  Echo { place: on_ground(along, across), peak }
}

// How much of its life the echo has used up, from 0 to 1.
fn Echo.spent(self) -> F64 { @age / lifetime }

fn Echo.loudness(self) -> F64 { min(F64(@peak.tilt) / 150.0, 1.0) }

pub fn Echo.paint_ripple(self, brush: Brush) {
  pen = brush.pen
  pen.global_alpha = 1.0 - @spent()
  pen.begin_path()
  brush.outline(puddle(@place, 0.05 + (0.08 + 0.25 * @loudness()) * @spent().sqrt()))
  pen.close_path()
  pen.line_width = 1.5
  pen.stroke_style = trails.ink(@peak.side)
  pen.stroke()
  pen.global_alpha = 1
}

pub fn Echo.paint_word(self, brush: Brush) {
  // The smallest rocks come too quickly for a word each.
  if @peak.tilt < 20 { return }

  place = @place + at(0.0, @peak.side.sign * 0.36, 0.05 + 0.2 * @spent())
  if not brush.camera.sees(place) { return }
  (x, y) = brush.camera.project(place)
  pen = brush.pen
  pen.global_alpha = 1.0 - @spent() * @spent()

  // A browser sets type far faster at a size that it has seen before.
  size = ((0.1 + 0.08 * @loudness()) * brush.camera.scale(place)).round()
  pen.font = "italic bold {size}px Georgia, serif"
  pen.text_align = :center
  pen.fill_style = trails.ink(@peak.side)
  pen.fill_text("clack", x, y)
  pen.global_alpha = 1
}
