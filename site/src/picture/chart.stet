// The chart of a trip: the lane from above, with both tracks, and a bar for each rock's tilt.
// Under the lane is the pull that was set along it. The try before is drawn in thin, pale lines.
import browser
import math { tau }
import ../recording { Recording, Setting }
import ../reel { Reel }
import ../rules/bin { half_track, past_saving }
import ../rules/lane { Side }
import ../rules/pull { Pull }
import ../rules/tow { Tow }
import ../rules/waddle { Gauge, Lean, Tilt, Trend }
import ./trails

// The chart begins a little before the gate, and leaves room to stop after the finish.
const first_meter = -1.0
const meters = 66.0

// These are in pixels. Widths across the lane are stretched, so that the two tracks stand apart.
const row_height = 160.0
const lane_height = 104.0
const strip_height = 24.0
const lane_edge = 15.0
const bar_foot = lane_edge + 1.0
const pixels_across = 28.0
const pixels_a_degree = 0.7

// What came after the moment that's shown is painted this faintly.
const dimness = 0.3

const label_font = "11px system-ui, sans-serif"
const before_ink = "#efe9f5"

// Each part of the pull has a strip, whose `top` is in pixels below the middle of the lane.
table Strip | top: F64 | ink: Str {
  pace      | 52.0     | "#7fa8ff"
  handle    | 79.0     | "#e58fe0"
}

// A strip spans its slider's range, and keeps its line a little way in from each edge.
fn Strip.y(self, chosen: Pull) -> F64 {
  share = match self {
    :pace => F64(chosen.pace - pull.slowest) / F64(pull.fastest - pull.slowest)
    :handle => F64(chosen.handle - pull.lowest) / F64(pull.highest - pull.lowest)
  }

  @top + 3.0 + (1.0 - share) * (strip_height - 6.0)
}

// A rock that's uneven, or has none before it to compare with, is drawn like a steady one.
table bar_color(trend: Trend?) -> Str {
  some(:growing) => "#ff8f7d"
  some(:fading)  => "#8fe8b4"
  else           => "#c3bbdc"
}

// On a tall, narrow canvas, the lane wraps into several rows, like a line of music.
pub fn paint(pen: CanvasRenderingContext2D, width: F64, height: F64, reel: Reel) {
  rows = count_rows(height)
  chart = Chart { pen, scale: width * F64(rows) / meters }
  (shown, latest) = (reel.shown().trip, reel.recording.latest.trip)
  settings = reel.recording.settings
  for row in 0..rows {
    pen.save()
    pen.translate(-width * F64(row), height * F64(row) / F64(rows) + lane_height / 2.0)
    chart.paint_lane()
    for strip in Strip.all { chart.paint_strip(strip) }
    if reel.try_before is some(before) { chart.paint_outlines(before.latest.trip.gauge) }

    // What's shown is painted over the whole trip, which leaves only what came later dim.
    if not reel.is_at_latest() {
      pen.global_alpha = dimness
      chart.paint_trip(latest, settings)
      pen.global_alpha = 1
    }

    chart.paint_trip(shown, settings.filter(setting => setting.moment < reel.moment()))
    if reel.try_before is some(before) { chart.paint_try_before(before.value) }
    chart.paint_dot(shown.bin.along, 0.0, 4.0, "#ffffff")
    pen.restore()
  }
}

// How far along the lane a point of the canvas is, in meters.
pub fn along_at(x: F64, y: F64, width: F64, height: F64) -> F64 {
  rows = count_rows(height)
  row = (y / height * F64(rows)).to_int_clamped(0, rows - 1)
  first_meter + (F64(row) + x / width) * meters / F64(rows)
}

fn count_rows(height: F64) -> Int { (height / row_height).round().to_int_clamped(1, 4) }

// The pen's y is 0 down the middle of the lane. `scale` is in pixels to a meter along it.
data Chart { pen: CanvasRenderingContext2D, scale: F64 }

fn Chart.x(self, along: F64) -> F64 { (along - first_meter) * @scale }

fn Chart.paint_band(self, from: F64, to: F64, color: Str) {
  @pen.fill_style = color
  @pen.fill_rect(@x(from), -lane_edge, (to - from) * @scale, 2.0 * lane_edge)
}

fn Chart.paint_dot(self, along: F64, across: F64, radius: F64, color: Str) {
  @pen.begin_path()
  @pen.arc(@x(along), -across * pixels_across, radius, 0, tau)
  @pen.fill_style = color
  @pen.fill()
}

fn Chart.paint_label(self, along: F64, label: Str) {
  @pen.font = label_font
  @pen.text_align = :center
  @pen.fill_style = "#a59cc6"
  @pen.fill_text(label, @x(along), lane_height / 2.0 - 6.0)
}

fn Chart.paint_lane(self) {
  @paint_band(first_meter, first_meter + meters, "#171429")
  for stretch in lane.stretches {
    from = max(stretch.from, first_meter)
    @paint_band(from, stretch.to, if stretch.surface == :paving { "#4d4468" } else { "#363050" })
    @paint_label((from + stretch.to) / 2.0, stretch.surface.name)
  }

  for bump in lane.bumps {
    @paint_dot(bump.along, bump.side.sign * half_track, 1.0 + 3.0 * bump.obstacle.force, "#7d739f")
    if bump.obstacle is :drain | :pothole { @paint_label(bump.along, bump.obstacle.name) }
  }

  @paint_band(lane.length, lane.length + 0.2, "#d9c8c4")
  @paint_label(lane.length, "finish")
}

fn Chart.paint_strip(self, strip: Strip) {
  end = @x(first_meter + meters)
  @pen.fill_style = "#171429"
  @pen.fill_rect(0, strip.top, end, strip_height)
  @pen.font = label_font
  @pen.text_align = :right
  @pen.fill_style = strip.ink
  @pen.fill_text(strip.name, end - 3.0, strip.top + 16.0)
}

fn Chart.paint_trip(self, trip: Tow, settings: [Setting]) {
  for side in Side.all { @paint_track(trip, side) }
  @paint_bars(trip.gauge)
  for strip in Strip.all { @paint_pull(strip, settings, trip.bin.along, 3.0, strip.ink) }
}

// This goes over the trip, so that it's seen where the two tries were pulled alike.
fn Chart.paint_try_before(self, before: Recording) {
  trip = before.latest.trip
  @pen.set_line_dash([4.0, 4.0])
  for strip in Strip.all {
    @paint_pull(strip, before.settings, trip.bin.along, 1.5, before_ink)
  }

  @pen.set_line_dash(List<F64>())
  if trip.ending() == :toppled { @paint_cross(trip.bin.along) }
}

// The line steps up or down where the pull was changed, and ends at `to`.
fn Chart.paint_pull(self, strip: Strip, settings: [Setting], to: F64, width: F64, color: Str) {
  @pen.begin_path()
  for i, setting in settings {
    y = strip.y(setting.pull)
    @pen.line_to(@x(setting.along), y)
    @pen.line_to(@x(settings.get(i + 1)?.along else to), y)
  }

  @stroke(width, color)
}

fn Chart.paint_cross(self, along: F64) {
  @pen.begin_path()
  for reach in [-7.0, 7.0] {
    @pen.move_to(@x(along) - 7.0, reach)
    @pen.line_to(@x(along) + 7.0, -reach)
  }

  @stroke(2.5, before_ink)
}

fn Chart.stroke(self, width: F64, color: Str) {
  // A round end would reach into a track's gap, where the wheel was in the air.
  @pen.line_cap = :butt
  @pen.line_width = width
  @pen.stroke_style = color
  @pen.stroke()
}

fn Chart.paint_track(self, trip: Tow, side: Side) {
  @pen.begin_path()
  for dash in trip.track(side).dashes() {
    for i, spot in dash {
      (x, y) = (@x(F64(spot.along) / 1000.0), -F64(spot.across) / 1000.0 * pixels_across)
      if i == 0 { @pen.move_to(x, y) } else { @pen.line_to(x, y) }
    }
  }

  @stroke(3.0, trails.ink(side))
}

// Each bar stands beside the gap in the track of the wheel that was up.
fn Chart.paint_bars(self, gauge: Gauge) {
  for index, rock in gauge.rocks {
    (x, top, length) = @place_bar(rock.peak)
    @pen.fill_style = bar_color(gauge.compare(index)?.trend)
    @pen.fill_rect(x - 1.5, top, 3, length)
  }
}

// An outline is wider than a bar, so that it's seen around one that stands in the same place. Its
// sides are put on whole pixels, or they would blur into that bar.
fn Chart.paint_outlines(self, gauge: Gauge) {
  @pen.begin_path()
  for rock in gauge.rocks {
    (x, top, length) = @place_bar(rock.peak)
    @pen.rect(x.round() - 2.5, top, 5, length)
  }

  @stroke(1.0, before_ink)
}

fn Chart.place_bar(self, peak: Lean) -> (F64, F64, F64) {
  length = bar_length(peak.tilt)
  top = if peak.side == :left { -bar_foot - length } else { bar_foot }
  (@x(F64(peak.along) / 1000.0), top, length)
}

fn bar_length(tilt: Tilt) -> F64 { 1.0 + pixels_a_degree * F64(tilt) / 10.0 }

// For any tilt that a bin can come back from, a steeper rock has a longer bar, which fits its row.
const steepest_rock = (10.0 * past_saving.to_degrees()).round().to_int_clamped(0, 900)

claim every tilt in 1..=steepest_rock {
  bar_length(tilt - 1) < bar_length(tilt) and bar_foot + bar_length(tilt) < lane_height / 2.0
}
