// Paints shapes that are placed in the lane onto a flat canvas.
import browser
import math { tau }
import ./camera { Camera, Point, at }

pub data Brush { pen: CanvasRenderingContext2D, camera: Camera }

// Wipes a canvas, and gives it one pixel for each of the screen's. Its pen then draws in CSS
// pixels. Returns none if there's nothing to draw on.
pub fn fresh_pen(canvas: HTMLCanvasElement, width: F64, height: F64) -> CanvasRenderingContext2D? {
  if width < 1.0 or height < 1.0 { return none }
  density = min(window.device_pixel_ratio, 2.0)
  columns = (width * density).round().to_int_clamped(1, 8192)
  rows = (height * density).round().to_int_clamped(1, 8192)
  if canvas.width != columns { canvas.width = columns }
  if canvas.height != rows { canvas.height = rows }
  pen = try canvas.get_context("2d")
  pen.set_transform(F64(columns) / width, 0, 0, F64(rows) / height, 0, 0)
  pen.clear_rect(0, 0, width, height)
  pen.global_alpha = 1
  pen.line_cap = :round
  pen.line_join = :round
  pen
}

// Adds a polygon to the pen's path, so that many can be filled at once.
pub fn Brush.outline(self, corners: [Point]) {
  for i, corner in @camera.clip(corners) {
    (x, y) = @camera.project(corner)
    if i == 0 { @pen.move_to(x, y) } else { @pen.line_to(x, y) }
  }
}

pub fn Brush.fill(self, color: Str) {
  @pen.fill_style = color
  @pen.fill()
}

pub fn Brush.polygon(self, corners: [Point], color: Str) {
  @pen.begin_path()
  @outline(corners)
  @fill(color)
}

// A line with round ends. Its thickness is in meters.
pub fn Brush.stick(self, from: Point, to: Point, thickness: F64, color: Str) {
  if not @camera.sees(from) or not @camera.sees(to) { return }
  (from_x, from_y) = @camera.project(from)
  (to_x, to_y) = @camera.project(to)
  @pen.begin_path()
  @pen.move_to(from_x, from_y)
  @pen.line_to(to_x, to_y)
  @pen.line_width = thickness * @camera.scale(from.toward(to, 0.5))
  @pen.stroke_style = color
  @pen.stroke()
}

pub fn Brush.ball(self, center: Point, radius: F64, color: Str) {
  if not @camera.sees(center) { return }
  (x, y) = @camera.project(center)
  @pen.begin_path()
  @pen.arc(x, y, radius * @camera.scale(center), 0, tau)
  @fill(color)
}

// The corners of an ellipse, given its center and two radii that are at right angles.
pub fn ring(center: Point, first: Point, second: Point, corners: Size = 18) -> List<Point> {
  List.filled_by(corners, i => {
    angle = tau * F64(i) / F64(corners)
    center + first * angle.cos() + second * angle.sin()
  })
}

// A circle that lies flat.
pub fn puddle(center: Point, radius: F64, corners: Size = 18) -> List<Point> {
  ring(center, at(radius, 0.0), at(0.0, radius), corners)
}

// A number from 0 to 1 that looks random, but is always the same for the same seed.
pub fn scatter(seed: Int) -> F64 { ((F64(seed) * 12.9898).sin() * 43758.5453).floor_mod(1.0) }
