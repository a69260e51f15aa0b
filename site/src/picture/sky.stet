// The dawn sky and the hills. The sun comes up as the bin goes down the lane.
import browser
import math { tau }
import ./brush { Brush, scatter }
import ./camera { at }

// `morning` runs from 0 at the gate to 1 at the end of the lane.
pub fn paint(brush: Brush, morning: F64) {
  (pen, view) = (brush.pen, brush.camera)
  wash = pen.create_linear_gradient(0, 0, 0, view.horizon)
  wash.add_color_stop(0, "hsl({240.0 - 18.0 * morning} 42% {30.0 + 16.0 * morning}%)")
  wash.add_color_stop(0.55, "hsl({325.0 + 15.0 * morning} 42% {60.0 + 10.0 * morning}%)")
  wash.add_color_stop(1, "hsl({26.0 + 10.0 * morning} 100% 76%)")
  pen.fill_style = wash
  pen.fill_rect(0, 0, view.width, view.horizon + 1.0)

  paint_clouds(brush)
  brush.ball(sun(brush, morning), 30.0, "#fff6d8")
  paint_hills(brush, 0.036, 9.0, "#c98793")
  paint_hills(brush, 0.02, 17.0, "#96698a")
}

fn sun(brush: Brush, morning: F64) -> camera.Point {
  brush.camera.eye + at(-1000.0, 75.0, 42.0 + 52.0 * morning)
}

fn paint_clouds(brush: Brush) {
  (pen, view) = (brush.pen, brush.camera)
  pen.fill_style = "rgb(255 205 190 / 0.3)"
  for cloud in 0..9 {
    x = view.width * scatter(cloud + 1)
    y = view.horizon * (0.12 + 0.55 * scatter(cloud + 40))
    reach = view.focus * (0.06 + 0.1 * scatter(cloud + 80))
    pen.begin_path()
    pen.ellipse(x, y, reach, reach * 0.05, 0, 0, tau)
    pen.fill()
  }
}

fn paint_hills(brush: Brush, height: F64, waviness: F64, color: Str) {
  (pen, view) = (brush.pen, brush.camera)
  pen.begin_path()
  pen.move_to(0, view.horizon + 1.0)
  for step in 0..=60 {
    x = view.width * F64(step) / 60.0
    angle = waviness * (x - view.center) / view.focus
    rise = 0.7 + 0.3 * angle.sin() + 0.12 * (2.7 * angle).sin()
    pen.line_to(x, view.horizon - view.focus * height * rise)
  }

  pen.line_to(view.width, view.horizon + 1.0)
  brush.fill(color)
}

// The sun's glare, which goes over the street and makes the distance hazy.
pub fn paint_glare(brush: Brush, morning: F64) {
  (pen, view) = (brush.pen, brush.camera)
  (x, y) = view.project(sun(brush, morning))
  glare = pen.create_radial_gradient(x, y, 0, x, y, view.focus * 0.62)
  glare.add_color_stop(0, "rgb(255 226 170 / 0.7)")
  glare.add_color_stop(0.25, "rgb(255 180 140 / 0.3)")
  glare.add_color_stop(1, "rgb(255 160 140 / 0)")
  pen.fill_style = glare
  pen.fill_rect(0, 0, view.width, view.height)
}
