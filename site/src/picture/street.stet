// The ground: asphalt, cobbles, paving and the things that knock a wheel.
import browser
import ../rules/bin { half_track }
import ../rules/lane { Bump, Stretch, curb_height, curb_slant }
import ./brush { Brush, puddle, scatter }
import ./camera { Point, at }

const verge = -1.75
pub const house_line = 3.3

const cobble_colors: List<Text> = ["#6f6280", "#7b6b86", "#655b79"]
const cobble_size = 0.25

// Details that are further behind the camera's eye than this are too small to see.
const detail_distance = 22.0

// Paints all but the paving, which stands higher, and so goes over the tracks behind it.
pub fn paint(brush: Brush) {
  (pen, view) = (brush.pen, brush.camera)
  field = pen.create_linear_gradient(0, view.horizon, 0, view.height)
  field.add_color_stop(0, "#8a6583")
  field.add_color_stop(0.25, "#3f4f58")
  field.add_color_stop(1, "#2f4049")
  pen.fill_style = field
  pen.fill_rect(0, view.horizon, view.width, view.height - view.horizon)
  brush.polygon(strip(-2000.0, 100.0, verge, house_line), "#46405e")
  paint_grit(brush)
  for stretch in lane.stretches {
    if stretch.surface == :cobbles { paint_cobbles(brush, stretch) }
  }

  for bump in lane.bumps { paint_bump(brush, bump) }
  paint_finish(brush)
  paint_verge(brush)
}

fn strip(from: F64, to: F64, right: F64, left: F64) -> List<Point> {
  [at(from, right), at(to, right), at(to, left), at(from, left)]
}

// The first of the rows, each `spacing` apart, that are near enough to be worth drawing.
fn first_row(brush: Brush, spacing: F64) -> Int {
  ((brush.camera.eye.x - detail_distance) / spacing).to_int_clamped()
}

// Without specks to go by, smooth asphalt wouldn't seem to move.
fn paint_grit(brush: Brush) {
  brush.pen.begin_path()
  first = first_row(brush, 0.1)
  for speck in first..first + 220 {
    across = verge + (house_line - verge) * scatter(speck)
    brush.outline(
      puddle(at(F64(speck) * 0.1, across), 0.012 + 0.02 * scatter(speck + 7), corners: 4)
    )
  }

  brush.fill("#5d5676")
}

fn paint_cobbles(brush: Brush, stretch: Stretch) {
  brush.polygon(strip(stretch.from, stretch.to, verge, house_line), "#4f4764")
  first = max(first_row(brush, cobble_size), (stretch.from / cobble_size).to_int_clamped())
  last = (min(stretch.to, brush.camera.eye.x) / cobble_size).to_int_clamped()
  for shade, color in cobble_colors {
    brush.pen.begin_path()
    for row in first..last {
      for column in 0..17 {
        if (scatter(row * 31 + column) * 3.0).to_int_clamped(0, 2) != shade { continue }
        across = verge + 0.14 + 0.29 * (F64(column) + 0.5 * F64(row % 2))
        brush.outline(stone(at((F64(row) + 0.5) * cobble_size, across)))
      }
    }

    brush.fill(color)
  }
}

fn stone(center: Point) -> List<Point> {
  corners = [(0.1, 0.08), (0.06, 0.13), (-0.06, 0.13), (-0.1, 0.08)]
  corners.map(((x, y)) => center + at(x, y)) + corners.map(((x, y)) => center - at(x, y))
}

// A line across the paving, which slants as its curbs do.
fn slanted(along: F64, across: F64, height: F64 = curb_height) -> Point {
  at(along + across * curb_slant, across, height)
}

fn slab(from: F64, to: F64, right: F64, left: F64) -> List<Point> {
  [slanted(from, right), slanted(to, right), slanted(to, left), slanted(from, left)]
}

pub fn paint_paving(brush: Brush, stretch: Stretch) {
  (from, to) = (stretch.from, stretch.to)
  brush.polygon(
    [
      slanted(from, verge, 0.0),
      slanted(to, verge, 0.0),
      slanted(to, house_line, 0.0),
      slanted(to, house_line),
      slanted(from, verge),
    ],
    "#39334e",
  )
  brush.polygon(slab(from, to, verge, house_line), "#62566f")
  width = (house_line - verge) / 7.0
  for row in 0..(to - from).to_int_clamped() {
    for column in 0..7 {
      (along, across) = (from + F64(row), verge + width * F64(column))
      lightness = 45.0 + 4.0 * scatter(row * 7 + column)
      corners = slab(along + 0.02, along + 0.98, across + 0.012, across + width - 0.012)
      brush.polygon(corners, "hsl(285 11% {lightness}%)")
    }
  }

  for edge in [from, to - 0.2] {
    brush.polygon(slab(edge, edge + 0.2, verge, house_line), "#b09ca6")
  }
}

fn paint_bump(brush: Brush, bump: Bump) {
  place = at(bump.along, bump.side.sign * half_track)
  match bump.obstacle {
    :curb => return
    :cobble => {
      brush.polygon(stone(place), "#352f49")
      brush.polygon(stone(place + at(0.0, 0.0, 0.03)), "#c2a9ab")
    }
    :pothole => {
      brush.polygon(puddle(place - at(0.3, -0.1), 0.36, corners: 9), "#2c283f")
      brush.polygon(puddle(place - at(0.26, -0.1), 0.26), "#c9919b")
    }
    :drain => {
      brush.polygon(puddle(place + at(0.3, -0.1), 0.34), "#80738c")
      brush.polygon(puddle(place + at(0.3, -0.1), 0.29), "#2f2b42")
      for bar in -2..=2 {
        middle = place + at(0.3 + 0.1 * F64(bar), -0.1)
        brush.stick(middle - at(0.0, 0.17), middle + at(0.0, 0.17), 0.014, "#80738c")
      }
    }
  }
}

fn paint_finish(brush: Brush) {
  brush.pen.begin_path()
  for square in 0..20 {
    (along, across) = (lane.length - 0.25 * F64(square % 2), verge + 0.25 * F64(square))
    brush.outline(strip(along, along + 0.25, across, across + 0.25))
  }

  brush.fill("#d9c8c4")
}

// A fence and tufts of grass, on the side that has no houses.
fn paint_verge(brush: Brush) {
  first = first_row(brush, 0.3)
  for tuft in first..first + 70 {
    root = at(F64(tuft) * 0.3, verge - 0.05 - 1.2 * scatter(tuft))
    for lean in [-0.04, 0.0, 0.05] {
      brush.stick(root, root + at(0.0, lean, 0.07 + 0.08 * scatter(tuft + 3)), 0.012, "#5b6f62")
    }
  }

  last_post = (brush.camera.eye.x / 2.5).to_int_clamped()
  for post in last_post - 30..last_post {
    foot = at(F64(post) * 2.5, -3.4)
    brush.stick(foot, foot + at(0.0, 0.0, 1.0), 0.09, "#3d3350")
    for rail in [0.45, 0.85] {
      brush.stick(foot + at(0.0, 0.0, rail), foot + at(2.5, 0.0, rail), 0.04, "#3d3350")
    }
  }
}
