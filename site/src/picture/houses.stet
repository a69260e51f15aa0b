// The row of cottages. A cottage's windows light up when its sleepers have been woken.
import browser
import ../rules/neighbors
import ../rules/waddle { Rock }
import ./brush { Brush, ring, scatter }
import ./camera { Point, at }
import ./street { house_line }

const frontage = F64(neighbors.frontage_millimeters) / 1000.0
const trim = "#a995a6"
const depth = 4.4
const hues: List<F64> = [345.0, 215.0, 25.0, 280.0, 175.0]

// `from` and `to` are the ends of its front wall, along the lane.
data Cottage { number: Int, from: F64, to: F64, eaves: F64, hue: F64, is_awake: Bool }

// A few more cottages stand beyond each end of the lane, and nothing wakes those.
pub fn paint(brush: Brush, rocks: [Rock]) {
  paint_trees(brush)
  for number in -4..neighbors.houses + 2 {
    from = F64(number) * frontage
    if from > brush.camera.eye.x { return }
    cottage = Cottage {
      number,
      from: from + 0.4,
      to: from + frontage - 0.4,
      eaves: 2.5 + 0.5 * scatter(number + 20),
      hue: hues[number.floor_mod(hues.size)],
      is_awake: 0 <= number < neighbors.houses and neighbors.is_awake(number, rocks),
    }

    cottage.paint_walls(brush)
    cottage.paint_door(brush)
    for along in [cottage.from + 0.55, cottage.to - 1.55] { cottage.paint_window(brush, along) }
  }
}

// An upright rectangle in the cottages' front wall.
fn panel(from: F64, width: F64, bottom: F64, top: F64) -> List<Point> {
  [(from, bottom), (from + width, bottom), (from + width, top), (from, top)].map(
    ((x, z)) => at(x, house_line, z)
  )
}

// The trees stand in the back gardens, so only their crowns show over the roofs.
fn paint_trees(brush: Brush) {
  for tree in -1..5 {
    for clump in 0..7 {
      seed = tree * 7 + clump
      crown = at(14.0 * F64(tree), house_line + depth + 1.0, 4.6)
      brush.ball(crown + at(0.0, 2.6 * scatter(seed), 2.2 * scatter(seed + 90)), 1.2, "#484068")
    }
  }
}

fn Cottage.paint_walls(self, brush: Brush) {
  (middle, back, ridge) = (house_line + depth / 2.0, house_line + depth, @eaves + 1.4)
  gable = [(house_line, 0.0), (back, 0.0), (back, @eaves), (middle, ridge), (house_line, @eaves)]
  brush.polygon(gable.map(((y, z)) => at(@to, y, z)), "hsl({@hue} 15% 29%)")
  brush.polygon(panel(@from, @to - @from, 0.0, @eaves), "hsl({@hue} 19% 44%)")
  brush.polygon(panel(@from, @to - @from, 0.0, 0.35), "hsl({@hue} 14% 33%)")

  (near, far, gutter) = (@to + 0.12, @from - 0.12, house_line - 0.2)
  low = @eaves - 0.12
  roof = [
    at(far, gutter, low),
    at(near, gutter, low),
    at(near, middle, ridge),
    at(far, middle, ridge),
  ]
  brush.polygon(roof, "#43375c")
  brush.stick(at(near, middle, ridge), at(near, back + 0.2, low), 0.1, "#342a4b")
  brush.stick(at(near, middle, ridge), at(near, gutter, low), 0.1, "#342a4b")

  chimney = [(-0.25, -0.2), (0.25, -0.2), (0.25, 0.55), (-0.25, 0.55)]
  brush.polygon(chimney.map(((y, z)) => at(@to - 0.9, middle + y, ridge + z)), "#6e4a60")
}

fn Cottage.paint_door(self, brush: Brush) {
  from = (@from + @to) / 2.0 - 0.45
  brush.polygon(panel(from - 0.08, 1.06, 0.1, 2.08), trim)
  brush.polygon(panel(from, 0.9, 0.1, 2.0), "hsl({@hue + 150.0} 30% 29%)")
  brush.ball(at(from + 0.75, house_line, 1.05), 0.03, "#e8c07a")
}

fn Cottage.paint_window(self, brush: Brush, from: F64) {
  brush.polygon(panel(from - 0.07, 1.14, 0.88, 2.07), trim)
  brush.polygon(panel(from, 1.0, 0.95, 2.0), if @is_awake { "#ffe08a" } else { "#37345a" })
  if @is_awake {
    spill = [
      at(from, house_line),
      at(from + 1.0, house_line),
      at(from + 1.5, 1.4),
      at(from - 0.5, 1.4),
    ]
    brush.polygon(spill.map(it => it + at(0.0, 0.0, 0.05)), "rgb(255 214 130 / 0.2)")
    if from > @from + 1.0 { paint_onlooker(brush, from + 0.5) }
  }

  brush.polygon(panel(from + 0.48, 0.04, 0.95, 2.0), trim)
  brush.polygon(panel(from, 1.0, 1.68, 1.72), trim)
}

fn paint_onlooker(brush: Brush, along: F64) {
  shoulders = ring(at(along, house_line, 0.95), at(0.33, 0.0), at(0.0, 0.0, 0.3), corners: 24)
  brush.polygon(shoulders[..13], "#7a4a4e")
  brush.polygon(ring(at(along, house_line, 1.38), at(0.16, 0.0), at(0.0, 0.0, 0.15)), "#7a4a4e")
}
