// Keeps a canvas painted, at whatever size the page gives it.
import browser
import ./game
import ./picture/bags
import ./picture/brush
import ./picture/chart
import ./picture/scene

pub type Picture = scene | cutaway | chart

// Nothing is painted while the bin stands still, so an idle page costs nothing.
pub fn keep_painted(canvas: HTMLCanvasElement, picture: Picture) {
  ResizeObserver(_ => paint(canvas, picture)).observe(canvas)
  loop {
    painted = copy game.revision
    paint(canvas, picture)
    await until game.revision != painted
  }
}

fn paint(canvas: HTMLCanvasElement, picture: Picture) {
  (width, height) = (F64(canvas.client_width), F64(canvas.client_height))
  pen = brush.fresh_pen(canvas, width, height) else return
  match picture {
    :scene => scene.paint(pen, width, height, game.trip, game.echoes)
    :cutaway => bags.paint_cutaway(pen, width, height, game.trip.bin)
    :chart => chart.paint(pen, width, height, game.reel)
  }
}
