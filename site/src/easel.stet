// Keeps a canvas painted, at whatever size the page gives it.
import browser
import ./game
import ./picture/bags
import ./picture/brush
import ./picture/chart
import ./picture/scene

pub type Picture = scene | cutaway | chart

pub fn keep_painted(canvas: HTMLCanvasElement, picture: Picture) {
  var painted: (Int, F64, F64)? = none
  loop {
    (width, height) = (F64(canvas.client_width), F64(canvas.client_height))
    if painted != (game.revision, width, height) {
      painted = (game.revision, width, height)
      if brush.fresh_pen(canvas, width, height) is some(pen) {
        match picture {
          :scene => scene.paint(pen, width, height, game.trip, game.echoes)
          :cutaway => bags.paint_cutaway(pen, width, height, game.trip.bin)
          :chart => chart.paint(pen, width, height, game.trip)
        }
      }
    }

    _ = await Window.next_frame()
  }
}
