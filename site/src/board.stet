// The log on the screen. The wood is on one canvas, and all that moves is on another above it.
import browser
import ./game
import ./picture/landmarks { paint_food, paint_mushroom }
import ./picture/surface { begin_picture, pixel_size }
import ./picture/wood { paint_log }

pub view Board() {
  <div class="stage">
    <div class="board">
      <canvas aria-hidden="true" on.mount={await keep_log_painted(element)}></canvas>
      <canvas id="log" role="img" aria-label="The log" on.mount={await animate(element)}></canvas>
    </div>
  </div>
}

fn keep_log_painted(canvas: HTMLCanvasElement) {
  pen = canvas.get_context("2d") else return
  loop {
    painted = (game.puzzle.number, pixel_size(canvas))
    paint_log(pen, begin_picture(pen), game.puzzle.level, game.puzzle.number)
    while painted == (game.puzzle.number, pixel_size(canvas)) { _ = await Window.next_frame() }
  }
}

fn animate(canvas: HTMLCanvasElement) {
  pen = canvas.get_context("2d") else return
  loop {
    seconds = (await Window.next_frame()) / 1000.0
    layout = begin_picture(pen)
    for patch in game.puzzle.level.food { paint_food(pen, layout.spot(patch), seconds) }
    for pore in game.puzzle.level.mushrooms { paint_mushroom(pen, layout.spot(pore), 0.0, seconds) }
  }
}
