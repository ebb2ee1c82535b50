// The log on the screen. The wood is on one canvas, and all that moves is on another above it.
import browser
import page
import ./editor
import ./game
import ./hand
import ./picture/layout { Layout }
import ./picture/light { Light }
import ./picture/scene { Scene, paint_scene }
import ./picture/surface { begin_picture, pixel_size }
import ./picture/wood { paint_log }
import ./rules/network { Network }

// The browser wipes a canvas when its graphics are reset. The upper one is painted at each frame.
var times_wiped = 0

live seed = if game.mode == :playing and game.puzzle.id is :numbered(number) { number } else { 0 }
live network = if game.is_growing { hand.preview } else { game.network_on_show }

live scene = if game.is_editing {
  Scene {
    network: Network(hand.level),
    cursor: hand.cursor,
    is_cursor_red: editor.objection is not none,
  }
} else if game.is_showing_elder {
  Scene { network: @network }
} else {
  @own_scene
}

live own_scene = Scene {
  network: @network,
  hunt: game.hunt,
  shows_how: game.is_first_move and hand.preview.strands.is_empty(),
  pin: hand.pin,
  cursor: hand.cursor,
  is_cursor_red: hand.refusal is not none or hand.tool == :prune,
}

pub view Board() {
  <div class="stage">
    <div class="board">
      <canvas aria-hidden="true" on.mount={await keep_log_painted(element)}></canvas>
      <canvas
        id="log"
        class.pruning={hand.tool == :prune}
        role="application"
        tabindex="0"
        aria-label={
          if game.is_editing {
            "The draft. Move with the arrow keys, and press or hold Space to paint."
          } else {
            "The log. Move with the arrow keys, and press Space at each end of a thread."
          }
        }
        on.mount={await animate(element)}
        on.focus={hand.show_cursor()}
        on.blur={hand.cancel()}
        on.keydown={hand.press_key(event, current_layout())}
        on.keyup={hand.lift_key(event)}
        on.pointerdown={if not editor.is_press_stopped { hand.press(event) }}
        on.pointermove={hand.move(event)}
        on.pointerup={hand.lift(event)}
        on.pointerleave={hand.leave()}
        on.contextmenu={event.prevent_default()}
        on.pointercancel={hand.interrupt(event)}
      ></canvas>
    </div>
  </div>
}

fn current_layout() -> Layout {
  box = page.rect("#log") else return :lying
  Layout(box.width, box.height)
}

fn keep_log_painted(canvas: HTMLCanvasElement) {
  pen = canvas.get_context("2d") else return
  canvas.on_contextrestored(_ => @times_wiped += 1)
  loop {
    painted = (@seed, hand.level.wood, pixel_size(canvas), @times_wiped)
    paint_log(pen, begin_picture(pen), hand.level, @seed)
    while painted == (@seed, hand.level.wood, pixel_size(canvas), @times_wiped) {
      _ = await Window.next_frame()
    }
  }
}

fn animate(canvas: HTMLCanvasElement) {
  pen = canvas.get_context("2d") else return
  var light = Light(), last_frame = 0.0
  loop {
    now = (await Window.next_frame()) / 1000.0
    light.advance(@scene.network, @scene.bites(), now - last_frame)
    last_frame = now
    paint_scene(
      pen,
      begin_picture(pen),
      @scene,
      light,
      if game.prefers_stillness() { 0.0 } else { now },
    )
  }
}
