// The canvas, and the pointer's events on it.
import browser
import ./game
import ./hand
import ./keys
import ./motion
import ./paint/ground { paint_ground }
import ./paint/pen { board_size, margin }
import ./paint/scene { Scene, paint_scene }
import ./tool { Spot }

live width = board_size(game.grid).0
live height = board_size(game.grid).1

fn spot_of(event: PointerEvent) -> Spot {
  Spot { x: event.x / event.width * @width - margin, y: event.y / event.height * @height - margin }
}

pub view Board() {
  var pixels = 0.0
  var ground_paintings = 0
  live clashes = hand.shown.clashes()
  live scene = Scene {
    dig: game.dig,
    aim: hand.aim,
    clashes: @clashes,
    misfits: hand.misfits,
    traced: hand.traced,
    suggested: if game.hint is some(:slab(slab)) { slab } else { none },
    rising: motion.rising_slab.map(slab => (slab, motion.risen)),
    unveiled: if game.is_won { motion.unveiled } else { 0.0 },
    shows_workings: game.shows_workings,
  }

  fn measure(canvas: HTMLCanvasElement) {
    @pixels = F64(canvas.client_width) * window.device_pixel_ratio
  }

  task repaint_ground {
    restart on game.dig.site, hand.shown, @pixels

    await next_draw()
    paint_ground(document.element("canvas#ground"), @pixels, game.dig.site, hand.shown)
    @ground_paintings += 1
  }

  task repaint {
    restart on @scene, @ground_paintings

    await next_draw()
    paint_scene(document.element("canvas#board"), document.element("canvas#ground"), @scene)
  }

  <canvas id="ground" hidden></canvas>
  <canvas
    id="board"
    role="application"
    tabindex="0"
    aria-label="The parking lot. The arrow keys move the tool, and Enter uses it."
    style.--shape={@width / @height}
    on.mount={ResizeObserver(_ => measure(element)).observe(element)}
    on.keydown={keys.press_on_board(event)}
    on.pointerdown={if event.button == 0 { hand.press_at(spot_of(event), event.id) }}
    on.pointermove={hand.move_to(spot_of(event))}
    on.pointerup={hand.release_at(spot_of(event))}
    // A finger leaves as soon as it's lifted, but what it tapped should stay in view.
    on.pointerleave={if not event.touch { hand.leave() }}
    on.pointercancel={
      hand.cancel()
      hand.leave()
    }
  ></canvas>
}
