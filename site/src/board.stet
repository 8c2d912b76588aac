// The canvas, and the pointer's events on it.
import browser
import ./game
import ./hand
import ./keys
import ./motion
import ./paint/pen { margin }
import ./paint/scene { Scene, paint }
import ./tool { Spot }

live width = F64(game.grid.width()) + 2.0 * margin
live height = F64(game.grid.height()) + 2.0 * margin

fn spot_of(event: PointerEvent) -> Spot {
  Spot { x: event.x / event.width * @width - margin, y: event.y / event.height * @height - margin }
}

pub view Board() {
  var shown_width = 0
  live scene = Scene {
    dig: game.dig,
    survey: hand.shown,
    aim: hand.aim,
    misfits: hand.misfits,
    traced: hand.traced,
    suggested: if game.hint is some(:slab(slab)) { slab } else { none },
    rising: motion.rising_slab.map(slab => (slab, motion.risen)),
    unveiled: if game.is_won { motion.unveiled } else { 0.0 },
    shows_workings: game.shows_workings,
  }

  task repaint {
    restart on @scene, @shown_width

    await next_draw()
    paint(document.element("canvas#board"), @scene)
  }

  <canvas
    id="board"
    role="application"
    tabindex="0"
    aria-label="The parking lot. The arrow keys move the tool, and Enter uses it."
    style.--shape={@width / @height}
    on.mount={ResizeObserver(_ => @shown_width = element.client_width).observe(element)}
    on.keydown={keys.press_on_board(event)}
    on.pointerdown={if event.button == 0 { hand.press_at(spot_of(event), event.id) }}
    on.pointermove={hand.move_to(spot_of(event))}
    on.pointerup={hand.release_at(spot_of(event))}
    // A finger leaves as soon as it's lifted, but what it tapped should stay in view.
    on.pointerleave={if not event.touch { hand.leave() }}
    on.pointercancel={
      hand.cancel()
      hand.leave()
    }
  ></canvas>
}
