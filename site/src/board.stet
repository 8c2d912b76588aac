// The canvas, and the pointer's events on it.
import browser
import ./game
import ./grid { Cell, Slab }
import ./paint/pen { margin }
import ./paint/scene { Scene, paint }

var aimed_slab: Slab? = none

live width = F64(game.grid.width()) + 2.0 * margin
live height = F64(game.grid.height()) + 2.0 * margin

fn slab_at(event: PointerEvent) -> Slab {
  x = (event.x / event.width * @width - margin).floor().to_int_clamped(-1, 99)
  y = (event.y / event.height * @height - margin).floor().to_int_clamped(-1, 99)
  Cell { x, y }.slab()
}

pub view Board() {
  var shown_width = 0
  live scene = Scene { dig: game.dig, aimed_slab: @aimed_slab }

  task repaint {
    restart on @scene, @shown_width

    await next_draw()
    paint(document.element("canvas#board"), @scene)
  }

  <canvas
    id="board"
    role="img"
    aria-label="The parking lot"
    style.--shape={@width / @height}
    on.mount={ResizeObserver(_ => @shown_width = element.client_width).observe(element)}
    on.pointermove={@aimed_slab = slab_at(event)}
    on.pointerleave={@aimed_slab = none}
    on.click={game.lift(slab_at(event))}
  ></canvas>
}
