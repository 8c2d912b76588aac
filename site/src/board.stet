// The canvas, and the pointer's events on it.
import browser
import ./game
import ./hand
import ./keys
import ./looking
import ./motion
import ./paint/ground { paint_ground }
import ./paint/numbers { place_numbers }
import ./paint/pen { board_size, margin, when_given_back }
import ./paint/scene { Scene, paint_scene }
import ./presses
import ./tool { Spot }

live width = board_size(game.grid).0
live height = board_size(game.grid).1

fn spot_of(event: PointerEvent) -> Spot {
  Spot { x: event.x / event.width * @width - margin, y: event.y / event.height * @height - margin }
}

fn cancel_dig_if_swiping(event: PointerEvent) {
  // Any other tool is slid into place, but a slab is lifted only by a tap.
  if hand.tool == :dig and presses.is_swiping(event) { hand.cancel() }
}

pub view Board() {
  var pixels = 0.0
  var ground_paintings = 0
  var restorations = 0
  live clashes = hand.shown.clashes()
  live last_gaps = hand.shown.last_gaps()
  live test_cells = looking.mark_test?.cells else []
  live numbers = place_numbers(game.dig.marks, game.grid)
  live scene = Scene {
    dig: game.dig,
    is_won: game.is_won,
    numbers: @numbers,
    aim: hand.aim,
    clashes: @clashes,
    last_gaps: @last_gaps,
    misfits: hand.misfits,
    traced: hand.traced,
    hint_slab: if looking.guide is :hint(:slab(slab)) { slab } else { none },
    test_slab: looking.mark_test?.slab,
    rising: motion.rising_slab.map(slab => (slab, motion.risen)),
    unveiled: if game.is_won { motion.unveiled } else { 0.0 },
    shows_workings: looking.shows_workings,
    hides_theory: looking.hides_theory,
  }

  fn measure(canvas: HTMLCanvasElement) {
    @pixels = F64(canvas.client_width) * window.device_pixel_ratio
  }

  fn repaint_when_given_back(canvas: HTMLCanvasElement) {
    when_given_back(canvas, () => @restorations += 1)
  }

  task repaint_ground {
    restart on game.dig.site, hand.shown, @test_cells, looking.hides_theory, @pixels, @restorations

    await next_draw()
    ground: HTMLCanvasElement = document.element("canvas#ground")
    paint_ground(ground, @pixels, game.dig.site, hand.shown, @test_cells, looking.hides_theory)
    @ground_paintings += 1
  }

  task repaint {
    restart on @scene, @ground_paintings

    await next_draw()
    paint_scene(document.element("canvas#board"), document.element("canvas#ground"), @scene)
  }

  <canvas id="ground" hidden on.mount={repaint_when_given_back(element)}></canvas>
  <canvas
    id="board"
    role="application"
    tabindex="0"
    aria-label="The parking lot. The arrow keys move the tool, and Enter uses it."
    class.digging={hand.tool == :dig}
    style.--shape={@width / @height}
    on.mount={
      ResizeObserver(_ => measure(element)).observe(element)
      repaint_when_given_back(element)
    }
    on.keydown={keys.press_on_board(event)}
    on.pointerdown={match presses.begin_on_board(event) {
      :single => hand.press_at(spot_of(event))
      :pinch => hand.cancel()
      :ignored => {}
    }}
    on.pointermove={
      cancel_dig_if_swiping(event)
      hand.move_to(spot_of(event))
    }
    on.pointerup={
      cancel_dig_if_swiping(event)
      if presses.is_down_on_board(event) { hand.release_at(spot_of(event)) }
      presses.end_on_board(event)
    }
    on.pointerleave={
      presses.end_on_board(event)

      // A finger leaves as soon as it's lifted, but what it tapped should stay in view.
      if not event.touch { hand.leave() }
    }
    on.pointercancel={
      presses.end_on_board(event)
      hand.cancel()
      hand.leave()
    }
  ></canvas>
}
