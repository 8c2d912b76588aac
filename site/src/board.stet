// The canvas, and the pointer's events on it.
import browser
import ./game
import ./hand
import ./keys
import ./landing { Landing }
import ./looking
import ./motion
import ./paint/ground { paint_ground }
import ./paint/numbers { place_numbers }
import ./paint/pen { board_size, margin }
import ./paint/scene { Scene, paint_scene }
import ./tool { Spot }

live width = board_size(game.grid).0
live height = board_size(game.grid).1

fn spot_of(event: PointerEvent) -> Spot {
  Spot { x: event.x / event.width * @width - margin, y: event.y / event.height * @height - margin }
}

// The latest press that wasn't on the board.
var stray_press: Landing? = none

// A press in a dialog doesn't bubble out of it, so it's heard on its way in.
fn watch_for_stray_presses(board: HTMLCanvasElement) {
  document.on_pointerdown(
    event => if not board.is_same_node(event.target_element) {
      @stray_press = Landing(event.client_x, event.client_y)
    },
    capture: true,
  )
}

// The first half of a double click may close a dialog, which leaves the board under the second.
fn repeats_a_stray_press(event: PointerEvent) -> Bool {
  first = @stray_press else return false
  Landing(event.client_x, event.client_y).repeats(first)
}

// A finger that goes farther than this, in the screen's pixels, is swiping and not tapping.
const tap_pixels = 15.0

// Where a finger is in the window, and how far the page is scrolled and panned.
data Finger { x: F64, y: F64, scrolled: (F64, F64)? }

fn finger_of(event: PointerEvent) -> Finger {
  scrolled = window.visual_viewport.map(it => (it.page_left, it.page_top))
  Finger { x: event.client_x, y: event.client_y, scrolled }
}

// The latest finger on the board, as it landed.
var landed: Finger? = none

// A browser cancels most swipes as it begins to scroll, but a slab is too dear to leave to that.
// Nor does it cancel a finger that stops a coasting page.
fn give_up_dig_unless_tapping(event: PointerEvent) {
  if not event.touch or hand.tool != :dig { return }
  (first, now) = (@landed else return, finger_of(event))
  zoom = window.visual_viewport?.scale else 1.0
  strayed = (now.x - first.x).hypot(now.y - first.y) * zoom
  if strayed > tap_pixels or now.scrolled != first.scrolled { hand.cancel() }
}

pub view Board() {
  var pixels = 0.0
  var ground_paintings = 0
  var restorations = 0
  live clashes = hand.shown.clashes()
  live last_gaps = hand.shown.last_gaps()
  live test_cells = looking.mark_test?.cells else []
  live numbers = place_numbers(game.dig.marks, game.grid)
  live scene = Scene {
    dig: game.dig,
    is_won: game.is_won,
    numbers: @numbers,
    aim: hand.aim,
    clashes: @clashes,
    last_gaps: @last_gaps,
    misfits: hand.misfits,
    traced: hand.traced,
    hint_slab: if looking.guide is :hint(:slab(slab)) { slab } else { none },
    test_slab: looking.mark_test?.slab,
    rising: motion.rising_slab.map(slab => (slab, motion.risen)),
    unveiled: if game.is_won { motion.unveiled } else { 0.0 },
    shows_workings: looking.shows_workings,
    hides_theory: looking.hides_theory,
  }

  fn measure(canvas: HTMLCanvasElement) {
    @pixels = F64(canvas.client_width) * window.device_pixel_ratio
  }

  task repaint_ground {
    restart on game.dig.site, hand.shown, @test_cells, looking.hides_theory, @pixels, @restorations

    await next_draw()
    ground: HTMLCanvasElement = document.element("canvas#ground")
    paint_ground(ground, @pixels, game.dig.site, hand.shown, @test_cells, looking.hides_theory)
    @ground_paintings += 1
  }

  task repaint {
    restart on @scene, @ground_paintings

    await next_draw()
    paint_scene(document.element("canvas#board"), document.element("canvas#ground"), @scene)
  }

  <canvas id="ground" hidden></canvas>
  <canvas
    id="board"
    role="application"
    tabindex="0"
    aria-label="The parking lot. The arrow keys move the tool, and Enter uses it."
    class.digging={hand.tool == :dig}
    style.--shape={@width / @height}
    on.mount={
      ResizeObserver(_ => measure(element)).observe(element)
      watch_for_stray_presses(element)

      // After its graphics restart, the browser gives each canvas back blank. That doesn't bubble.
      document.on_contextrestored(_ => @restorations += 1, capture: true)
    }
    on.keydown={keys.press_on_board(event)}
    on.pointerdown={
      if event.touch { @landed = finger_of(event) }
      if event.button == 0 and not repeats_a_stray_press(event) {
        hand.press_at(spot_of(event), event.id)
      }
    }
    on.pointermove={
      give_up_dig_unless_tapping(event)
      hand.move_to(spot_of(event))
    }
    on.pointerup={
      give_up_dig_unless_tapping(event)
      hand.release_at(spot_of(event), event.id)
    }
    on.pointerleave={
      hand.forget(event.id)

      // A finger leaves as soon as it's lifted, but what it tapped should stay in view.
      if not event.touch { hand.leave() }
    }
    on.pointercancel={
      hand.forget(event.id)
      hand.cancel()
      hand.leave()
    }
  ></canvas>
}
