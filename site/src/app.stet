import icons { Icon }
import widgets/dialog
import widgets/toasts
import widgets/tooltips
import ./board { Board }
import ./gallery { Gallery }
import ./hand
import ./help { Help }
import ./keys
import ./notebook { Notebook }
import ./presses
import ./theory_button { TheoryButton }
import ./toolbar { Toolbar }

view Page() {
  var shows_gallery = false
  var shows_help = false

  <div
    class="game dark"
    on.mount={presses.watch_the_page()}
    on.keydown={keys.press_anywhere(event)}
  >
    <header>
      <h1>"Mosaic " <span>"under the parking lot"</span></h1>
      <button class="ghost" on.click={@shows_gallery = true}>
        <Icon name={icons.layout_grid}/>
        "Floors"
      </button>
      <button class="ghost" aria-label="How to play" on.click={@shows_help = true}>
        <Icon name={icons.circle_question_mark}/>
        <span class="wide-only">"How to play"</span>
      </button>
    </header>
    <main>
      <Toolbar/>
      <div class="stage"><Board/></div>
      <div class="under-board">
        <TheoryButton/>
        <p class="caption" role="status">{hand.caption}</p>
      </div>
    </main>
    <Notebook/>
    if @shows_gallery { <Gallery on.close={@shows_gallery = false}/> }
    if @shows_help { <Help on.close={@shows_help = false}/> }
    <dialog.ConfirmDialog/>
    <toasts.ToastList/>
    <tooltips.Tooltips/>
  </div>
}
