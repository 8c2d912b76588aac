import icons { Icon }
import widgets/dialog
import widgets/tooltips
import ./board { Board }
import ./gallery { Gallery }
import ./hand
import ./notebook { Notebook }
import ./toolbar { Toolbar }

view Page() {
  var shows_gallery = false

  <div class="game dark">
    <header>
      <h1>"Mosaic " <span>"under the parking lot"</span></h1>
      <button class="ghost" on.click={@shows_gallery = true}>
        <Icon name={icons.layout_grid}/>
        "Floors"
      </button>
    </header>
    <main>
      <Toolbar/>
      <div class="stage"><Board/></div>
      <p class="caption" role="status">{hand.caption}</p>
    </main>
    <Notebook/>
    if @shows_gallery { <Gallery on.close={@shows_gallery = false}/> }
    <dialog.ConfirmDialog/>
    <tooltips.Tooltips/>
  </div>
}
