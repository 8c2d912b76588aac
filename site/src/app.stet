import widgets/dialog
import widgets/tooltips
import ./board { Board }
import ./hand
import ./notebook { Notebook }
import ./toolbar { Toolbar }

view Page() {
  <div class="game dark">
    <header>
      <h1>"Mosaic " <span>"under the parking lot"</span></h1>
    </header>
    <main>
      <Toolbar/>
      <div class="stage"><Board/></div>
      <p class="caption" role="status">{hand.caption}</p>
    </main>
    <Notebook/>
    <dialog.ConfirmDialog/>
    <tooltips.Tooltips/>
  </div>
}
