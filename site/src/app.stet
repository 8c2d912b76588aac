import ./board { Board }
import ./game
import ./survey
import ./tool

view Page() {
  <div class="game dark">
    <header>
      <h1>"Mosaic " <span>"under the parking lot"</span></h1>
    </header>
    <main>
      <div class="stage"><Board/></div>
      <p class="caption" role="status">{game.news}</p>
    </main>
    <aside>
      <hgroup>
        <h2>{game.dig.site.name}</h2>
        <p>{game.dig.site.story}</p>
      </hgroup>
      <dl class="figures">
        <div><dt>"Slabs left"</dt><dd id="slabs-left">"{game.dig.slabs_left()}"</dd></div>
      </dl>
    </aside>
  </div>
}
