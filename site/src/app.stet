import widgets/tooltips
import ./board { Board }
import ./clash_card { ClashCard }
import ./game
import ./hand
import ./mark_list { MarkList }
import ./toolbar { Toolbar }

view Page() {
  <div class="game dark">
    <header>
      <h1>"Mosaic " <span>"under the parking lot"</span></h1>
    </header>
    <main>
      <Toolbar/>
      <div class="stage"><Board/></div>
      <p class="caption" role="status">{hand.caption}</p>
    </main>
    <aside>
      <hgroup>
        <h2>{game.dig.site.name}</h2>
        <p>{game.dig.site.story}</p>
      </hgroup>
      <dl class="figures">
        <div><dt>"Slabs left"</dt><dd id="slabs-left">"{game.dig.slabs_left()}"</dd></div>
        <div><dt>"Drawn"</dt><dd id="drawn">"{game.survey.percent_drawn()}%"</dd></div>
        <div>
          <dt>"Clashes"</dt><dd class.alarm={game.clashes.size > 0}>"{game.clashes.size}"</dd>
        </div>
      </dl>
      <MarkList/>
      <ClashCard/>
    </aside>
    <tooltips.Tooltips/>
  </div>
}
