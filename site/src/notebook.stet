// The panel beside the board.
import icons { Icon }
import widgets/dialog
import ./advice
import ./clash_card { ClashCard }
import ./game
import ./hand
import ./hint_button { HintButton }
import ./looking
import ./mark_list { MarkList }
import ./verdict { Verdict }
import ./words

pub view Notebook() {
  live sentence = match looking.guide {
    :mark_test(shown) => words.mark_test(shown)
    :hint(given) => words.hint(given)
    :advice => advice.next_step(game.dig, game.survey, game.suspects)
  }

  <aside>
    <hgroup>
      <h2>{game.dig.site.name}</h2>
      <p>{game.dig.site.story}</p>
    </hgroup>
    <dl class="figures">
      <div><dt>"Slabs left"</dt><dd id="slabs-left">"{game.dig.slabs_left()}"</dd></div>
      <div><dt>"Drawn"</dt><dd>"{game.survey.percent_drawn()}%"</dd></div>
      <div>
        <dt>"Clashes"</dt><dd class.alarm={game.clashes.size > 0}>"{game.clashes.size}"</dd>
      </div>
    </dl>
    // A hint's mark may be the one that wins, and it's still announced.
    if not game.is_won or game.hint is not none {
      <p
        class="advice"
        class.for-test={looking.guide is :mark_test(_)}
        class.for-hint={looking.guide is :hint(_)}
        aria-live="polite"
      >
        {@sentence}
      </p>
    }
    if game.is_won { <Verdict/> } else { <MarkList/> }
    <ClashCard/>
    <footer>
      if not game.is_won { <HintButton/> }
      <button class="ghost small" on.click={await start_over()}>
        <Icon name={icons.rotate_ccw}/>
        "Start over"
      </button>
      <small class="muted">"Par: {game.dig.site.par} slabs"</small>
    </footer>
  </aside>
}

fn start_over() {
  detail = "The slabs you lifted go back, and your marks are rubbed out."
  asked_about = game.dig.site.id
  is_sure =
    await dialog.confirm("Start this floor over?", detail: detail, accept: "Put the slabs back")

  // Back still works while the question is up, and may have led to another floor.
  if is_sure and game.dig.site.id == asked_about {
    game.start_over()
    looking.show_theory()
    hand.pick(:dig)
  }
}
