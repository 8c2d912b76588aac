// The notebook's account of one clash, with buttons to step through the rest.
import icons { Icon }
import ./game
import ./looking
import ./words

pub view ClashCard() {
  clash = looking.featured_clash else return

  <section class="clash-card" aria-label="Clashes">
    <header>
      <h3>"Clash {looking.clash_index + 1} of {game.clashes.size}"</h3>
      <button
        class="ghost icon small"
        aria-label="Previous clash"
        on.click={looking.step_clash(-1)}
      >
        <Icon name={icons.chevron_left}/>
      </button>
      <button class="ghost icon small" aria-label="Next clash" on.click={looking.step_clash(1)}>
        <Icon name={icons.chevron_right}/>
      </button>
    </header>
    <p>"The cell at {words.place(clash.cell)} can't be more than one of these."</p>
    <ul>
      for prediction in clash.predictions key prediction.color {
        color = prediction.color
        <li>
          <span class="swatch" style.background-color="rgb({color.r} {color.g} {color.b})"></span>
          {words.origin(prediction, clash.cell, game.dig, game.survey.spread)}
        </li>
      }
    </ul>
  </section>
}
