// What the notebook says once the floor is restored.
import icons { Icon }
import ./address
import ./game
import ./looking
import ./rescue
import ./sites

pub view Verdict() {
  live lifted = game.dig.lifted.size
  live slabs = game.grid.columns * game.grid.rows

  <section class="verdict" aria-label="Result">
    <h2>"Floor restored"</h2>
    <p>
      "You drew all {game.dig.site.floor.tiles.size} tiles, and {@slabs - game.dig.trenches().size} "
      "of the {@slabs} slabs never moved."
    </p>
    <ul>
      <Award is_earned={true}>"Every tile is right"</Award>
      <Award is_earned={game.dig.is_within_par()}>
        "Lift at most {game.dig.site.par} slabs (you lifted {@lifted})"
      </Award>
      <Award is_earned={not game.dig.had_hint}>"Take no hints"</Award>
    </ul>
    if rescue.number_in(game.dig.site.id) is none and sites.next_room(game.journal) is some(id) {
      <a class="button primary" href="?site={id}">"Next floor"<Icon name={icons.arrow_right}/></a>
    } else {
      <button class="primary" on.click={address.go_to_random_lot()}>
        "Dig a new lot"
        <Icon name={icons.arrow_right}/>
      </button>
    }
    <label class="row">
      <input
        type="checkbox"
        checked={looking.shows_workings}
        on.change={looking.show_workings(checked)}
      />
      "Show my trenches and marks"
    </label>
  </section>
}

view Award(is_earned: Bool, children: view()) {
  <li class.earned={is_earned}>
    <Icon name={icons.star}/>
    <span class="sr-only">
      if is_earned { "Earned: " } else { "Missed: " }
    </span>
    <span>children()</span>
  </li>
}
