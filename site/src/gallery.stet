// The dialog for choosing a floor. Those that have been restored hang in it as pictures.
import browser
import icons { Icon }
import widgets/dialog
import ./address
import ./floor { Floor }
import ./game
import ./paint/pen { css_color, when_given_back }
import ./rescue
import ./sites
import ./villa { Room, rooms }

pub view Gallery(on.close) {
  live restored = rooms.count(room => game.journal.entry(room.id).best > 0)

  <dialog.Dialog class="gallery" aria-label="Floors" on.close={on.close()}>
    <header>
      <hgroup>
        <h2>"The villa"</h2>
        <p>"{@restored} of {rooms.size} floors restored"</p>
      </hgroup>
      <button class="ghost icon" aria-label="Close" on.click={on.close()}>
        <Icon name={icons.x}/>
      </button>
    </header>
    <ol>
      for i, room in rooms key room.id {
        <li><RoomLink room={room} number={i + 1} on.follow={on.close()}/></li>
      }
    </ol>
    <RescueDigs on.follow={on.close()}/>
  </dialog.Dialog>
}

view RescueDigs(on.follow) {
  live begun = sites.begun_lots(game.journal)

  <section class="rescue">
    <hgroup>
      <h2>"Rescue digs"</h2>
      <p>"There are thousands more floors across town. Send a friend the address to share one."</p>
    </hgroup>
    <div class="row">
      <button
        on.click={
          address.go_to_random_lot()
          on.follow()
        }
      >
        <Icon name={icons.dices}/>
        "Dig a new lot"
      </button>
    </div>
    if not @begun.is_empty() {
      <nav class="lots" aria-label="Lots that you've begun">
        for number in @begun {
          id = rescue.id_of(number)
          <a href="?site={id}" on.click={on.follow()}>
            "Lot {number} {"★".repeat(game.journal.entry(id).best)}"
          </a>
        }
      </nav>
    }
  </section>
}

view RoomLink(room: Room, number: Int, on.follow) {
  live entry = game.journal.entry(room.id)

  <a href="?site={room.id}" aria-current={room.id == game.dig.site.id} on.click={on.follow()}>
    <div class="picture" aria-hidden="true">
      if @entry.best > 0 {
        <canvas on.mount={keep_painted(element, room.floor())}></canvas>
      } else {
        "{number}"
      }
    </div>
    <span class="name">{room.name}</span>
    if @entry.best > 0 {
      <small class="stars" role="img" aria-label="{@entry.best} of 3 stars">
        "{"★".repeat(@entry.best)}{"☆".repeat(3 - @entry.best)}"
      </small>
    } else if @entry.lifted.is_empty() and @entry.marks.is_empty() {
      <small>"Buried"</small>
    } else {
      <small>"Being dug"</small>
    }
  </a>
}

fn keep_painted(canvas: HTMLCanvasElement, take floor: Floor) {
  paint_thumbnail(canvas, floor)
  when_given_back(canvas, () => paint_thumbnail(canvas, floor))
}

fn paint_thumbnail(canvas: HTMLCanvasElement, floor: Floor) {
  side = 8
  canvas.width = floor.grid.width() * side
  canvas.height = floor.grid.height() * side
  pen = canvas.get_context("2d") else return
  for cell, color in floor.tiles {
    pen.fill_style = css_color(color)
    pen.fill_rect(cell.x * side, cell.y * side, side, side)
  }
}
