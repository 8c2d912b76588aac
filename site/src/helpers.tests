// Steps and questions for the page's tests. Places are in tiles, from the floor's top left corner.
import json
import test_tabs { BrowserTab, TestColor, css, open_blank_tab, wait }
import ./color { Color }
import ./dig { Dig }
import ./grid { Slab }
import ./journal { Journal }

// `columns` is the floor's width in tiles, and `height` is the window's in pixels.
pub data Player { tab: BrowserTab, columns: Int, has_touch_screen: Bool, height: Int = 800 }

// Every player is made here, so a save is always there before the page loads. Players with the same
// `browser` are tabs that share a save.
pub fn Player.new(
  address: Str = "/",
  columns: Int = 25,
  save: Str? = none,
  browser: Str = "tab",
  has_touch_screen: Bool = false,
) -> Player {
  tab = open_blank_tab(browser: browser)
  if has_touch_screen { tab.add_touch_screen() }
  if save is some(text) { tab.store(:local, "journal", text) }
  tab.visit(address)

  // Few frames are drawn, which keeps the animations cheap.
  tab.set_frame_rate(10)
  Player { tab, columns, has_touch_screen }
}

// A player who comes back to a dig that they left, once any pavement has melted.
pub fn Player.resume(dig: Dig, browser: Str = "tab", has_touch_screen: Bool = false) -> Player {
  player = Player(
    "/?site={dig.site.id}",
    dig.site.floor.grid.width(),
    save: saved_text(dig),
    browser: browser,
    has_touch_screen: has_touch_screen,
  )
  wait(3s)
  player
}

pub fn Player.on_phone(dig: Dig) -> Player {
  var player = Player.resume(dig, has_touch_screen: true)
  player.resize(360, 740)
  player
}

pub fn saved_text(dig: Dig) -> Text {
  var journal = Journal {}
  journal.record(dig)
  json.encode(journal)
}

// Another tab saves this text while the page is open, and the page doesn't hear of it, as happens
// while it's frozen. It finds the text at its next move or reload.
pub fn Player.miss_save(self, text: Str) { @tab.store(:local, "journal", text, is_heard: false) }

pub fn Player.resize(edit self, width: Int, height: Int, pixel_ratio: F64 = 1.0) {
  @tab.resize(width, height, pixel_ratio: pixel_ratio)
  @height = height
}

// Whether all that matches is between the window's top and its bottom.
pub fn Player.is_on_screen(self, part: Str) -> Bool {
  height = F64(@height)
  @tab.bounding_boxes(part).all(box => box.y >= 0.0 and box.y + box.height < height)
}

fn Player.pixel(self, tiles: F64) -> F64 {
  (tiles + 1.5) * @tab.bounding_box(css("#board")).width / F64(@columns + 3)
}

pub fn Player.point(self, x: F64, y: F64) { @tab.point_at(css("#board"), @pixel(x), @pixel(y)) }

pub fn Player.click(self, x: F64, y: F64) {
  @point(x, y)
  @tab.pointer_down()
  @tab.pointer_up()
}

// Puts a finger down, slides it to each of `stops`, and lifts it. A stop is in pixels right and
// down from where the finger landed.
pub fn Player.touch(self, x: F64, y: F64, stops: [(F64, F64)] = []) {
  board = css("#board")
  (left, top, before) = (@pixel(x), @pixel(y), @tab.bounding_box(board))
  @tab.finger_down(board, left, top)
  for (right, down) in stops {
    scrolled = before.y - @tab.bounding_box(board).y
    @tab.finger_move(board, left + right, top + down + scrolled)
  }

  @tab.finger_up()
}

pub fn Player.mark(self, tool: Str, x: F64, y: F64) {
  @tab.click(tool)
  @click(x, y)
}

// The slabs left, the share that's drawn and the clashes.
pub fn Player.figures(self) -> Text { @text(".figures dd") }

pub fn Player.dig(self, column: Int, row: Int) {
  @tab.click("Dig")
  @click(F64(column) * 5.0 + 2.5, F64(row) * 5.0 + 2.5)
}

pub fn Player.restore_doorstep(self) {
  @mark("Upright mirror", 12.5, 1.0)
  @mark("Level mirror", 1.0, 7.5)
  for (column, row) in [(0, 0), (0, 1), (2, 0)] { @dig(column, row) }
}

// Marks a repeat to the right along the bottom of The Doorstep, and takes the pointer away.
pub fn Player.mark_repeat(self, tiles: Int) {
  @mark("Repeat", 0.5, 13.5)
  @click(0.5 + F64(tiles), 13.5)
  @tab.hover(css("h1"))
  wait(200ms)
}

pub fn Player.text(self, selector: Str) -> Text { @tab.texts(css(selector)).join("|") }

pub fn Player.color_at(self, x: F64, y: F64) -> TestColor {
  @tab.color_at(css("#board"), @pixel(x), @pixel(y))
}

// The letter of the stone color that's painted at a place, "!" for the pink of a clash, or "_"
// for anything else.
pub fn Player.paint_at(self, x: F64, y: F64) -> Text {
  seen = @color_at(x, y)
  if seen.r > 245 and seen.g < 90 and 140 < seen.b < 170 { return "!" }
  color = Color.all.first_where(
    it => (it.r - seen.r).abs() <= 12
      and (it.g - seen.g).abs() <= 12
      and (it.b - seen.b).abs() <= 12
  )
  color.map(it => "{it.letter}") else "_"
}

// Whether one of the marks' pale lines is painted at a place.
pub fn Player.has_mark_at(self, x: F64, y: F64) -> Bool {
  seen = @color_at(x, y)
  [(127, 227, 240), (211, 177, 255), (200, 245, 110)].any(
    ((r, g, b)) => (r - seen.r).abs() + (g - seen.g).abs() + (b - seen.b).abs() < 60
  )
}

// A thin line is blended with what's under it, so this only asks which color is nearest.
pub fn Player.is_tinted_at(self, x: F64, y: F64, color: Color) -> Bool {
  seen = @color_at(x, y)
  Color.all.min_by(it => (it.r - seen.r).abs() + (it.g - seen.g).abs() + (it.b - seen.b).abs())
    == color
}

// What's painted in the middle of each of a row's cells, once the pointer has left the board and
// any slab has gone.
pub fn Player.row(self, y: Int, from: Int, to: Int) -> Text {
  @tab.hover(css("h1"))
  wait(700ms)
  var letters = ""
  for x in from..to { letters += @paint_at(F64(x) + 0.5, F64(y) + 0.5) }
  letters
}

// What's painted at sixteen places across a trench's letter.
pub fn Player.letter_of(self, trench: Slab) -> List<TestColor> {
  (x, y) = (F64(trench.corner().x), F64(trench.corner().y))
  List.filled_by(16, i => @color_at(x + 0.08 * F64(i % 4) + 0.03, y + 0.08 * F64(i / 4) + 0.03))
}

// Whether a cell has the green of the last blank ones.
pub fn Player.is_lit(self, x: Int, y: Int) -> Bool {
  seen = @color_at(F64(x) + 0.17, F64(y) + 0.5)
  seen.r < 40 and seen.g > 230
}

// Whether a cell has the blue of a test round it.
pub fn Player.is_picked_out(self, x: Int, y: Int) -> Bool {
  wait(200ms)
  seen = @color_at(F64(x) + 0.11, F64(y) + 0.11)
  seen.r < 120 and seen.b > 220
}

// Whether a slab's bottom edge is dashed in black and white.
pub fn Player.is_outlined(self, column: Int, row: Int) -> Bool {
  wait(200ms)
  edge =
    List.filled_by(8, i => @color_at(5.0 * F64(column) + 0.5 + F64(i) / 8.0, 5.0 * F64(row + 1)))
  edge.any(seen => min(seen.r, seen.b) > 240) and edge.any(seen => max(seen.r, seen.b) < 60)
}

// Row 8 is dug up from column 6 to 15 as "bb.ggr.#.r", and a repeat of 9 ties each end of the
// trenches to the other. Rows 6 to 10 all disagree there, so columns 6, 15 and 24 clash in each.
pub fn player_with_clashes() -> Player {
  player = Player()
  player.mark_repeat(9)
  player
}
