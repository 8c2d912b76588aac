// How the page names things. Rows and columns are counted from 1, as they are on the curb.
import ./dig { Dig, Refusal, rows_on }
import ./doubt { MarkTest, count_under }
import ./grid { Cell, Slab, slab_side }
import ./hint { Hint }
import ./reading { Prediction, Reading, read }
import ./spread { Spread, Tile }
import ./survey { Survey, Tally }
import ./symmetry { Symmetry }
import ./tool { Aim, Tool }

// In the code a mark goes by its row in the notebook, counted from 0.
pub fn mark_number(row: Int) -> Text { "{row + 1}" }

pub fn trench_letter(index: Int) -> Text { "{Char(u8(65 + index))}" }

pub table refusal(reason: Refusal) -> Str {
  :off_site     => "That's outside the site."
  :already_open => "That trench is already open."
  :under_car    => "A car is parked on that slab, and nobody can find its owner."
  :permit_spent => "The permit allows no more slabs."
}

pub table how_to_use(tool: Tool) -> Str {
  :dig                                      => "Choose a slab to lift. It can't be put back."
  :look                                     => "Point at any cell to see where its color comes from."
  :upright or :level or :falling or :rising => "Slide the mirror over the floor, and click to mark it."
  :half_turn or :quarter_turn               => "Find the point that the pattern turns on, and click to mark it."
  :repeat                                   => "Choose a first tile, and drag to its twin in the next copy of the pattern, or click each in turn."
}

pub fn place(cell: Cell) -> Text { "column {cell.x + 1}, row {cell.y + 1}" }

// A distance in half tiles, as the curb would number it: 13 is the middle of the thirteenth tile,
// and 13½ is its far edge.
fn curb_number(halves: Int) -> Text { "{(halves + 1) / 2}{if halves % 2 == 0 { "½" } else { "" }}" }

fn point(x: Int, y: Int) -> Text { "column {curb_number(x)}, row {curb_number(y)}" }

pub fn name(symmetry: Symmetry) -> Text {
  position = match symmetry {
    :mirror(:upright(x)) => "on column {curb_number(x)}"
    :mirror(:level(y)) => "on row {curb_number(y)}"
    :mirror(:falling(drop)) => "from {place(Cell { x: max(0, -drop), y: max(0, drop) })}"
    :mirror(:rising(sum)) => "where column + row = {sum + 1}"
    :half_turn(center) => "on {point(center.x, center.y)}"
    :quarter_turn(pivot) => "on {point(pivot.x, pivot.y)}"
    :repeat(right, down) => distance(right, down)
  }

  "{Tool.for_symmetry(symmetry).label} {position}"
}

fn distance(right: Int, down: Int) -> Text {
  across = "{right.abs()} {if right > 0 { "right" } else { "left" }}"
  along = "{down.abs()} {if down > 0 { "down" } else { "up" }}"
  if down == 0 { across } else if right == 0 { along } else { "{across}, {along}" }
}

pub fn evidence(pairs: Tally) -> Text {
  total = (pairs.right + pairs.wrong).with_noun("pair", "pairs")
  if pairs.wrong > 0 { return "It fails on {pairs.wrong} of {total} of dug tiles" }
  if pairs.right > 0 { "It fits {total} of dug tiles" } else { "It pairs up no dug tiles yet" }
}

pub fn without(clashes: Int) -> Text {
  "Without it, {if clashes == 0 { "no clashes" } else { clashes.with_noun("clash", "clashes") }}"
}

pub fn mark_test(found: MarkTest) -> Text {
  (mark, is_one) = ("mark {mark_number(found.row)}", found.cells.size == 1)
  if found.cells.is_empty() { return "No cell rests on {mark} alone." }
  how_many = if is_one {
    "1 cell rests on {mark}"
  } else {
    "{found.cells.size} cells rest on {mark}"
  }

  slab = found.slab else {
    return "{how_many}, but no slab that you can lift has {if is_one { "it" } else { "any of them" }}."
  }

  tested = if is_one { "it" } else { "{count_under(slab, found.cells)} of them" }
  "{how_many}. The outlined slab, whose top left is at {place(slab.corner())}, would test {tested}."
}

pub fn hint(given: Hint) -> Text {
  match given {
    :false_mark(row) => "Mark {mark_number(row)} isn't true of the whole floor. Take it away."
    :symmetry(symmetry) => "The mosaicist used this one, so it's now marked: {name(symmetry)}."
    :also_true(symmetry) =>
      "This one is true of the floor too, so it's now marked: {name(symmetry)}."
    :slab(slab) => {
      corner = slab.corner()
      "Lift the slab that's outlined in gold, whose top left is at {place(corner)}."
    }
    :dead_end => "No true symmetry can finish this floor, on this permit. Best start over."
  }
}

pub fn progress(survey: Survey) -> Text {
  "{survey.percent_drawn()}% drawn with {survey.clash_count().with_noun("clash", "clashes")}"
}

pub fn lifted(trench: Int, predictions: Tally) -> Text {
  opened = "Trench {trench_letter(trench)} is open."
  total = (predictions.right + predictions.wrong).with_noun("prediction", "predictions")
  if predictions.wrong > 0 {
    return "{opened} It disproves {predictions.wrong} of {total}."
  }

  if predictions.right > 0 { "{opened} It confirms {total}." } else { opened }
}

// What the tool would do where it's pointing. `tried` already has any symmetry that's being tried.
pub fn prospect(aim: Aim, dig: Dig, tried: Survey) -> Text {
  match aim {
    :slab(slab) => slab_prospect(slab, dig, tried)
    :cell(cell) => account(read(tried.spread, cell), dig, tried.spread)
    :possible_start(cell) => "Choose a first tile for the repeat. This is {place(cell)}."
    :repeat_start(cell) => ask_for_twin(cell)
    :mark(mark) => {
      fit = evidence(survey.evidence(mark.symmetry, tried.spread.dug))
      "{name(mark.symmetry)}. {fit}, and leaves {progress(tried)}."
    }
  }
}

pub fn ask_for_twin(start: Cell) -> Text { "A repeat from {place(start)}. Which tile is its twin?" }

fn slab_prospect(slab: Slab, dig: Dig, tried: Survey) -> Text {
  if dig.refusal(slab) is some(reason) { return refusal(reason) }
  gaps = tried.gaps_under(slab)
  tested = (slab_side * slab_side - gaps).with_noun("predicted cell", "predicted cells")
  "Lifting this slab would fill {gaps.with_noun("blank cell", "blank cells")} and test {tested}."
}

fn account(reading: Reading, dig: Dig, spread: Spread) -> Text {
  if reading.predictions.is_empty() { return "Nothing reaches {place(reading.cell)} yet." }
  origins = reading.predictions.map(it => origin(it, reading.cell, dig, spread)).join("; ")
  "{if reading.is_clash() { "A clash at" } else { "At" }} {place(reading.cell)}: {origins}."
}

// Where one of a cell's colors comes from.
pub fn origin(prediction: Prediction, cell: Cell, dig: Dig, spread: Spread) -> Text {
  Prediction { color, source, .. } = prediction
  if source == cell { return "{color.name}, dug up here" }
  trench = dig.trenches().find(source.slab()) else panic("a source is in a trench")
  rows = rows_on(dig.marks)
  numbers = spread.carriers(Tile { cell, color }).map(carrier => mark_number(rows[carrier]))
  marks = "{if numbers.size == 1 { "mark" } else { "marks" }} {numbers.join(", ")}"
  "{color.name}, from trench {trench_letter(trench)} ({place(source)}) by {marks}"
}
