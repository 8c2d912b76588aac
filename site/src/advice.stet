// A line on what to try next. It goes only by what the player can see.
import ./dig { Dig }
import ./survey { Survey }
import ./words

// `suspects` are the rows without which there would be no clashes.
pub fn next_step(dig: Dig, survey: Survey, suspects: [Int]) -> Text {
  if survey.clash_count() > 0 { return blame(suspects) }
  if dig.site.id == "doorstep" and first_lesson(dig) is some(lesson) { return lesson }
  if dig.symmetries().is_empty() and dig.slabs_left() > 0 {
    return "Look for a symmetry in the open trenches, or lift a slab to see more of the pattern."
  }

  gaps = survey.gaps().with_noun("cell is", "cells are")
  match (survey.gaps() > 0, dig.slabs_left() > 0) {
    (true, true) => "{gaps} still blank. Look for another symmetry, or dig in a gap."
    (true, false) => "{gaps} still blank, with no slabs left. Find another symmetry, or start over."
    (false, _) => {
      "Every cell is drawn and nothing clashes, yet this isn't the real floor. One of your marks "
        + "fails somewhere that you haven't dug."
    }
  }
}

fn blame(suspects: [Int]) -> Text {
  var numbers = suspects.map(words.mark_number)
  last = numbers.pop() else return "No one mark explains every clash, so at least two are wrong."
  listed = if numbers.is_empty() { last } else { "{numbers.join(", ")} or {last}" }
  "Switching off mark {listed} would end the clashes."
}

// The lesson stops if the player goes their own way.
fn first_lesson(dig: Dig) -> Text? {
  match dig.symmetries() {
    [] => {
      "Trench A is the same on its left as on its right. Pick the upright mirror, slide it over "
        + "the black tile in the middle until it fits, and click."
    }
    [:mirror(:upright(25))] => {
      "The small squares are predictions. Now try the level mirror on the same black tile."
    }
    [:mirror(:upright(25)), :mirror(:level(15))] if dig.lifted.is_empty() => {
      "No mirror reaches the bare slabs. Pick Dig and lift one, and the mirrors will copy what you "
        + "find."
    }
    else => none
  }
}
