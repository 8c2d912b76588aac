// The colors that the canvas shares with the page round it. They're written once, in style.css, and
// read from there as the program is built.
const style_sheet: Str = embed "../../style.css"

pub const ink = declared("ink")
pub const chalk = declared("chalk")
pub const dust = declared("dust")
pub const clash_color = declared("clash")
pub const test_color = declared("test")
pub const mirror_color = declared("mirror")
pub const turn_color = declared("turn")
pub const repeat_color = declared("repeat")

// The value in a line such as `--ink: #1d1a19;`. The build fails if there's no such line.
fn declared(name: Str) -> Text {
  rest = style_sheet.cut_text("--{name}: #").1 else panic("style.css gives the color")
  "#{rest.cut(';').0}"
}
