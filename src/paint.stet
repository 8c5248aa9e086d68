// Colors the game's marks for a terminal, so that they stand out from the map's lines.

const plain = "\u{1b}[0m"

// The screen draws this for a beacon's mark, so that it can be told from every other B. It's
// printed as B, so no other text may use it.
pub const beacon_mark: Char = '&'

// These characters mean the same wherever the game prints them.
table style_of(mark: Char) -> Str? {
  '@'                => "\u{1b}[1;36m"  // bold cyan
  '*'                => "\u{1b}[1;33m"  // bold yellow
  '^'                => "\u{1b}[31m"    // red
  paint.beacon_mark  => "\u{1b}[32m"    // green
  '/' or '\\' or '_' => "\u{1b}[2m"     // faint
  _                  => none
}

pub fn in_color(text: Str) -> Text {
  var painted = ""
  for mark in text.chars {
    painted.add(if style_of(mark) is some(style) { "{style}{mark}{plain}" } else { "{mark}" })
  }

  spell_marks(painted)
}

pub fn spell_marks(text: Str) -> Text { text.replace("{beacon_mark}", "B") }

expect in_color("a @\n") == "a \u{1b}[1;36m@\u{1b}[0m\n"
expect in_color("B [{beacon_mark}]") == "B [\u{1b}[32mB\u{1b}[0m]"
