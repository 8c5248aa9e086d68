// Colors the game's marks for a terminal, so that they stand out from the map's lines.

// Text to print. Most marks take their color from their character, but a B may just be a letter. So
// `green_at` has the offset of each B that's the beacon's mark.
pub data Styled { text: Text, green_at: List<Size> }

pub fn unmarked(take text: Text) -> Styled { Styled { text, green_at: [] } }

pub fn beacon_mark() -> Styled { Styled { text: "B", green_at: [0] } }

pub fn join(parts: [Styled]) -> Styled {
  var whole = unmarked("")
  for part in parts {
    for at in part.green_at { whole.green_at.push(whole.text.size + at) }
    whole.text.add(part.text)
  }

  whole
}

const plain = "\u{1b}[0m"
const green = "\u{1b}[32m"

// These characters mean the same wherever the game prints them.
table style_of(mark: Char) -> Str? {
  '@'                => "\u{1b}[1;36m"  // bold cyan
  '*'                => "\u{1b}[1;33m"  // bold yellow
  '^'                => "\u{1b}[31m"    // red
  '/' or '\\' or '_' => "\u{1b}[2m"     // faint
  _                  => none
}

pub fn in_color(styled: Styled) -> Text {
  var painted = "", at = 0
  for mark in styled.text.chars {
    style = if styled.green_at.has(at) { green } else { style_of(mark) }
    if style is some(code) { painted.add("{code}{mark}{plain}") } else { painted.push_char(mark) }
    at += mark.utf8_size()
  }

  painted
}

expect in_color(unmarked("a @\n")) == "a \u{1b}[1;36m@\u{1b}[0m\n"

expect in_color(join([unmarked("B & ["), beacon_mark(), unmarked("]")]))
  == "B & [\u{1b}[32mB\u{1b}[0m]"
