// A sheet of ASCII characters that grows to hold whatever is written on it.
import ./paint { Styled }

data Cell { byte: u8 = ' ', is_green: Bool = false }

pub type Canvas { rows: List<List<Cell>> }

pub fn Canvas.new() -> Canvas { Canvas { rows: [] } }

pub fn Canvas.height(self) -> Size { @rows.size }

fn Canvas.make_room(edit self, row: Size, width: Size) {
  @rows.grow_to(row + 1, [])
  @rows[row].grow_to(width, Cell {})
}

pub fn Canvas.write(edit self, column: Size, row: Size, text: Str) {
  require text.is_ascii()

  @make_room(row, column + text.size)
  for at, byte in text.bytes { @rows[row][column + at] = Cell { byte } }
}

pub fn Canvas.write_styled(edit self, column: Size, row: Size, styled: Styled) {
  @write(column, row, styled.text)
  for at in styled.green_at { @rows[row][column + at].is_green = true }
}

// Writes each line below the one before.
pub fn Canvas.write_lines(edit self, column: Size, row: Size, lines: [Text]) {
  for at, line in lines { @write(column, row + at, line) }
}

// Copies a picture onto this canvas, with its top left corner at that place.
pub fn Canvas.paste(edit self, column: Size, top: Size, picture: Canvas) {
  for row, cells in picture.rows {
    @make_room(top + row, column + cells.size)
    for at, cell in cells { @rows[top + row][column + at] = cell }
  }
}

// Has a line for each row, without the spaces at its end.
pub fn Canvas.styled(self) -> Styled {
  var bytes = List<u8>(), green_at = List<Size>()
  for row, cells in @rows {
    if row > 0 { bytes.push('\n') }

    last = cells.find_last_where(cell => cell.byte != ' ') else continue
    for cell in cells[..last + 1] {
      if cell.is_green { green_at.push(bytes.size) }
      bytes.push(cell.byte)
    }
  }

  Styled { text: bytes.into_text() else panic("only ASCII is written"), green_at }
}
