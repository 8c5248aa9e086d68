// A sheet of ASCII characters that grows to hold whatever is written on it.

pub type Canvas { rows: List<List<u8>> }

pub fn Canvas.new() -> Canvas { Canvas { rows: [] } }

pub fn Canvas.write(edit self, column: Size, row: Size, text: Str) {
  require text.is_ascii()

  @rows.grow_to(row + 1, [])
  edit line = @rows[row]
  line.grow_to(column + text.size, ' ')
  for at, byte in text.bytes { line[column + at] = byte }
}

// Writes each line below the one before.
pub fn Canvas.write_lines(edit self, column: Size, row: Size, lines: [Text]) {
  for at, line in lines { @write(column, row + at, line) }
}

pub fn Canvas.lines(self) -> List<Text> { @rows.map(row => row.trim_end().utf8_lossy()) }
