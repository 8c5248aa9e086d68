// The rows as they're printed without color.
pub fn lines_of(canvas: Canvas) -> List<Text> {
  canvas.styled().text.split('\n').map(line => "{line}")
}

// The column and row of each green character, in reading order.
pub fn green_places(canvas: Canvas) -> List<(Int, Int)> {
  styled = canvas.styled()
  styled.green_at.map(at => {
    above = styled.text[..at].split('\n').list()
    (above[above.size - 1].size, above.size - 1)
  })
}

test "a green mark moves with its picture, and loses its color if it's written over" {
  var picture = Canvas(), canvas = Canvas()
  picture.write_styled(1, 1, paint.join([paint.unmarked("B"), paint.beacon_mark()]))
  canvas.write(0, 0, "top  ")
  canvas.paste(2, 1, picture)
  expect lines_of(canvas) == ["top", "", "   BB"] and green_places(canvas) == [(4, 2)]

  canvas.write(4, 2, "B")
  expect green_places(canvas).is_empty()
}
