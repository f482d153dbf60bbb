fn picture(draw: fn(edit Canvas)) -> Text {
  var canvas = Canvas(4, 2, Point.from_inches(4, -4), 1.0, :usual), frame = Frame.new((4, 2))
  draw(edit canvas)
  canvas.copy_to(edit frame)
  frame.text().trim_end()
}

test "north is up, and what's off the canvas is left out" {
  corners = [(0, -50), (0, 0), (50, 0)].map(((x, y)) => Point.from_inches(x, y))
  expect picture((edit canvas) => canvas.lines(corners, :white)) == "⡏⠉⠉⠉\n⡇"
}

test "a line is the same from either end" (x: i8, y: i8) {
  (from, to) = (Point.from_inches(3, -3), Point.from_inches(x, y))
  expect picture((edit canvas) => canvas.line(from, to, :white))
    == picture((edit canvas) => canvas.line(to, from, :white))
}
