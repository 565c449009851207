test "text wraps at spaces, and a long word widens its label" {
  wrapped = Label {}.with_text("On the Murrumbidgee", :name, 80).with_text("5 GL", :detail, 80)
  expect wrapped.lines.map(line => line.text) == ["On the", "Murrumbidgee", "5 GL"]
  expect wrapped.width() == Line("Murrumbidgee", :name).width and wrapped.height() == 69
  expect wrapped.place(200, 10, :right).map(row => (row.left + row.line.width, row.top))
    == [(200, 10), (200, 33), (200, 56)]
}

test "a stem is solid, with soft sides" {
  var rows = Band.new(10, 12, 1)
  Caption { line: Line("l", :name), left: 3, top: 0 }.draw(edit rows)
  expect List.filled_by(5, x => rows.get(x + 3, 12).red) == [255, 185, 0x14, 185, 255]
}

// The nearest pixel can be 0.71 from a stroke, where the faintest pen leaves a green of 184.
test "every stroke of a line is inked, inside the line's own box" {
  text = List.filled_by(95, at => "{Char(u8(32 + at))}").join("") + " ÉñçŁ³"
  line = Line(text, each(Style.all))
  var rows = Band.new(line.width, 0, line.style.height)
  Caption { line, left: 0, top: 0 }.draw(edit rows)
  for stroke in font.letter(text).strokes {
    for point in [stroke.from, stroke.to] {
      x = (2.0 + point.x * line.style.size).round().to_int_clamped(-1, line.width)
      y = (F64(line.style.baseline) - point.y * line.style.size).round().to_int_clamped(-1, 99)
      expect rows.get(x, y).green < 185
    }
  }
}
