test "the font has all of printable ASCII, and common accents" {
  for byte in u8(32)..127 { expect can_draw("{Char(byte)}") }
  expect can_draw("Río São Rhône Taupō Łódź m³")
  expect not can_draw("長江")
}

test "a character that the font lacks is a box" {
  expect letter("長") == letter("\u{fffd}") and letter("長").strokes.size == 4
}

test "letters follow one another, and an accent takes no room" {
  expect letter("").width == 0.0 and letter("n").width == 7.0 and letter("n n").width == 23.0
  expect letter("ñn").width == letter("nn").width
}

test "an accent rises over a capital, and replaces the dot of an i" {
  expect letter("é").height == 14.0 and letter("É").height == 18.0
  expect letter("í").strokes.size == 2
}

test "a long text loses no letter" {
  expect letter("n".repeat(300)).strokes.size == 300 * letter("n").strokes.size
}

test "no two printable characters look the same" {
  shapes = List.filled_by(95, at => letter("{Char(u8(32 + at))}").strokes)
  for shape in shapes { expect shapes.count(other => other == shape) == 1 }
}

test "a second accent goes above the first, and not through it" {
  expect letter(each("ề", "ế")).height > letter("ê").height + 2.0
}
