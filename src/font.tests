import server/scenarios
import ./main { creek, expect_report }

test "the font has all of printable ASCII, and common accents" {
  for byte in u8(32)..127 { expect can_draw("{Char(byte)}") }
  expect can_draw("Río São Rhône Taupō Łódź m³")
  expect not can_draw("長江")
}

test "a character that the font lacks is a box" {
  expect letter("長") == letter("\u{fffd}") and letter("長").strokes.size == 4
}

test "letters follow one another, and an accent takes no room" {
  expect letter("").width == 0.0 and letter("n").width == 7.0 and letter("n n").width == 23.0
  expect letter("ñn").width == letter("nn").width
}

test "an accent rises over a capital, and replaces the dot of an i" {
  expect letter("é").height == 14.0 and letter("É").height == 18.0
  expect letter("í").strokes.size == 2
  expect letter("į").height == letter("i").height  // An accent below it leaves the dot.
}

test "a long text loses no letter" {
  expect letter("n".repeat(300)).strokes.size == 300 * letter("n").strokes.size
}

test "no two printable characters look the same" {
  shapes = List.filled_by(95, at => letter("{Char(u8(32 + at))}").strokes)
  for shape in shapes { expect shapes.count(other => other == shape) == 1 }
}

test "a second accent goes above the first, and not through it" {
  expect letter(each("ề", "ế")).height > letter("ê").height + 2.0
  expect can_draw("Sông Hồng") and not can_draw("Ấp")
}

// Returns every accented Latin letter, as its plain letter and then its accents.
fn accented_letters() -> List<List<Char>> {
  List
    .filled_by(0x1f00, code => unicode.nfd("{Char.of(u32(code)) else ' '}").char_list())
    .filter(parts => parts.size > 1 and parts[0] is 'a'..='z' | 'A'..='Z')
}

test "a letter that gets no warning has each accent clear of the rest, and inside its line" {
  for parts in accented_letters() {
    text = parts.map(part => "{part}").join("")
    if not can_draw(text) {
      expect parts.size > 2 or not glyphs.has(parts[1])
      continue
    }

    var strokes = letter(text).strokes
    for accent in reverse parts[1..] {
      own = strokes.split_off(strokes.size - glyph_of(accent).strokes.size)
      top = strokes.flat_map(stroke => [stroke.from.y, stroke.to.y]).max() else panic("it has some")
      heights = own.flat_map(stroke => [stroke.from.y, stroke.to.y])
      expect heights.all(y => top + 1.0 < y < 18.5) or heights.all(y => y <= 0.0)
    }
  }
}

test "a name that the font can't spell gets a warning" with scenarios {
  warning = "ribbons: the font lacks characters in \"洞庭湖\", so they're drawn as boxes\n"
  expect_report(creek + "wetland: 洞庭湖", "", "Scale: 1 pixel = 3 ML\n", warning)
  text = "unit: GL\nsource: Hills\nwetland: 洞庭湖\nHills -> 洞庭湖: 1200\n"
  expect_report(text, "", "Scale: 1 pixel = 3 GL\n", warning)
}
