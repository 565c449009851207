// A font of pen strokes, which can be drawn at any size and weight.
//
// Each line of glyphs.txt has a character, or U+ and its number, and then the moves of a pen. A
// move is a letter and a point x,y, with y upward from the baseline and capitals 13 high:
//
//   m  lifts the pen             h  draws a quarter of an ellipse that starts horizontally
//   l  draws a straight line     v  draws one that starts vertically
//
// An accent is centered on x = 0, at the height for a small letter.
import math { pi }
import unicode

const glyph_file: [u8] = embed "glyphs.txt"
const glyphs: Map<Char, Lettering> = parse_glyphs()
const missing_glyph: Char = '\u{fffd}'
const small_letter_height = 9.0
const accent_height = 4.0
const highest_accent_lift = 4.0  // A line has room for one accent over a capital.
const letter_spacing = 3.0
const space_width = 3.0
const strokes_per_arc = 6

pub data Point { x: F64, y: F64 }
pub data Stroke { from: Point, to: Point }

// The strokes of a glyph or a line of text, with how far they reach to the right and upward.
pub data Lettering {
  strokes: List<Stroke> = [],
  width: F64 = 0.0,
  height: F64 = 0.0,
  has_box: Bool = false,
}

// Lays out a line of text. A character that the font lacks becomes a box, and so does an accent
// that there's no room for.
pub fn letter(text: Str) -> Lettering {
  var line = Lettering {}, pen = 0.0, accent_at = Point { x: 0.0, y: 0.0 }
  chars = unicode.nfd(text).char_list()
  for at, char in chars {
    is_dotless = char == 'i' and chars.get(at + 1) is some(next) and is_upper_accent(next)
    is_crowded = is_upper_accent(char) and accent_at.y > highest_accent_lift
    shown = if is_crowded or not glyphs.has(char) { missing_glyph } else { char }
    glyph = glyph_of(if is_dotless { 'ı' } else { shown })
    if shown == missing_glyph { line.has_box = true }
    if is_upper_accent(shown) {
      line.add(glyph, accent_at.x, accent_at.y)
      accent_at.y += accent_height
    } else if is_accent(shown) {
      line.add(glyph, accent_at.x, 0.0)
    } else {
      line.add(glyph, pen, 0.0)
      accent_at = Point { x: pen + glyph.width / 2.0, y: glyph.height - small_letter_height }
      pen += glyph.width + letter_spacing
    }
  }

  line
}

pub fn can_draw(text: Str) -> Bool { not letter(text).has_box }

fn is_accent(char: Char) -> Bool { char is '\u{300}'..='\u{36f}' and glyphs.has(char) }

fn is_upper_accent(char: Char) -> Bool { is_accent(char) and glyph_of(char).height > 0.0 }

fn glyph_of(char: Char) -> Lettering { glyphs.get(char) else panic("the font has the character") }

fn Lettering.add(edit self, glyph: Lettering, x: F64, y: F64) {
  for Stroke { from, to } in glyph.strokes {
    @add_stroke(Point { x: from.x + x, y: from.y + y }, Point { x: to.x + x, y: to.y + y })
  }
}

fn Lettering.add_stroke(edit self, from: Point, to: Point) {
  @strokes.push(Stroke { from, to })
  @width = max(@width, max(from.x, to.x))
  @height = max(@height, max(from.y, to.y))
}

fn Lettering.add_arc(edit self, from: Point, to: Point, center: Point) {
  var pen = from
  for step in 1..strokes_per_arc {
    angle = pi / 2.0 * F64(step) / F64(strokes_per_arc)
    next = Point {
      x: center.x + (from.x - center.x) * angle.cos() + (to.x - center.x) * angle.sin(),
      y: center.y + (from.y - center.y) * angle.cos() + (to.y - center.y) * angle.sin(),
    }

    @add_stroke(pen, next)
    pen = next
  }

  @add_stroke(pen, to)
}

fn parse_glyphs() -> Map<Char, Lettering> {
  var parsed = Map<Char, Lettering>()
  parsed[' '] = Lettering { width: space_width }
  for line in glyph_file.utf8_lossy().lines() {
    words = line.words().list()
    parsed[parse_char(words[0]) else panic("a glyph's name is wrong")] = parse_moves(words[1..])
  }

  parsed
}

fn parse_char(name: Str) -> Char? {
  digits = name.strip_prefix("U+") else return name.char_list().first()
  Char.of(u32(try digits.parse_digits(16)))
}

fn parse_moves(moves: [Str]) -> Lettering {
  var glyph = Lettering {}, pen = Point { x: 0.0, y: 0.0 }
  for move in moves {
    to = parse_point(move[1..]) else panic("a glyph's point is wrong")
    match move[0] {
      'm' => {}
      'l' => glyph.add_stroke(pen, to)
      'h' => glyph.add_arc(pen, to, Point { x: pen.x, y: to.y })
      'v' => glyph.add_arc(pen, to, Point { x: to.x, y: pen.y })
      else => panic("a glyph's move is wrong")
    }

    pen = to
  }

  glyph
}

fn parse_point(text: Str) -> Point? {
  (x, some(y)) = text.cut(',') else return none
  Point { x: try x.to_float(), y: try y.to_float() }
}
