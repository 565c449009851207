// Measures, wraps and draws text.
import unicode/wrapping
import ./band { Band, line_opacity, rgb }
import ./font { Point, Stroke }

// `size` is in pixels to the font's unit. `baseline` is in pixels from the top of the line.
pub table Style | size: F64 | pen_width: F64 | baseline: Int | height: Int | color: Int {
  title         | 1.6       | 2.6            | 30            | 40          | 0x14283c
  name          | 1.0       | 1.6            | 18            | 23          | 0x14283c
  detail        | 1.0       | 1.3            | 18            | 23          | 0x4d5c6b
  warning       | 1.0       | 1.4            | 18            | 23          | 0xb02a30
}

// The room on each side of a line for the width of the pen.
const padding = 2

pub data Line { text: Text, style: Style, width: Int }

pub fn Line.new(text: Str, style: Style) -> Line {
  reach = (font.letter(text).width * style.size).ceil().to_int() else panic("a width is finite")
  Line { text, style, width: reach + 1 + 2 * padding }
}

// Lines of text, one below another.
pub data Label { lines: List<Line> = [] }

// Adds text, broken at its spaces to fit a width. A longer word is kept whole.
pub fn Label.with_text(take self, text: Str, style: Style, width: Int) -> Label {
  rows = wrapping.at_spaces(text, F64(width), word => F64(Line(word, style).width))
  Label { lines: @lines + rows.map(row => Line(row, style)) }
}

pub fn Label.width(self) -> Int { @lines.map(line => line.width).max() else 0 }

pub fn Label.height(self) -> Int { @lines.sum(line => line.style.height) }

pub type Alignment = left | center | right

// Places each line with its left end, its center or its right end at x.
pub fn Label.place(self, x: Int, top: Int, alignment: Alignment) -> List<Caption> {
  var captions = List<Caption>(), y = top
  for line in @lines {
    left = match alignment {
      :left => x
      :center => x - line.width / 2
      :right => x - line.width
    }

    captions.push(Caption { line, left, top: y })
    y += line.style.height
  }

  captions
}

// A line at its place in the picture. It draws nothing outside its own width and height.
pub data Caption { line: Line, left: Int, top: Int }

pub fn Caption.draw(self, edit band: Band) {
  style = @line.style
  (first, end) = (max(@top, band.top), min(@top + style.height, band.bottom))
  if first >= end { return }

  opacities = @line.opacities()
  for y in first..end {
    for x in 0..@line.width {
      opacity = opacities[(y - @top) * @line.width + x]
      if opacity > 0 { band.blend(@left + x, y, rgb(style.color), opacity) }
    }
  }
}

// Each pixel takes its opacity from the nearest stroke, so that joints aren't inked twice.
fn Line.opacities(self) -> List<u8> {
  var opacities = List.filled(@width * @style.height, u8(0))
  for stroke in font.letter(@text).strokes {
    (from, to) = (to_pixels(stroke.from, @style), to_pixels(stroke.to, @style))
    (left, right) = pixels_near(from.x, to.x, @width)
    (top, bottom) = pixels_near(from.y, to.y, @style.height)
    for y in top..bottom {
      for x in left..right {
        distance = distance_to(Stroke { from, to }, Point { x: F64(x), y: F64(y) })
        edit opacity = opacities[y * @width + x]
        opacity = max(opacity, line_opacity(@style.pen_width, distance))
      }
    }
  }

  opacities
}

fn to_pixels(point: Point, style: Style) -> Point {
  Point { x: F64(padding) + point.x * style.size, y: F64(style.baseline) - point.y * style.size }
}

fn pixels_near(from: F64, to: F64, limit: Int) -> (Int, Int) {
  ((min(from, to) - 1.0).to_int_clamped(0, limit), (max(from, to) + 3.0).to_int_clamped(0, limit))
}

fn distance_to(stroke: Stroke, point: Point) -> F64 {
  (run, rise) = (stroke.to.x - stroke.from.x, stroke.to.y - stroke.from.y)
  (x, y) = (point.x - stroke.from.x, point.y - stroke.from.y)
  along = ((x * run + y * rise) / (run * run + rise * rise)).clamp(0.0, 1.0)
  ((x - along * run).powi(2) + (y - along * rise).powi(2)).sqrt()
}
