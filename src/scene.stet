// Everything in the picture, at its final position, and how to paint any band of it.
import ./band { Band, Color, line_opacity, rgb }
import ./label { Caption, Style }
import ./ribbon { Ribbon, fill }
import ./scale { subpixels }

pub const hatch_color: Color = rgb(Style.warning.color)

// The opacity of each diagonal, repeating.
const hatch_pattern = [110, 255, 110, 0, 0, 0, 0]

const dash_width = 1.8
const dash_length = 7.0
const dash_period = 12.0
const hairline_width = 0.6  // This is less than any ribbon without dashes is thick.
const line_reach = 2  // No dash or hairline tints a pixel that's further than this from its ribbon.

// Each list is painted over those before it. `hatches` and `dashes` only mark a ribbon, and leave
// its own color showing in their gaps.
pub data Scene {
  width: Int = 0,
  height: Int = 0,
  ribbons: List<Ribbon> = [],
  hatches: List<Ribbon> = [],
  dashes: List<Ribbon> = [],
  bars: List<Ribbon> = [],
  captions: List<Caption> = [],
}

pub fn Scene.paint(self, top: Int, height: Int) -> Band {
  var band = Band.new(@width, top, height)
  for ribbon in @ribbons { draw_hairline(edit band, ribbon) }
  fill(edit band, @ribbons)
  for stub in @hatches { draw_hatching(edit band, stub) }
  for course in @dashes { draw_dashes(edit band, course) }
  fill(edit band, @bars)
  for caption in @captions { caption.draw(edit band) }
  band
}

// Draws diagonal lines over a level ribbon.
fn draw_hatching(edit band: Band, stub: Ribbon) {
  (top, bottom) = (stub.top.start, stub.bottom.start)
  for y in max(top / subpixels, band.top)..min(bottom.ceil_div(subpixels), band.bottom) {
    covered = min(bottom, (y + 1) * subpixels) - max(top, y * subpixels)
    for x in stub.left..stub.right {
      opacity = hatch_pattern[(x + y) % hatch_pattern.size] * covered / subpixels
      band.blend(x, y, stub.color, u8(opacity))
    }
  }
}

// A ribbon keeps its vertical thickness, so it narrows on a slope, and on a steep one it would fade
// out. This makes up what it lacks of a hairline, with a line along its middle.
fn draw_hairline(edit band: Band, ribbon: Ribbon) {
  thickness = F64(ribbon.bottom.start - ribbon.top.start) / F64(subpixels)
  if thickness < 1.0 { return }  // It has dashes.

  (left, right) = columns_near(band, ribbon)
  for x in left..right {
    tangent = Tangent.of(ribbon, x)
    lacking = hairline_width - thickness / tangent.length
    if lacking <= 0.0 { continue }
    (first, end) = tangent.rows_near(band, ribbon, 1.0)
    for row in first..end {
      opacity = lacking * F64(line_opacity(1.0, tangent.drop_to(row).abs() / tangent.length))
      band.blend(x, row, ribbon.color, u8(opacity.to_int_clamped(0, 255)))
    }
  }
}

// Draws a dashed line along a ribbon's middle.
fn draw_dashes(edit band: Band, course: Ribbon) {
  (left, right) = columns_near(band, course)
  for x in left..right { draw_dash_column(edit band, course, x) }
}

// A dash's width is measured across the curve, so that it's as bold on a slope. Its length is
// measured as the run plus the rise, which a column can work out without those before it.
fn draw_dash_column(edit band: Band, course: Ribbon, x: Int) {
  tangent = Tangent.of(course, x)
  Tangent { center, slope, length, .. } = tangent
  traveled = F64(x - course.left) + 0.5 + (center - middle(course, course.left)).abs()
  travel_per_row = slope * (1.0 + slope.abs()) / (length * length)

  (first, end) = tangent.rows_near(band, course, dash_width)
  for row in first..end {
    below = tangent.drop_to(row)
    phase = (traveled + below * travel_per_row) / dash_period
    along = (phase - phase.floor() - 0.5).abs() * dash_period
    opacity = min(line_opacity(dash_width, below.abs() / length), line_opacity(dash_length, along))
    if opacity > 0 { band.blend(x, row, course.color, opacity) }
  }
}

// Returns the range of columns in which a line along a ribbon may tint a band.
fn columns_near(band: Band, course: Ribbon) -> (Int, Int) {
  (left, right) = course.columns_in_rows(band.top - line_reach, band.bottom + line_reach)
  if left >= right { return (0, 0) }
  (max(left - line_reach, course.left), min(right + line_reach, course.right))
}

// A ribbon's middle as it crosses the column at x, in pixels.
type Tangent { x: Int, center: F64, slope: F64, length: F64 }

fn Tangent.of(course: Ribbon, x: Int) -> Tangent {
  y = middle(course, x)
  slope = middle(course, x + 1) - y
  Tangent { x, center: y + slope / 2.0, slope, length: (1.0 + slope * slope).sqrt() }
}

fn Tangent.drop_to(self, row: Int) -> F64 { F64(row) + 0.5 - @center }

// Returns the range of a band's rows that a line of some width may tint in this column.
fn Tangent.rows_near(self, band: Band, course: Ribbon, width: F64) -> (Int, Int) {
  half_run = (width + 1.0) / 2.0 * @length
  first = (@center - half_run).to_int_clamped(band.top, band.bottom)
  end = (@center + half_run + 1.0).to_int_clamped(band.top, band.bottom)

  // On a sharp bend, the run would follow the tangent beyond where the curve goes.
  (highest, lowest) = course.extent(@x - 1, @x + 2)
  (max(first, highest / subpixels - 1), min(end, lowest / subpixels + 2))
}

fn middle(course: Ribbon, x: Int) -> F64 {
  progress = course.bend.progress(x)
  F64(course.top.at(progress) + course.bottom.at(progress)) / F64(2 * subpixels)
}
