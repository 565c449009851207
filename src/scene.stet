// Everything in the picture, at its final position, and how to paint any band of it.
import ./band { Band, Color, line_opacity, rgb }
import ./label { Caption, Style }
import ./ribbon { Ribbon, fill }
import ./scale { subpixels }

pub const hatch_color: Color = rgb(Style.warning.color)

// The opacity of each diagonal, repeating.
const hatch_pattern = [110, 255, 110, 0, 0, 0, 0]

const dash_width = 1.8
const dash_length = 7.0
const dash_period = 12.0
const dash_reach = 2  // No dash tints a pixel that's further than this from its ribbon.

// Each list is painted over those before it. `hatches` and `dashes` only mark a ribbon, and leave
// its own color showing in their gaps.
pub data Scene {
  width: Int = 0,
  height: Int = 0,
  ribbons: List<Ribbon> = [],
  hatches: List<Ribbon> = [],
  dashes: List<Ribbon> = [],
  bars: List<Ribbon> = [],
  captions: List<Caption> = [],
}

pub fn Scene.paint(self, top: Int, height: Int) -> Band {
  var band = Band.new(@width, top, height)
  fill(edit band, @ribbons)
  for stub in @hatches { draw_hatching(edit band, stub) }
  for course in @dashes { draw_dashes(edit band, course) }
  fill(edit band, @bars)
  for caption in @captions { caption.draw(edit band) }
  band
}

// Draws diagonal lines over a level ribbon.
fn draw_hatching(edit band: Band, stub: Ribbon) {
  (top, bottom) = (stub.top.start, stub.bottom.start)
  for y in max(top / subpixels, band.top)..min(bottom.ceil_div(subpixels), band.bottom) {
    covered = min(bottom, (y + 1) * subpixels) - max(top, y * subpixels)
    for x in stub.left..stub.right {
      opacity = hatch_pattern[(x + y) % hatch_pattern.size] * covered / subpixels
      band.blend(x, y, stub.color, u8(opacity))
    }
  }
}

// Draws a dashed line along a ribbon's middle.
fn draw_dashes(edit band: Band, course: Ribbon) {
  (left, right) = course.columns_in_rows(band.top - dash_reach, band.bottom + dash_reach)
  if left >= right { return }
  for x in max(left - dash_reach, course.left)..min(right + dash_reach, course.right) {
    draw_dash_column(edit band, course, x)
  }
}

// A dash's width is measured across the curve, so that it's as bold on a slope. Its length is
// measured as the run plus the rise, which a column can work out without those before it.
fn draw_dash_column(edit band: Band, course: Ribbon, x: Int) {
  y = middle(course, x)
  slope = middle(course, x + 1) - y
  length = (1.0 + slope * slope).sqrt()
  center = y + slope / 2.0
  traveled = F64(x - course.left) + 0.5 + (center - middle(course, course.left)).abs()
  travel_per_row = slope * (1.0 + slope.abs()) / (length * length)

  half_run = (dash_width + 1.0) / 2.0 * length
  first = (center - half_run).to_int_clamped(band.top, band.bottom)
  end = (center + half_run + 1.0).to_int_clamped(band.top, band.bottom)

  // On a sharp bend, the run would follow the tangent beyond where the curve goes.
  (highest, lowest) = course.extent(x - 1, x + 2)
  for row in max(first, highest / subpixels - 1)..min(end, lowest / subpixels + 2) {
    below = F64(row) + 0.5 - center
    phase = (traveled + below * travel_per_row) / dash_period
    along = (phase - phase.floor() - 0.5).abs() * dash_period
    opacity = min(line_opacity(dash_width, below.abs() / length), line_opacity(dash_length, along))
    if opacity > 0 { band.blend(x, row, course.color, opacity) }
  }
}

fn middle(course: Ribbon, x: Int) -> F64 {
  progress = course.bend.progress(x)
  F64(course.top.at(progress) + course.bottom.at(progress)) / F64(2 * subpixels)
}
