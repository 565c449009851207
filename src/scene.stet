// Everything in the picture, at its final position, and how to paint any band of it.
import ./band { Band, Color, line_opacity, rgb }
import ./label { Caption, Style }
import ./ribbon { Ribbon, fill }
import ./scale { subpixels }

pub const hatch_color: Color = rgb(Style.warning.color)

// The opacity of each diagonal, repeating.
const hatch_pattern = [110, 255, 110, 0, 0, 0, 0]

const dash_width = 1.8
const dash_length = 7.0
const dash_period = 12.0

// Each list is painted over those before it. `hatches` and `dashes` only mark a ribbon, and leave
// its own color showing in their gaps.
pub data Scene {
  width: Int = 0,
  height: Int = 0,
  ribbons: List<Ribbon> = [],
  hatches: List<Ribbon> = [],
  dashes: List<Ribbon> = [],
  bars: List<Ribbon> = [],
  captions: List<Caption> = [],
}

pub fn Scene.paint(self, top: Int, height: Int) -> Band {
  var band = Band.new(@width, top, height)
  fill(edit band, @ribbons)
  for stub in @hatches { draw_hatching(edit band, stub) }
  for course in @dashes { draw_dashes(edit band, course) }
  fill(edit band, @bars)
  for caption in @captions { caption.draw(edit band) }
  band
}

// Draws diagonal lines over a level ribbon.
fn draw_hatching(edit band: Band, stub: Ribbon) {
  (top, bottom) = (stub.top.start, stub.bottom.start)
  for y in max(top / subpixels, band.top)..min(bottom.ceil_div(subpixels), band.bottom) {
    covered = min(bottom, (y + 1) * subpixels) - max(top, y * subpixels)
    for x in stub.left..stub.right {
      opacity = hatch_pattern[(x + y) % hatch_pattern.size] * covered / subpixels
      band.blend(x, y, stub.color, u8(opacity))
    }
  }
}

// Draws a dashed line along a ribbon's middle. Dashes are measured along the curve, and their width
// across it, so that they look the same on a slope.
fn draw_dashes(edit band: Band, course: Ribbon) {
  (highest, lowest) = course.extent(course.left, course.right)
  (first, end) = (max(highest / subpixels - 2, band.top), min(lowest / subpixels + 3, band.bottom))
  if first >= end { return }

  var traveled = 0.0, y = middle(course, course.left)
  for x in course.left..course.right {
    slope = middle(course, x + 1) - y
    length = (1.0 + slope * slope).sqrt()
    center = y + slope / 2.0
    reach = dash_width * length
    for row in (center - reach).to_int_clamped(first, end)..(center + reach + 1.0).to_int_clamped(
      first, end,
    ) {
      across = (F64(row) + 0.5 - center) / length
      phase = (traveled + length / 2.0 + across * slope) / dash_period
      along = (phase - phase.floor() - 0.5) * dash_period
      opacity = min(line_opacity(dash_width, across.abs()), line_opacity(dash_length, along.abs()))
      band.blend(x, row, course.color, opacity)
    }

    traveled += length
    y += slope
  }
}

fn middle(course: Ribbon, x: Int) -> F64 {
  progress = course.bend.progress(x)
  F64(course.top.at(progress) + course.bottom.at(progress)) / F64(2 * subpixels)
}
