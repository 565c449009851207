// Fills one column of pixels with vertical runs whose ends fall between pixels.
//
// Laying each run over the last would leave a seam, since two that each cover half of a pixel would
// let a quarter of the background through. So the runs' coverage is added up first, and the
// background gets only what's left.
import ./band { Band, Color }
import ./scale { subpixels }

// A column of pixels is sampled in this many narrow slices, so that steep edges are smooth too.
pub const slices = 4

const whole_pixel = slices * subpixels

// Where two ribbons cross, their mean color is darkened by one part in this many.
const crossing_shade = 7

// How much of a pixel is covered, and the sum of each color times the area that it covers.
type Ink { area: Int = 0, red: Int = 0, green: Int = 0, blue: Int = 0 }

fn Ink.add(edit self, color: Color, area: Int) {
  @area += area
  @red += area * color.red
  @green += area * color.green
  @blue += area * color.blue
}

fn Ink.plus(self, other: Ink) -> Ink {
  Ink {
    area: @area + other.area,
    red: @red + other.red,
    green: @green + other.green,
    blue: @blue + other.blue,
  }
}

fn Ink.over(self, background: Color) -> Color {
  Color {
    red: shade(@area, @red, background.red),
    green: shade(@area, @green, background.green),
    blue: shade(@area, @blue, background.blue),
  }
}

fn shade(area: Int, sum: Int, background: u8) -> u8 {
  // A covered pixel has its ribbons' mean color, or a darker one where they cross.
  claim if area == whole_pixel { result == (sum + area / 2) / area }
  claim if area > whole_pixel and sum >= 0 { result * area <= sum }

  if area <= whole_pixel {
    return u8((sum + (whole_pixel - area) * background + whole_pixel / 2) / whole_pixel)
  }

  overlap = min(area - whole_pixel, whole_pixel)
  full_light = crossing_shade * whole_pixel
  u8(sum * (full_light - overlap) / (area * full_light))
}

// Each row holds how its ink differs from the row above, so a run costs the same at any length.
pub type Column { top: Int, bottom: Int, changes: List<Ink> }

// The two spare rows take the ends of runs that reach the bottom of the band.
pub fn Column.new(band: Band) -> Column {
  Column {
    top: band.top * subpixels,
    bottom: band.bottom * subpixels,
    changes: List.filled(band.bottom - band.top + 2, Ink {}),
  }
}

// Adds a run that's `width` slices wide, between two heights in subpixels.
pub fn Column.add_run(edit self, top: Int, bottom: Int, color: Color, width: Int) {
  claim every row, change in @changes {
    change.area - (old @changes)[row].area
      == width * (@covered(row, top, bottom) - @covered(row - 1, top, bottom))
  }

  (start, end) = (max(top, @top), min(bottom, @bottom))
  if start >= end { return }
  @add_below(start - @top, color, width)
  @add_below(end - @top, color, -width)
  prove every row in 0..@changes.size {
    @covered(row, top, bottom) - @covered(row - 1, top, bottom)
      == edge_share(row, start - @top) - edge_share(row, end - @top)
  }
}

fn Column.add_below(edit self, edge: Size, color: Color, width: Int) {
  claim every at, change in @changes {
    change.area == (old @changes)[at].area + width * edge_share(at, edge)
  }

  (row, fraction) = (edge / subpixels, edge % subpixels)
  @changes[row].add(color, width * (subpixels - fraction))
  @changes[row + 1].add(color, width * fraction)
}

// An edge's change is split between the two rows whose tops are nearest to it.
spec fn edge_share(row: Int, edge: Int) -> Int {
  max(subpixels - (edge - row * subpixels).abs(), 0)
}

// Paints the runs on the band at x, and leaves the column empty for the next x.
pub fn Column.flush(edit self, edit band: Band, x: Int) {
  var ink = Ink {}
  for row in 0..band.bottom - band.top {
    ink = ink.plus(@changes[row])
    y = band.top + row
    if ink.area > 0 { band.set(x, y, ink.over(band.get(x, y))) }
  }

  @changes.fill(Ink {})
}

// How many subpixels of a row's height a run covers.
spec fn Column.covered(self, row: Int, top: Int, bottom: Int) -> Int {
  row_top = @top + row * subpixels
  max(min(min(bottom, @bottom), row_top + subpixels) - max(max(top, @top), row_top), 0)
}

// Two runs that share an edge cover just what one run over both of them would.
pub proof fn shared_edge_leaves_no_gap(column: Column, row: Int, top: Int, edge: Int, bottom: Int) {
  require top <= edge <= bottom
  claim column.covered(row, top, edge) + column.covered(row, edge, bottom)
    == column.covered(row, top, bottom)
}
