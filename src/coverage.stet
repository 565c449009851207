// Fills one column of pixels with vertical runs whose ends fall between pixels.
//
// Laying each run over the last would leave a seam, since two that each cover half of a pixel would
// let a quarter of the background through. So the runs' coverage is added up first, and the
// background gets only what's left.
import ./band { Band, Color }
import ./scale { subpixels }

// A column of pixels is sampled in this many narrow slices, so that steep edges are smooth too.
pub const slices = 4

const whole_pixel = slices * subpixels

// Where two ribbons cross, their mean color is darkened by one part in this many.
const crossing_shade = 7

// How much of a pixel is covered, and the sum of each color times the area that it covers.
type Ink { area: Int = 0, red: Int = 0, green: Int = 0, blue: Int = 0 }

// The four things that are added up for a pixel.
pub type Measure = area | red | green | blue

// What a unit of area adds to a measure, when it's covered in a color.
pub spec fn weight(color: Color, measure: Measure) -> Int {
  match measure {
    :area => 1
    :red => color.red
    :green => color.green
    :blue => color.blue
  }
}

spec fn Ink.amount(self, measure: Measure) -> Int {
  match measure {
    :area => @area
    :red => @red
    :green => @green
    :blue => @blue
  }
}

fn Ink.add(edit self, color: Color, area: Int) {
  claim every measure: Measure {
    @amount(measure) == (old self).amount(measure) + area * weight(color, measure)
  }

  @area += area
  @red += area * color.red
  @green += area * color.green
  @blue += area * color.blue
}

fn Ink.plus(self, other: Ink) -> Ink {
  Ink {
    area: @area + other.area,
    red: @red + other.red,
    green: @green + other.green,
    blue: @blue + other.blue,
  }
}

fn Ink.over(self, background: Color) -> Color {
  Color {
    red: shade(@area, @red, background.red),
    green: shade(@area, @green, background.green),
    blue: shade(@area, @blue, background.blue),
  }
}

fn shade(area: Int, sum: Int, background: u8) -> u8 {
  // A covered pixel has its ribbons' mean color, or a darker one where they cross.
  claim if area == whole_pixel { result == (sum + area / 2) / area }
  claim if area > whole_pixel and sum >= 0 { result * area <= sum }
  claim if area > 0 { result == painted_level(area, sum, background) }

  if area <= whole_pixel {
    return u8((sum + (whole_pixel - area) * background + whole_pixel / 2) / whole_pixel)
  }

  overlap = min(area - whole_pixel, whole_pixel)
  full_light = crossing_shade * whole_pixel
  u8(sum * (full_light - overlap) / (area * full_light))
}

// The level of one of a pixel's colors, once runs with this area and sum are painted on it. It has
// its own numbers, so that it would catch a slip in the constants above.
pub spec fn painted_level(area: Int, sum: Int, background: Int) -> Int {
  whole = 4 * 256  // A pixel is 4 slices wide and 256 subpixels tall.
  if area <= 0 { return background }

  // The background fills what's left, and the mean is rounded to the nearest level.
  if area <= whole {
    return (sum + (whole - area) * background + whole / 2) / whole
  }

  // Where runs cross, their mean is darkened, by a seventh once they cover the pixel twice.
  overlap = min(area - whole, whole)
  sum * (7 * whole - overlap) / (area * 7 * whole)
}

// Each row holds how its ink differs from the row above, so a run costs the same at any length.
pub type Column { top: Int, bottom: Int, changes: List<Ink> }
  claim @top % subpixels == 0 and @bottom == @top + (@changes.size - 2) * subpixels

// The first of the picture's rows that it holds, and the one after its last.
pub spec fn Column.rows(self) -> (Int, Int) { (@top / subpixels, @bottom / subpixels) }

// What the runs so far add up to in one of the picture's rows.
pub spec fn Column.ink(self, y: Int, measure: Measure) -> Int {
  @changes[..(y - @rows().0 + 1).clamp(0, @changes.size)].sum(change => change.amount(measure))
}

pub spec fn Column.is_empty(self) -> Bool {
  every change in @changes { change == Ink {} }
}

// The two spare rows take the ends of runs that reach the bottom of the band.
pub fn Column.new(band: Band) -> Column {
  claim result.rows() == (band.top, band.bottom) and result.is_empty()

  Column {
    top: band.top * subpixels,
    bottom: band.bottom * subpixels,
    changes: List.filled(band.bottom - band.top + 2, Ink {}),
  }
}

// Adds a run that's `width` slices wide, between two heights in subpixels.
pub fn Column.add_run(edit self, top: Int, bottom: Int, color: Color, width: Int) {
  claim @rows() == (old self).rows()
  claim every y in @rows().0..@rows().1 {
    every measure: Measure {
      @ink(y, measure)
        == (old self).ink(y, measure) + width * covered(y, top, bottom) * weight(color, measure)
    }
  }

  (start, end) = (max(top, @top), min(bottom, @bottom))
  if start >= end { return }
  @add_below(start - @top, color, width)
  @add_below(end - @top, color, -width)
  prove every y in @rows().0..@rows().1 {
    covered(y, top, bottom) == part_below(y, start) - part_below(y, end)
  }
}

fn Column.add_below(edit self, edge: Size, color: Color, width: Int) {
  claim @rows() == (old self).rows()
  claim every y in @rows().0..@rows().1 {
    every measure: Measure {
      @ink(y, measure)
        == (old self).ink(y, measure) + width * part_below(y, @top + edge) * weight(color, measure)
    }
  }

  // An edge's change is split between the two rows whose tops are nearest to it.
  (row, fraction) = (edge / subpixels, edge % subpixels)
  @changes[row].add(color, width * (subpixels - fraction))
  @changes[row + 1].add(color, width * fraction)
}

// How many subpixels of a row's height are below an edge.
spec fn part_below(y: Int, edge: Int) -> Int { ((y + 1) * subpixels - edge).clamp(0, subpixels) }

// Paints the runs on the band at x, and leaves the column empty for the next x.
pub fn Column.flush(edit self, edit band: Band, x: Int) {
  proved require @rows() == (band.top, band.bottom) and 0 <= x < band.width
  claim @rows() == (band.top, band.bottom) and @is_empty()
  claim band.has_shape_of(old band)
  claim every y in band.top..band.bottom {
    (old self).paints(y, (old band).pixel(x, y), band.pixel(x, y))
  }

  claim every other in 0..band.width {
    every y in band.top..band.bottom {
      other == x or band.pixel(other, y) == (old band).pixel(other, y)
    }
  }

  var ink = Ink {}
  for row in 0..band.bottom - band.top {
    invariant every measure: Measure { ink.amount(measure) == @ink(band.top + row - 1, measure) }
    invariant every y in band.top..band.top + row {
      @paints(y, (old band).pixel(x, y), band.pixel(x, y))
    }

    invariant every other in 0..band.width {
      every y in band.top..band.bottom {
        other == x and y < band.top + row or band.pixel(other, y) == (old band).pixel(other, y)
      }
    }

    ink = ink.plus(@changes[row])
    y = band.top + row
    if ink.area > 0 { band.set(x, y, ink.over(band.get(x, y))) }
  }

  @changes.fill(Ink {})
}

// Says whether painting a row's ink turns one color into another.
pub spec fn Column.paints(self, y: Int, before: Color, after: Color) -> Bool {
  after.red == painted_level(@ink(y, :area), @ink(y, :red), before.red)
    and after.green == painted_level(@ink(y, :area), @ink(y, :green), before.green)
    and after.blue == painted_level(@ink(y, :area), @ink(y, :blue), before.blue)
}

// How many subpixels of a row's height a run covers.
pub spec fn covered(y: Int, top: Int, bottom: Int) -> Int {
  max(min(bottom, (y + 1) * subpixels) - max(top, y * subpixels), 0)
}

// Two runs that share an edge cover just what one run over both of them would. Unlike
// `background_never_shows`, this also rules out a dark seam, where they'd count as crossing.
pub proof fn shared_edge_leaves_no_gap(y: Int, top: Int, edge: Int, bottom: Int) {
  require top <= edge <= bottom
  claim covered(y, top, edge) + covered(y, edge, bottom) == covered(y, top, bottom)
}
