// Steps the edges of curved ribbons from column to column, and fills the runs between them.
part proofs/ribbon

import ./band { Band, Color }
import ./coverage { Column, Measure, covered, painted_level, slices, weight }
import ./scale { subpixels }

// How far an edge has moved from its starting height, out of `complete`.
pub type Progress = Int where 0 <= it <= complete
const complete = 1 << 20

// Ribbons are sorted into tiles this wide, so that a column looks only at those that are near it.
const tile_width = 16

// The columns in which ribbons curve, with the progress at the center of each slice. Ribbons are
// level on either side of it.
pub type Bend { left: Int, steps: List<Progress> }
  // The curve never turns back.
  claim every later in 0..@steps.size {
    every step in 0..later { @steps[step] <= @steps[later] }
  }

// The curve is 3t² - 2t³, at t = k / n for each odd k. Multiplied by n³ that's a whole number, so
// it can be stepped by forward differences with no drift.
pub fn Bend.new(left: Int, width: Size) -> Bend {
  claim result.left == left and result.steps.size == slices * width
  claim every step, progress in result.steps { progress == curve(2 * step + 1, 2 * slices * width) }

  n = 2 * slices * width
  var value = 3 * n - 2, first = 24 * n - 52, second = 24 * n - 144
  var steps = List<Progress>()
  for step in 0..slices * width {
    invariant value == cubic(2 * step + 1, n)
    invariant first == cubic(2 * step + 3, n) - value
    invariant second == 24 * n - 144 - 96 * step
    invariant steps.size == step
      and every at, progress in steps { progress == curve(2 * at + 1, n) }

    steps.push(value * complete / (n * n * n))
    value += first
    first += second
    second -= 96
  }

  prove every later in 0..steps.size {
    every step in 0..later { steps[step] <= steps[later] }
  } by {
    curve_rises(2 * step + 1, 2 * later + 1, n)
  }

  Bend { left, steps }
}

spec fn cubic(k: Int, n: Int) -> Int { 3 * k * k * n - 2 * k * k * k }

// The progress at t = k / n.
spec fn curve(k: Int, n: Int) -> Int {
  if n > 0 { cubic(k, n) * complete / (n * n * n) } else { 0 }
}

pub fn Bend.progress(self, x: Int, slice: Int = 0) -> Progress {
  claim result == @reached(x * slices + slice)

  step = (x - @left) * slices + slice
  if step < 0 { 0 } else if step < @steps.size { @steps[step] } else { complete }
}

// The progress at a slice that's counted from the left of the picture.
pub spec fn Bend.reached(self, slice: Int) -> Int {
  step = slice - @left * slices
  if step < 0 { 0 } else { @steps.get(step) else complete }
}

// An edge's height before and after the bend, in subpixels.
pub data Edge { start: Int, end: Int }

// This depends on nothing but the edge, so two ribbons that share one agree about it everywhere.
pub fn Edge.at(self, progress: Progress) -> Int {
  claim result == @height(progress)

  @start + ((@end - @start) * progress).floor_div(complete)
}

pub spec fn Edge.height(self, progress: Int) -> Int {
  @start + ((@end - @start) * progress).floor_div(complete)
}

// A ribbon is never thinner than its thinner end, or thicker than its thicker end. The same goes
// for the space between two ribbons, so if they touch at both ends, they touch all the way.
pub proof fn spacing_is_kept(upper: Edge, lower: Edge, progress: Progress) {
  claim lower.height(progress) - upper.height(progress)
    >= min(lower.start - upper.start, lower.end - upper.end)
  claim lower.height(progress) - upper.height(progress)
    <= max(lower.start - upper.start, lower.end - upper.end)
}

// It covers the columns from `left` up to `right`.
pub data Ribbon { left: Int, right: Int, bend: Frozen<Bend>, top: Edge, bottom: Edge, color: Color }

pub fn Ribbon.level(left: Int, right: Int, top: Int, bottom: Int, color: Color) -> Ribbon {
  Ribbon {
    left,
    right,
    bend: Frozen.of(Bend.new(left, 0)),
    top: Edge { start: top, end: top },
    bottom: Edge { start: bottom, end: bottom },
    color,
  }
}

// How many subpixels of a row's height it covers in one slice.
pub spec fn Ribbon.in_slice(self, slice: Int, y: Int) -> Int {
  progress = @bend.reached(slice)
  covered(y, @top.height(progress), @bottom.height(progress))
}

// How much of a pixel it covers.
pub spec fn Ribbon.area(self, x: Int, y: Int) -> Int {
  if @left <= x < @right { @in_slices(x, slices, y) } else { 0 }
}

spec fn Ribbon.in_slices(self, x: Int, count: Int, y: Int) -> Int {
  if count <= 0 {
    0
  } else {
    @in_slices(x, count - 1, y) + @in_slice(x * slices + count - 1, y)
  }
}

spec fn Ribbon.ink(self, x: Int, y: Int, measure: Measure) -> Int {
  @area(x, y) * weight(@color, measure)
}

pub spec fn total_ink(ribbons: [Ribbon], x: Int, y: Int, measure: Measure) -> Int {
  ribbons.sum(ribbon => ribbon.ink(x, y, measure))
}

// Says whether painting all of the ribbons on a pixel turns one color into another.
pub spec fn paints(ribbons: [Ribbon], x: Int, y: Int, before: Color, after: Color) -> Bool {
  area = total_ink(ribbons, x, y, :area)
  after.red == painted_level(area, total_ink(ribbons, x, y, :red), before.red)
    and after.green == painted_level(area, total_ink(ribbons, x, y, :green), before.green)
    and after.blue == painted_level(area, total_ink(ribbons, x, y, :blue), before.blue)
}

// Returns the highest and lowest heights that it can have between two columns.
pub fn Ribbon.extent(self, left: Int, right: Int) -> (Int, Int) {
  (first, last) = (@bend.progress(left), @bend.progress(right))
  (min(@top.at(first), @top.at(last)), max(@bottom.at(first), @bottom.at(last)))
}

// Returns the range of columns in which it may come between two rows, which is empty if it doesn't.
// An edge only ever moves one way, so each end of the range can be found by bisection.
pub fn Ribbon.columns_in_rows(self, first_row: Int, end_row: Int) -> (Int, Int) {
  claim every x in @left..@right {
    every y in first_row..end_row { result.0 <= x < result.1 or @area(x, y) == 0 }
  }

  if not @touches(first_row, end_row, @left, @right) { return (0, 0) }
  (
    first_where(@left, @right, x => @touches(first_row, end_row, @left, x + 1)),
    first_where(@left, @right, x => not @touches(first_row, end_row, x, @right)),
  )
}

fn Ribbon.touches(self, first_row: Int, end_row: Int, left: Int, right: Int) -> Bool {
  claim result or every x in left..right {
    every y in first_row..end_row { @area(x, y) == 0 }
  }

  (top, bottom) = @extent(left, right)
  prove every slice in 4 * left..4 * right {
    top <= @top.height(@bend.reached(slice)) and @bottom.height(@bend.reached(slice)) <= bottom
  } by {
    moves_one_way(@top, @bend, 4 * left, slice, 4 * right)
    moves_one_way(@bottom, @bend, 4 * left, slice, 4 * right)
  }

  top < end_row * subpixels and bottom > first_row * subpixels
}

// Returns the first number that passes a test which all later ones pass too, or else `end`.
fn first_where(start: Int, end: Int, passes: fn(Int) -> Bool) -> Int {
  claim result == start or not passes(result - 1)
  claim result >= end or passes(result)

  var low = start, high = end
  while low < high {
    // The number just before `low` fails the test, and `high` passes it.
    invariant low == start or not passes(low - 1)
    invariant high == end or passes(high)

    middle = (low + high) / 2
    if passes(middle) { high = middle } else { low = middle + 1 }
  }

  low
}

fn Ribbon.add_runs(self, edit column: Column, x: Int) {
  proved require @left <= x < @right
  claim column.rows() == (old column).rows()
  claim every y in column.rows().0..column.rows().1 {
    every measure: Measure {
      column.ink(y, measure) == (old column).ink(y, measure) + @ink(x, y, measure)
    }
  }

  first = @bend.progress(x)
  if first == @bend.progress(x, slices - 1) {
    column.add_run(@top.at(first), @bottom.at(first), @color, slices)
    return
  }

  for slice in 0..slices {
    invariant column.rows() == (old column).rows()
    invariant every y in column.rows().0..column.rows().1 {
      every measure: Measure {
        column.ink(y, measure)
          == (old column).ink(y, measure) + @in_slices(x, slice, y) * weight(@color, measure)
      }
    }

    progress = @bend.progress(x, slice)
    column.add_run(@top.at(progress), @bottom.at(progress), @color, 1)
  }
}

// Ribbons that touch have to be filled in one call, or there would be a seam between them.
pub fn fill(edit band: Band, ribbons: [Ribbon]) {
  claim band.has_shape_of(old band)
  claim is_filled_up_to(band.width, old band, band, ribbons)

  var column = Column.new(band)
  for tile, members in sort_into_tiles(band, ribbons) {
    invariant band.has_shape_of(old band)
      and column.rows() == (band.top, band.bottom)
      and column.is_empty()

    if members.is_empty() { continue }
    for x in tile * tile_width..min((tile + 1) * tile_width, band.width) {
      invariant is_filled_up_to(x, old band, band, ribbons)

      for done, member in members {
        invariant every y in band.top..band.bottom {
          every measure: Measure {
            column.ink(y, measure) == chosen_ink(ribbons, members[..done], x, y, measure)
          }
        }

        ribbon = ribbons[member]
        if ribbon.left <= x < ribbon.right { ribbon.add_runs(edit column, x) }
      }

      column.flush(edit band, x)
    }
  }
}

// Says whether the ribbons are painted in the columns before `end`, and the others are untouched.
pub spec fn is_filled_up_to(end: Int, before: Band, after: Band, ribbons: [Ribbon]) -> Bool {
  every x in 0..before.width {
    every y in before.top..before.bottom {
      if x < end {
        paints(ribbons, x, y, before.pixel(x, y), after.pixel(x, y))
      } else {
        after.pixel(x, y) == before.pixel(x, y)
      }
    }
  }
}

// Says whether ribbons lie one below another, each sharing an edge with the next, and together
// reach from above a pixel to below it.
pub spec fn is_bundle_over(bundle: [Ribbon], x: Int, y: Int) -> Bool {
  bundle.size > 0
    and (every ribbon in bundle {
      ribbon.left <= x < ribbon.right and ribbon.bend == bundle[0].bend
    })
    and (every at in 1..bundle.size { bundle[at].top == bundle[at - 1].bottom })
    and every slice in x * slices..(x + 1) * slices {
      bundle[0].top.height(bundle[0].bend.reached(slice)) <= y * subpixels
        and bundle[bundle.size - 1].bottom.height(bundle[0].bend.reached(slice))
          >= (y + 1) * subpixels
    }
}

// Inside a bundle, a pixel comes out the same on any background, whatever else is filled with it.
pub proof fn background_never_shows(
  ribbons: [Ribbon],
  bundle: [Ribbon],
  others: [Ribbon],
  x: Int,
  y: Int,
) {
  require is_permutation(ribbons, bundle + others), is_bundle_over(bundle, x, y)
  claim every background: Color {
    every color: Color {
      paints(ribbons, x, y, background, color)
        == paints(ribbons, x, y, Color { red: 0, green: 0, blue: 0 }, color)
    }
  }

  bundle_covers(bundle, x, y)
  permutation_sum(ribbons, bundle + others, ribbon => ribbon.ink(x, y, :area))
  prove every ribbon in others { ribbon.ink(x, y, :area) >= 0 }
  prove total_ink(ribbons, x, y, :area) >= slices * subpixels
}

// Returns, for each tile of the band, the positions of the ribbons that may touch it.
fn sort_into_tiles(band: Band, ribbons: [Ribbon]) -> List<List<Int>> {
  claim result.size == band.width.ceil_div(tile_width)
  claim every tile, members in result { holds_all_ink(band, tile, ribbons, members, ribbons.size) }

  var tiles = List.filled(band.width.ceil_div(tile_width), List<Int>())
  for at, ribbon in ribbons {
    invariant every tile, members in tiles { holds_all_ink(band, tile, ribbons, members, at) }

    (left, right) = ribbon.columns_in_rows(band.top, band.bottom)
    for tile in left / tile_width..right.ceil_div(tile_width) { tiles[tile].push(at) }
  }

  tiles
}
