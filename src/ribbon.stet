// Steps the edges of curved ribbons from column to column, and fills the runs between them.
import ./band { Band, Color }
import ./coverage { Column, slices }
import ./scale { subpixels }

// How far an edge has moved from its starting height, out of `complete`.
pub type Progress = Int where 0 <= it <= complete
const complete = 1 << 20

// Ribbons are sorted into tiles this wide, so that a column looks only at those that are near it.
const tile_width = 16

// The columns in which ribbons curve, with the progress at the center of each slice. Ribbons are
// level on either side of it.
pub type Bend { left: Int, steps: List<Progress> }
  // The curve never turns back.
  claim every later in 0..@steps.size {
    every step in 0..later { @steps[step] <= @steps[later] }
  }

// The curve is 3t² - 2t³, at t = k / n for each odd k. Multiplied by n³ that's a whole number, so
// it can be stepped by forward differences with no drift.
pub fn Bend.new(left: Int, width: Size) -> Bend {
  claim result.left == left and result.steps.size == slices * width
  claim every step, progress in result.steps { progress == curve(2 * step + 1, 2 * slices * width) }

  n = 2 * slices * width
  var value = 3 * n - 2, first = 24 * n - 52, second = 24 * n - 144
  var steps = List<Progress>()
  for step in 0..slices * width {
    invariant value == cubic(2 * step + 1, n)
    invariant first == cubic(2 * step + 3, n) - value
    invariant second == 24 * n - 144 - 96 * step
    invariant steps.size == step
      and every at, progress in steps { progress == curve(2 * at + 1, n) }

    steps.push(value * complete / (n * n * n))
    value += first
    first += second
    second -= 96
  }

  prove every later in 0..steps.size {
    every step in 0..later { steps[step] <= steps[later] }
  } by {
    curve_rises(2 * step + 1, 2 * later + 1, n)
  }

  Bend { left, steps }
}

spec fn cubic(k: Int, n: Int) -> Int { 3 * k * k * n - 2 * k * k * k }

spec fn curve(k: Int, n: Int) -> Int {
  if n > 0 { cubic(k, n) * complete / (n * n * n) } else { 0 }
}

proof fn curve_rises(j: Int, k: Int, n: Int) {
  require 0 <= j <= k <= n
  claim curve(j, n) <= curve(k, n)

  // The difference between the two cubics has these factors, and neither is negative.
  prove 3 * n * (k + j) - 2 * (k * k + k * j + j * j) >= 0
  prove cubic(k, n) - cubic(j, n) == (k - j) * (3 * n * (k + j) - 2 * (k * k + k * j + j * j))
  prove cubic(j, n) <= cubic(k, n)
}

pub fn Bend.progress(self, x: Int, slice: Int = 0) -> Progress {
  step = (x - @left) * slices + slice
  if step < 0 { 0 } else if step < @steps.size { @steps[step] } else { complete }
}

// An edge's height before and after the bend, in subpixels.
pub data Edge { start: Int, end: Int }

// This depends on nothing but the edge, so two ribbons that share one agree about it everywhere.
pub fn Edge.at(self, progress: Progress) -> Int {
  @start + ((@end - @start) * progress).floor_div(complete)
}

// A ribbon is never thinner than its thinner end, or thicker than its thicker end. The same goes
// for the space between two ribbons, so if they touch at both ends, they touch all the way.
pub proof fn spacing_is_kept(upper: Edge, lower: Edge, progress: Progress) {
  require 0 <= upper.start <= lower.start < 1 << 40, 0 <= upper.end <= lower.end < 1 << 40
  claim lower.at(progress) - upper.at(progress)
    >= min(lower.start - upper.start, lower.end - upper.end)
  claim lower.at(progress) - upper.at(progress)
    <= max(lower.start - upper.start, lower.end - upper.end)
}

// It covers the columns from `left` up to `right`.
pub data Ribbon { left: Int, right: Int, bend: Frozen<Bend>, top: Edge, bottom: Edge, color: Color }

pub fn Ribbon.level(left: Int, right: Int, top: Int, bottom: Int, color: Color) -> Ribbon {
  Ribbon {
    left,
    right,
    bend: Frozen.of(Bend.new(left, 0)),
    top: Edge { start: top, end: top },
    bottom: Edge { start: bottom, end: bottom },
    color,
  }
}

// Returns the highest and lowest heights that it can have between two columns.
pub fn Ribbon.extent(self, left: Int, right: Int) -> (Int, Int) {
  (first, last) = (@bend.progress(left), @bend.progress(right))
  (min(@top.at(first), @top.at(last)), max(@bottom.at(first), @bottom.at(last)))
}

// Returns the range of columns in which it may come between two rows, which is empty if it doesn't.
// An edge only ever moves one way, so each end of the range can be found by bisection.
pub fn Ribbon.columns_in_rows(self, first_row: Int, end_row: Int) -> (Int, Int) {
  if not @touches(first_row, end_row, @left, @right) { return (0, 0) }
  (
    first_where(@left, @right, x => @touches(first_row, end_row, @left, x + 1)),
    first_where(@left, @right, x => not @touches(first_row, end_row, x, @right)),
  )
}

fn Ribbon.touches(self, first_row: Int, end_row: Int, left: Int, right: Int) -> Bool {
  (top, bottom) = @extent(left, right)
  top < end_row * subpixels and bottom > first_row * subpixels
}

// Returns the first number that passes a test which all later ones pass too, or else `end`.
fn first_where(start: Int, end: Int, passes: fn(Int) -> Bool) -> Int {
  var low = start, high = end
  while low < high {
    middle = (low + high) / 2
    if passes(middle) { high = middle } else { low = middle + 1 }
  }

  low
}

fn Ribbon.add_runs(self, edit column: Column, x: Int) {
  first = @bend.progress(x)
  if first == @bend.progress(x, slices - 1) {
    column.add_run(@top.at(first), @bottom.at(first), @color, slices)
    return
  }

  for slice in 0..slices {
    progress = @bend.progress(x, slice)
    column.add_run(@top.at(progress), @bottom.at(progress), @color, 1)
  }
}

// Ribbons that touch have to be filled in one call, or there would be a seam between them.
pub fn fill(edit band: Band, ribbons: [Ribbon]) {
  var column = Column.new(band)
  for tile, members in sort_into_tiles(band, ribbons) {
    if members.is_empty() { continue }
    for x in tile * tile_width..min((tile + 1) * tile_width, band.width) {
      for member in members {
        ribbon = ribbons[member]
        if ribbon.left <= x < ribbon.right { ribbon.add_runs(edit column, x) }
      }

      column.flush(edit band, x)
    }
  }
}

// Returns, for each tile of the band, the positions of the ribbons that may touch it.
fn sort_into_tiles(band: Band, ribbons: [Ribbon]) -> List<List<Int>> {
  var tiles = List.filled(band.width.ceil_div(tile_width), List<Int>())
  for at, ribbon in ribbons {
    (left, right) = ribbon.columns_in_rows(band.top, band.bottom)
    for tile in left / tile_width..right.ceil_div(tile_width) { tiles[tile].push(at) }
  }

  tiles
}
