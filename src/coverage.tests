import ./band as bands { rgb }

// The band is rows 1 to 3, so these heights reach above and below it.
type Height = Int where 0 <= it <= 5 * subpixels
type Width = Int where 1 <= it <= slices
data Run { top: Height, bottom: Height, color: Color, width: Width = 4 }
type Runs = List<Run> where it.size <= 12

fn painted(runs: [Run]) -> List<Color> {
  var rows = Band.new(2, 1, 3), column = Column.new(rows)
  for x in 0..2 {
    for run in runs { column.add_run(run.top, run.bottom, run.color, run.width) }
    column.flush(edit rows, x)
  }

  List.filled_by(3, row => rows.get(1, row + 1))
}

// A pixel is 4 slices wide and 256 subpixels tall.
const dots_per_pixel = 4 * 256

// Lists a color for each subpixel of each slice that's covered, and takes their mean.
fn plain_pixel(runs: [Run], y: Int) -> Color {
  var dots = List<Color>()
  for height in y * 256..(y + 1) * 256 {
    for run in runs {
      if run.top <= height < run.bottom { dots.grow_by(run.width, run.color) }
    }
  }

  dots.grow_to(dots_per_pixel, rgb(0xffffff))
  Color {
    red: plain_mean(dots.map(dot => Int(dot.red))),
    green: plain_mean(dots.map(dot => Int(dot.green))),
    blue: plain_mean(dots.map(dot => Int(dot.blue))),
  }
}

// Extra dots darken the mean, by a seventh once there's a whole pixel more of them.
fn plain_mean(levels: [Int]) -> u8 {
  extra = min(levels.size - dots_per_pixel, dots_per_pixel)
  if extra == 0 {
    return u8((levels.sum() + dots_per_pixel / 2) / dots_per_pixel)
  }

  u8(levels.sum() * (7 * dots_per_pixel - extra) / (levels.size * 7 * dots_per_pixel))
}

test "runs are painted as a plain version paints them" (runs: Runs) {
  expect painted(runs) == List.filled_by(3, row => plain_pixel(runs, row + 1))
}

test "an edge covers its fraction of a pixel" {
  expect painted([Run { top: 384, bottom: 832, color: rgb(0) }])
    == [rgb(0x808080), rgb(0), rgb(0xbfbfbf)]
}

// The runs have no blue, so any blue would be the white background's.
test "no background shows, wherever a stack is cut" (cuts: List<Height>) {
  edges = [Height(0)] + cuts.sorted() + [Height(5 * subpixels)]
  runs = List.filled_by(edges.size - 1, at => {
    Run {
      top: edges[at],
      bottom: edges[at + 1],
      color: rgb(if at % 2 == 0 { 0xff0000 } else { 0xff00 }),
    }
  })

  expect painted(runs).all(pixel => pixel.blue == 0 and Int(pixel.red) + pixel.green >= 255)
}
