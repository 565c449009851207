import ./label { Line }
import ./ribbon { Bend, Edge }

fn sketch(drawing: Scene, y: Int) -> Text {
  rows = drawing.paint(y, 1)
  List
    .filled_by(drawing.width, x => match rows.get(x, y).green {
      0 => "#"
      255 => "."
      else => "+"
    })
    .join("")
}

test "hatching is diagonal, and stays inside its stub" {
  drawing = Scene { width: 14, hatches: [Ribbon.level(2, 12, 256, 768, rgb(0))] }
  expect List.filled_by(4, y => sketch(drawing, y))
    == ["..............", "......+#+.....", ".....+#+......", ".............."]
}

test "a ribbon with no thickness is still dashed" {
  drawing = Scene { width: 24, dashes: [Ribbon.level(0, 24, 640, 640, rgb(0))] }
  expect sketch(drawing, 2) == "..+######+....+######+.."
  expect sketch(drawing, each(0, 4)) == ".".repeat(24)
}

test "a row is the same whichever band it's painted in" {
  curve = Ribbon {
    left: 1,
    right: 59,
    bend: Frozen.of(Bend.new(20, each(2, 20))),
    top: Edge { start: 900, end: 13_000 },
    bottom: Edge { start: 1000, end: 13_100 },
    color: rgb(0x204060),
  }

  drawing = Scene {
    width: 60,
    ribbons: [Ribbon { ..curve, bottom: Edge { start: 2000, end: 14_100 }, color: rgb(0x80c0e0) }],
    hatches: [Ribbon.level(2, 18, 9000, 11_000, hatch_color)],
    dashes: [curve],
    bars: [Ribbon.level(0, 2, 8000, 11_000, rgb(0))],
    captions: [Caption { line: Line("Ég", :name), left: 33, top: 2 }],
  }

  whole = drawing.paint(0, 60)
  for y in 0..60 {
    row = drawing.paint(y, 1)
    for x in 0..60 { expect row.get(x, y) == whole.get(x, y) }
  }
}

test "a caption is painted where it's placed, in its style's color" {
  drawing = Scene { width: 26, captions: [Caption { line: Line("FL", :name), left: 1, top: 2 }] }
  rows = drawing.paint(6, 16)
  expect rows.get(3, 12) == rgb(0x14283c)
  expect List.filled_by(16, y => {
    List.filled_by(22, x => if rows.get(x, y + 6).green < 128 { "#" } else { "." }).join("")
  })
    == [
      "......................",
      "...########..#........",
      "...#.........#........",
      "...#.........#........",
      "...#.........#........",
      "...#.........#........",
      "...#.........#........",
      "...#######...#........",
      "...#.........#........",
      "...#.........#........",
      "...#.........#........",
      "...#.........#........",
      "...#.........#........",
      "...#.........#........",
      "...#.........########.",
      "......................",
    ]
}

// Up to 2,000 pixels, in a bend that's 110 wide.
type Height = Int where 4 * subpixels <= it <= 2004 * subpixels

// Says whether any pixel within one of a point is at least half inked.
fn is_inked_near(rows: Band, x: Int, y: Int) -> Bool {
  [-1, 0, 1].any(across => [-1, 0, 1].any(down => rows.get(x + across, y + down).green < 128))
}

test "dashes and their gaps follow a curve, however steep" (start: Height, end: Height) {
  set_time_limit(120s)
  edge = Edge { start, end }
  curve = Ribbon {
    left: 2,
    right: 132,
    bend: Frozen.of(Bend.new(12, 110)),
    top: edge,
    bottom: edge,
    color: rgb(0),
  }

  first_row = min(start, end) / subpixels - 4
  rows = Scene { width: 134, dashes: [curve] }.paint(first_row, (end - start).abs() / subpixels + 9)

  // Walks along the curve a pixel at a time.
  var near_ink = List<Bool>(), blank = List<Bool>()
  for x in curve.left..curve.right {
    (from, to) =
      (edge.at(curve.bend.progress(x)) / subpixels, edge.at(curve.bend.progress(x + 1)) / subpixels)
    for step in 0..=(to - from).abs() {
      y = from + step * (to - from).sign()
      near_ink.push(is_inked_near(rows, x, y))
      blank.push(rows.get(x, y).green == 255)
    }
  }

  // A dash and its gap take 12 steps.
  for at in 12..=blank.size {
    expect near_ink[at - 12..at].has(true) and blank[at - 12..at].has(true)
  }
}

// From the thinnest ribbon that isn't dashed, and from level to the slope of a canal's 500th farm.
type Thickness = Int where subpixels <= it <= 4 * subpixels
type Drop = Int where -8000 * subpixels <= it <= 8000 * subpixels

fn black_ribbon(thickness: Thickness, drop: Drop) -> Ribbon {
  start = 4 * subpixels + max(-drop, 0)
  Ribbon {
    left: 2,
    right: 132,
    bend: Frozen.of(Bend.new(12, 110)),
    top: Edge { start, end: start + drop },
    bottom: Edge { start: start + thickness, end: start + drop + thickness },
    color: rgb(0),
  }
}

// Returns how much ink each row has, where a black pixel has 255.
fn ink_by_row(curve: Ribbon) -> List<Int> {
  height = max(curve.bottom.start, curve.bottom.end) / subpixels + 4
  rows = Scene { width: 134, ribbons: [curve] }.paint(0, height)
  List.filled_by(height, y => List.filled_by(134, x => 255 - Int(rows.get(x, y).green)).sum())
}

test "a ribbon shows in every row that it crosses, however steep it is" (
  thickness: Thickness,
  drop: Drop,
) {
  set_time_limit(120s)
  inks = ink_by_row(black_ribbon(thickness, drop))
  for y in 4..4 + drop.abs() / subpixels { expect inks[y] >= 255 / 3 }

  // Nor does it have more ink than a level ribbon of its volume that's as long as its curve.
  length = 130 + drop.abs() / subpixels + 1
  expect inks.sum() <= 255 * length * thickness / subpixels
}
