import ./label { Line }
import ./ribbon { Bend, Edge }

fn sketch(drawing: Scene, y: Int) -> Text {
  rows = drawing.paint(y, 1)
  List
    .filled_by(drawing.width, x => match rows.get(x, y).green {
      0 => "#"
      255 => "."
      else => "+"
    })
    .join("")
}

test "hatching is diagonal, and stays inside its stub" {
  drawing = Scene { width: 14, hatches: [Ribbon.level(2, 12, 256, 768, rgb(0))] }
  expect List.filled_by(4, y => sketch(drawing, y))
    == ["..............", "......+#+.....", ".....+#+......", ".............."]
}

test "a ribbon with no thickness is still dashed" {
  drawing = Scene { width: 24, dashes: [Ribbon.level(0, 24, 640, 640, rgb(0))] }
  expect sketch(drawing, 2) == "..+######+....+######+.."
  expect sketch(drawing, each(0, 4)) == ".".repeat(24)
}

test "a row is the same whichever band it's painted in" {
  curve = Ribbon {
    left: 1,
    right: 59,
    bend: Frozen.of(Bend.new(20, each(2, 20))),
    top: Edge { start: 900, end: 13_000 },
    bottom: Edge { start: 1000, end: 13_100 },
    color: rgb(0x204060),
  }

  drawing = Scene {
    width: 60,
    ribbons: [Ribbon { ..curve, bottom: Edge { start: 2000, end: 14_100 }, color: rgb(0x80c0e0) }],
    hatches: [Ribbon.level(2, 18, 9000, 11_000, hatch_color)],
    dashes: [curve],
    bars: [Ribbon.level(0, 2, 8000, 11_000, rgb(0))],
    captions: [Caption { line: Line("Ég", :name), left: 33, top: 2 }],
  }

  whole = drawing.paint(0, 60)
  for y in 0..60 {
    row = drawing.paint(y, 1)
    for x in 0..60 { expect row.get(x, y) == whole.get(x, y) }
  }
}

test "a caption is painted where it's placed, in its style's color" {
  drawing = Scene { width: 26, captions: [Caption { line: Line("FL", :name), left: 1, top: 2 }] }
  rows = drawing.paint(6, 16)
  expect rows.get(3, 12) == rgb(0x14283c)
  expect List.filled_by(16, y => {
    List.filled_by(22, x => if rows.get(x, y + 6).green < 128 { "#" } else { "." }).join("")
  })
    == [
      "......................",
      "...########..#........",
      "...#.........#........",
      "...#.........#........",
      "...#.........#........",
      "...#.........#........",
      "...#.........#........",
      "...#######...#........",
      "...#.........#........",
      "...#.........#........",
      "...#.........#........",
      "...#.........#........",
      "...#.........#........",
      "...#.........#........",
      "...#.........########.",
      "......................",
    ]
}
