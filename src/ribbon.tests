import ./band as bands { rgb }

const picture_size = 40

type Height = Int where 0 <= it <= picture_size * subpixels
type Thickness = Int where 0 <= it <= 2 * subpixels
type BendWidth = Int where 1 <= it <= 30

fn ribbon_of(top: Edge, thickness: Int, bend_width: Int, color: Color) -> Ribbon {
  bottom = Edge { start: top.start + thickness, end: top.end + thickness }
  Ribbon { left: 2, right: 38, bend: Frozen.of(Bend.new(5, bend_width)), top, bottom, color }
}

fn filled(ribbons: [Ribbon], top: Int, height: Int) -> Band {
  var rows = Band.new(picture_size, top, height)
  fill(edit rows, ribbons)
  rows
}

fn plain_curve(position: F64) -> F64 {
  t = position.clamp(0.0, 1.0)
  3.0 * t * t - 2.0 * t * t * t
}

test "stepping gives the curve's own values" {
  width = each(1, 2, 37, 900)
  for step, progress in Bend.new(0, width).steps {
    exact = plain_curve((F64(step) + 0.5) / F64(4 * width)) * F64(complete)
    expect -0.000001 < exact - F64(progress) < 1.0
  }
}

// An edge is rounded to 1/256 of a pixel, which is one level of gray, and then the level is
// rounded.
test "a band of a ribbon matches a plain version" (
  start: Height,
  end: Height,
  thickness: Height,
  width: BendWidth,
) {
  rows = filled([ribbon_of(Edge { start, end }, thickness, width, rgb(0))], 17, 6)
  for y in 17..23 {
    for x in 0..picture_size {
      var covered = 0.0
      for offset in [0.125, 0.375, 0.625, 0.875] {
        top = (F64(start) + F64(end - start) * plain_curve((F64(x - 5) + offset) / F64(width)))
          / 256.0
        bottom = top + F64(thickness) / 256.0
        if 2 <= x < 38 {
          covered += ((bottom - F64(y)).clamp(0.0, 1.0) - (top - F64(y)).clamp(0.0, 1.0)) / 4.0
        }
      }

      expect (F64(rows.get(x, y).red) - 255.0 * (1.0 - covered)).abs() < 1.6
    }
  }
}

// The ribbons have no blue, so the blue that's left is the background's.
test "ribbons side by side hide just what one wide ribbon would" (
  start: Height,
  end: Height,
  parts: [Thickness; 5],
  width: BendWidth,
) {
  var ribbons = List<Ribbon>(), total = 0
  for at, part in parts {
    top = Edge { start: start + total, end: end + total }
    ribbons.push(ribbon_of(top, part, width, rgb(if at % 2 == 0 { 0xff0000 } else { 0xff00 })))
    total += part
  }

  apart = filled(ribbons, 0, picture_size)
  whole = filled([ribbon_of(Edge { start, end }, total, width, rgb(0))], 0, picture_size)
  for y in 0..picture_size {
    for x in 0..picture_size { expect apart.get(x, y).blue == whole.get(x, y).blue }
  }
}
