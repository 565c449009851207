// Divides the diagram from left to right. Each column has a strip that's wide enough for its labels
// and stubs, and between two strips is a bend, in which the ribbons curve. All is in pixels.

// A bend is as wide as its steepest ribbon needs, within these bounds.
const narrowest_bend = 110
const widest_bend = 480

pub data Strip { left: Int, right: Int }

// Measures out the columns in turn. `x` is where the next one's strip begins.
pub data Ruler { x: Int }

// Takes the widths of a column's nodes, and the furthest that a ribbon rises or falls after it.
// Another node or a greater drop can only move this strip's end, and all later strips, rightward.
pub fn Ruler.add_column(edit self, widths: [Int], drop: Int) -> Strip {
  strip = Strip { left: @x, right: @x + (widths.max() else 0) }
  @x = strip.right + (drop * 5 / 4).clamp(narrowest_bend, widest_bend)
  strip
}

// No more columns than this fit in a width, since each but the first has a bend before it.
pub fn most_columns(width: Int) -> Int { width / narrowest_bend + 1 }
