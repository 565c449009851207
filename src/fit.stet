// Refuses a picture that would be too wide or too tall to open.
//
// `check_page` is the rule. But a very long river takes minutes and gigabytes to lay out, so
// `outline_within` first makes two quick checks. They refuse only what that rule would.
import ./basin { Basin }
import ./node_labels { Labels }
import ./outline { Outline }
import ./png
import ./scene { Scene }
import ./strip { Ruler, most_columns }

pub data TooLarge {}

pub fn check_page(page: Scene) {
  claim fails == (page.width > png.longest_side or page.height > png.longest_side)

  if max(page.width, page.height) > png.longest_side { fail TooLarge {} }
}

// Returns a basin's outline, or fails if its diagram is sure to be wider than `max_width`.
pub fn outline_within(basin: Basin, max_width: Int) -> Outline {
  claim if succeeds { result.carries(basin.budget) }

  // This gives up only if there are so many columns that the bends alone wouldn't fit.
  outline = Outline.of(basin.budget, most_columns(max_width)) else fail TooLarge {}
  if has_too_wide_labels(basin, outline, max_width) { fail TooLarge {} }
  outline
}

// This measures the columns with the ruler that the diagram uses, but as if there were no lanes and
// every ribbon were level. The diagram has the same columns and labels, so it's at least as wide.
fn has_too_wide_labels(basin: Basin, outline: Outline, max_width: Int) -> Bool {
  var ruler = Ruler { x: 0 }
  for column in outline.columns() {
    widths = column.map(node => Labels.of(basin, node.role, node.is_head, node.is_mouth).width())
    if ruler.add_column(widths, drop: 0).right > max_width { return true }
  }

  false
}
