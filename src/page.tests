import ./balance
import ./parser
import ./samples { Sample }

test "the page has the title, a scale bar that's to scale, a key and the thin flows" {
  given = parser.parse("title: Dry\nunit: ML\nsource: A\ntown: B\nfarm: C\nA -> B: 900\nA -> C: 2")
  drawn = compose(given, balance.accounts(given), 3)
  expect drawn.captions[6..].map(caption => caption.line.text) == [
    "Dry",
    "Scale",
    "200 ML",
    "Key",
    "source",
    "town",
    "farm",
    report.thin_heading,
    "A -> C: 2 ML",
  ]
  expect drawn.ribbons[2].bottom.start - drawn.ribbons[2].top.start == 200 * 256 / 3
}

test "everything is on the page" (sample: Sample) {
  given = sample.to_budget()
  drawn = compose(given, balance.accounts(given), 100)
  for shape in drawn.ribbons + drawn.dashes + drawn.bars {
    (top, bottom) = shape.extent(shape.left, shape.right)
    expect 0 < shape.left < shape.right < drawn.width and 0 < top <= bottom < drawn.height * 256
  }

  for Caption { line, left, top } in drawn.captions {
    expect 0 < left < drawn.width - line.width and 0 < top < drawn.height - line.style.height
  }
}
