// These tests measure the finished scene, as a reader would, and compare it with the budget.
import ./balance
import ./label { Caption }
import ./samples { PerPixel, Sample }

fn scene_of(given: Budget, per_pixel: PerPixel) -> Scene {
  draw(given, balance.accounts(given), Scale.units(100 * per_pixel), 10, 10)
}

// Returns the top and bottom of each ribbon that ends at a bar, from the highest down.
fn entering_at(ribbons: [Ribbon], bar: Ribbon) -> List<(Int, Int)> {
  beside(
    bar,
    ribbons.filter(one => one.right == bar.left).map(one => (one.top.end, one.bottom.end)),
  )
}

fn leaving_at(ribbons: [Ribbon], bar: Ribbon) -> List<(Int, Int)> {
  beside(
    bar,
    ribbons.filter(one => one.left == bar.right).map(one => (one.top.start, one.bottom.start)),
  )
}

fn beside(bar: Ribbon, runs: [(Int, Int)]) -> List<(Int, Int)> {
  runs.filter(((top, _)) => bar.top.start <= top <= bar.bottom.start).sorted()
}

// The volumes at one side of a place. A stub's list has one or none.
data Side { flows: List<Int>, stub: List<Int> }

fn expected_sides(given: Budget, place: Int) -> (Side, Side) {
  inflows = given.flows.filter(flow => flow.to == place).map(flow => Int(flow.volume))
  outflows = given.flows.filter(flow => flow.from == place).map(flow => Int(flow.volume))
  kind = given.places[place].kind
  is_end = if kind == :source { inflows.sum() == 0 } else { kind != :river and outflows.sum() == 0 }
  surplus = if is_end { 0 } else { inflows.sum() - outflows.sum() }
  (
    Side { flows: inflows, stub: if surplus < 0 { [-surplus] } else { [] } },
    Side { flows: outflows, stub: if surplus > 0 { [surplus] } else { [] } },
  )
}

fn expect_to_scale(runs: [(Int, Int)], volumes: [Int], per_pixel: Int) {
  expect runs.size == volumes.size
  thicknesses = runs.map(((top, bottom)) => bottom - top).sorted()
  for at, volume in volumes.sorted() {
    expect (thicknesses[at] * per_pixel - volume * 256).abs() < per_pixel
  }
}

test "each flow and stub is drawn to scale, each stub is hatched, and each thin one is dashed" (
  sample: Sample,
  per_pixel: PerPixel,
) {
  given = sample.to_budget()
  drawn = scene_of(given, per_pixel)
  for place, bar in drawn.bars[..given.places.size] {
    (left, right) = expected_sides(given, place)
    expect_to_scale(entering_at(drawn.ribbons, bar), left.flows + left.stub, per_pixel)
    expect_to_scale(leaving_at(drawn.ribbons, bar), right.flows + right.stub, per_pixel)
    expect_to_scale(entering_at(drawn.hatches, bar), left.stub, per_pixel)
    expect_to_scale(leaving_at(drawn.hatches, bar), right.stub, per_pixel)
    expect_to_scale(entering_at(drawn.dashes, bar), left.thin(per_pixel), per_pixel)
    expect_to_scale(leaving_at(drawn.dashes, bar), right.thin(per_pixel), per_pixel)
  }
}

fn Side.thin(self, per_pixel: Int) -> List<Int> {
  (@flows + @stub).filter(volume => volume < per_pixel)
}

test "each side of a junction is one unbroken stack, as tall as the other" (
  sample: Sample,
  per_pixel: PerPixel,
) {
  given = sample.to_budget()
  drawn = scene_of(given, per_pixel)
  for place, bar in drawn.bars[..given.places.size] {
    (entering, leaving) = (entering_at(drawn.ribbons, bar), leaving_at(drawn.ribbons, bar))
    for runs in [entering, leaving] {
      for at in 1..runs.size { expect runs[at].0 == runs[at - 1].1 }
    }

    (left, right) = expected_sides(given, place)
    if (left.flows + left.stub).sum() > 0 and (right.flows + right.stub).sum() > 0 {
      expect entering[0].0 == leaving[0].0
      expect entering[entering.size - 1].1 == leaving[leaving.size - 1].1
    }
  }
}

test "a long ribbon carries on from column to column with no step" (
  sample: Sample,
  per_pixel: PerPixel,
) {
  drawn = scene_of(sample.to_budget(), per_pixel)
  for piece in drawn.ribbons {
    if piece.color == palette.stub_color { continue }
    expect drawn.bars.any(bar => entering_at([piece], bar).size == 1) or drawn.ribbons.any(next => {
      (next.left, next.top.start, next.bottom.start, next.color)
        == (piece.right, piece.top.end, piece.bottom.end, piece.color)
    })
  }
}

fn box_of(caption: Caption) -> Ribbon {
  (top, bottom) = (caption.top * 256, (caption.top + caption.line.style.height) * 256)
  Ribbon.level(caption.left, caption.left + caption.line.width, top, bottom, hatch_color)
}

fn overlaps(box: Ribbon, other: Ribbon) -> Bool {
  (left, right) = (max(box.left, other.left), min(box.right, other.right))
  (top, bottom) = other.extent(left, right)
  left < right and top < box.bottom.start and box.top.start < bottom
}

test "every place is labeled, and no label covers anything" (sample: Sample, per_pixel: PerPixel) {
  given = sample.to_budget()
  drawn = scene_of(given, per_pixel)
  words =
    drawn.captions.filter(caption => caption.line.style == :name).map(caption => caption.line.text)
  expect words.join(" ") == given.places.map(place => place.name).join(" ")

  (boxes, water) = (drawn.captions.map(caption => box_of(caption)), drawn.ribbons + drawn.bars)
  for box in boxes {
    expect boxes.count(other => overlaps(box, other)) == 1
    expect not water.any(other => overlaps(box, other))
  }
}
