// These tests measure the finished scene, as a reader would, and compare it with the budget.
import ./band { Band }
import ./budget { Flow, Place }
import ./label { Caption }
import ./samples { PerPixel, Sample }
import ./tolerance { Tolerance }

fn scene_of(given: Budget, per_pixel: PerPixel, tolerance: Tolerance? = none) -> Scene {
  draw(Basin(given, samples.scale_of(per_pixel), tolerance), samples.outline_of(given), 10, 10)
}

// Returns the top and bottom of each ribbon that ends at a bar, from the highest down.
fn entering_at(ribbons: [Ribbon], bar: Ribbon) -> List<(Int, Int)> {
  beside(
    bar,
    ribbons.filter(one => one.right == bar.left).map(one => (one.top.end, one.bottom.end)),
  )
}

fn leaving_at(ribbons: [Ribbon], bar: Ribbon) -> List<(Int, Int)> {
  beside(
    bar,
    ribbons.filter(one => one.left == bar.right).map(one => (one.top.start, one.bottom.start)),
  )
}

fn beside(bar: Ribbon, runs: [(Int, Int)]) -> List<(Int, Int)> {
  runs.filter(((top, _)) => bar.top.start <= top <= bar.bottom.start).sorted()
}

// The volumes at one face of a place's bar. `stored` and `stub` each have one or none.
data WaterAtFace { flows: List<Int>, stored: List<Int>, stub: List<Int>, is_plain: Bool }

fn WaterAtFace.volumes(self) -> List<Int> { @flows + @stored + @stub }

fn WaterAtFace.known(self) -> Int { @flows.sum() + @stored.sum() }

fn if_any(volume: Int) -> List<Int> {
  if volume > 0 { [volume] } else { [] }
}

fn WaterAtFace.hatched(self) -> List<Int> {
  if @is_plain { [] } else { @stub }
}

// Every piece of a flow is longer than this, since it has a bend.
fn is_stub(piece: Ribbon) -> Bool { piece.right - piece.left == stub_length }

fn expected_sides(given: Budget, place: Int) -> (WaterAtFace, WaterAtFace) {
  inflows = given.flows.filter(flow => flow.to == place).map(flow => Int(flow.volume))
  outflows = given.flows.filter(flow => flow.from == place).map(flow => Int(flow.volume))
  Place { kind, fall, rise, .. } = given.places[place]
  (gets, gives) = (inflows.sum() + fall, outflows.sum() + rise)
  is_end = if kind == :source { gets == 0 } else { kind != :river and gives == 0 }
  surplus = if is_end { 0 } else { gets - gives }
  (
    WaterAtFace {
      flows: inflows,
      stored: if_any(fall),
      stub: if_any(-surplus),
      is_plain: kind == :source,
    },
    WaterAtFace {
      flows: outflows,
      stored: if_any(rise),
      stub: if_any(surplus),
      is_plain: kind is :town | :farm | :wetland | :outlet,
    },
  )
}

fn expect_to_scale(runs: [(Int, Int)], volumes: [Int], per_pixel: Int) {
  expect runs.size == volumes.size
  thicknesses = runs.map(((top, bottom)) => bottom - top).sorted()
  for at, volume in volumes.sorted() {
    expect (thicknesses[at] * per_pixel - volume * 256).abs() < per_pixel
  }
}

test "each flow and stub is drawn to scale, hatched if unaccounted, and dashed if thin" (
  sample: Sample,
  per_pixel: PerPixel,
  tolerance: Tolerance,
) {
  given = sample.to_budget()
  drawn = scene_of(given, per_pixel, each(none, some(tolerance)))
  for place, bar in drawn.bars[..given.places.size] {
    (left, right) = expected_sides(given, place)
    expect_to_scale(entering_at(drawn.ribbons, bar), left.volumes(), per_pixel)
    expect_to_scale(leaving_at(drawn.ribbons, bar), right.volumes(), per_pixel)
    expect_to_scale(entering_at(drawn.hatches, bar), left.hatched(), per_pixel)
    expect_to_scale(leaving_at(drawn.hatches, bar), right.hatched(), per_pixel)
    expect_to_scale(entering_at(drawn.dashes, bar), left.thin(per_pixel), per_pixel)
    expect_to_scale(leaving_at(drawn.dashes, bar), right.thin(per_pixel), per_pixel)
  }
}

fn WaterAtFace.thin(self, per_pixel: Int) -> List<Int> {
  @volumes().filter(volume => volume < per_pixel)
}

test "each side of a junction is one unbroken stack, as tall as the other" (
  sample: Sample,
  per_pixel: PerPixel,
) {
  given = sample.to_budget()
  drawn = scene_of(given, per_pixel)
  for place, bar in drawn.bars[..given.places.size] {
    (entering, leaving) = (entering_at(drawn.ribbons, bar), leaving_at(drawn.ribbons, bar))
    for runs in [entering, leaving] {
      for at in 1..runs.size { expect runs[at].0 == runs[at - 1].1 }
    }

    (left, right) = expected_sides(given, place)
    if left.volumes().sum() > 0 and right.volumes().sum() > 0 {
      expect entering[0].0 == leaving[0].0
      expect entering[entering.size - 1].1 == leaving[leaving.size - 1].1
    }
  }
}

test "a long ribbon carries on from column to column with no step" (
  sample: Sample,
  per_pixel: PerPixel,
) {
  drawn = scene_of(sample.to_budget(), per_pixel)
  for piece in drawn.ribbons {
    if is_stub(piece) { continue }
    expect drawn.bars.any(bar => entering_at([piece], bar).size == 1)
      or drawn.ribbons.any(next => carries_on(piece, next) and next.color == piece.color)
  }
}

fn box_of(caption: Caption) -> Ribbon {
  (top, bottom) = (caption.top * 256, (caption.top + caption.line.style.height) * 256)
  Ribbon.level(caption.left, caption.left + caption.line.width, top, bottom, hatch_color)
}

fn overlaps(box: Ribbon, other: Ribbon) -> Bool {
  (left, right) = (max(box.left, other.left), min(box.right, other.right))
  (top, bottom) = other.extent(left, right)
  left < right and top < box.bottom.start and box.top.start < bottom
}

test "every place is labeled, and no label covers anything" (
  sample: Sample,
  per_pixel: PerPixel,
  tolerance: Tolerance,
) {
  given = sample.to_budget()
  drawn = scene_of(given, per_pixel, each(none, some(tolerance)))
  words =
    drawn.captions.filter(caption => caption.line.style == :name).map(caption => caption.line.text)
  expect words.join(" ") == given.places.map(place => place.name).join(" ")

  (boxes, water) = (drawn.captions.map(caption => box_of(caption)), drawn.ribbons + drawn.bars)
  for box in boxes {
    expect boxes.count(other => overlaps(box, other)) == 1
    expect not water.any(other => overlaps(box, other))
  }
}

// The lines of one label, and the box around them in pixels.
data Sign { words: Text, is_red: Bool, left: Int, right: Int, top: Int, bottom: Int }

fn signs_of(drawn: Scene) -> List<Sign> {
  var signs = List<Sign>()
  for Caption { line, left, top } in drawn.captions {
    (right, bottom) = (left + line.width, top + line.style.height)
    if edit signs.last() is some(sign)
        and sign.bottom == top
        and not ["used", "discharged", "supplied", "unaccounted"].any(
          word => line.text.starts_with(word)
        )
        and left < sign.right
        and sign.left < right {
      sign.words.add(" {line.text}")
      (sign.left, sign.right, sign.bottom) = (min(sign.left, left), max(sign.right, right), bottom)
    } else {
      signs.push(Sign {
        words: line.text,
        is_red: line.style == :warning,
        left,
        right,
        top,
        bottom,
      })
    }
  }

  signs
}

fn Sign.is_at(self, bar: Ribbon) -> Bool {
  max(@left - bar.right, bar.left - @right) <= 5
    and max(@top * 256 - bar.bottom.start, bar.top.start - @bottom * 256) <= 5 * 256
}

fn bars_labeled(drawn: Scene, words: Str) -> List<Ribbon> {
  signs = signs_of(drawn).filter(sign => sign.words == words)
  drawn.bars.filter(bar => signs.any(sign => sign.is_at(bar)))
}

// Finds a place's bar by its label, which gives its name and the larger of its two totals.
fn bar_of(drawn: Scene, given: Budget, place: Int) -> Ribbon {
  (left, right) = expected_sides(given, place)
  amount = max(left.known(), right.known()).with_commas()
  bars = bars_labeled(drawn, "{given.places[place].name} {amount}")
  expect bars.size == 1
  bars[0]
}

test "each bar has its own label, and so has each stub" (sample: Sample, per_pixel: PerPixel) {
  given = sample.to_budget()
  drawn = scene_of(given, per_pixel)
  for place in 0..given.places.size {
    (bar, (left, right)) = (bar_of(drawn, given, place), expected_sides(given, place))
    expect bar == drawn.bars[place] and bar.bottom.start - bar.top.start >= 4 * 256
    expect stub_signs(drawn, bar).map(sign => sign.words)
      == left.stored.map(volume => "from storage {volume.with_commas()}")
        + right.stored.map(volume => "to storage {volume.with_commas()}")
        + left.captions("supplied", "gain")
        + right.captions(
          if given.places[place].kind == :outlet { "discharged" } else { "used" },
          "loss",
        )
  }
}

test "a gain or a loss is captioned in red just if it's beyond tolerance, and other stubs always" (
  sample: Sample,
  per_pixel: PerPixel,
  tolerance: Tolerance,
) {
  given = sample.to_budget()
  (drawn, strict) = (scene_of(given, per_pixel, tolerance), scene_of(given, per_pixel))
  for place in 0..given.places.size {
    (left, right) = expected_sides(given, place)
    allowance = max(left.known(), right.known()) * tolerance.percent.units / 10_000
    is_beyond = (left.known() - right.known()).abs() > allowance
    kept =
      stub_signs(strict, bar_of(strict, given, place)).filter(sign => is_beyond or not sign.is_red)
    expect stub_signs(drawn, bar_of(drawn, given, place)).map(sign => (sign.words, sign.is_red))
      == kept.map(sign => (sign.words, sign.is_red))
  }
}

// Returns the signs after a bar's name that are at the bar, or right under another of them.
fn stub_signs(drawn: Scene, bar: Ribbon) -> List<Sign> {
  var found = List<Sign>()
  for sign in signs_of(drawn) {
    is_next =
      found.last() is some(upper) and upper.bottom == sign.top and sign.left < bar.left < sign.right
    if sign.is_at(bar) or is_next { found.push(sign) }
  }

  copy found[1..]
}

fn WaterAtFace.captions(self, plain: Str, unaccounted: Str) -> List<Text> {
  words = if @is_plain { "{plain}" } else { "unaccounted {unaccounted}" }
  @stub.map(volume => "{words} {volume.with_commas()}")
}

test "only unaccounted water is red, and a plain stub has storage's color or its place's" (
  sample: Sample,
  per_pixel: PerPixel,
) {
  given = sample.to_budget()
  drawn = scene_of(given, per_pixel)
  var fills = List<Color>(), dashes = List<Color>()
  for at, place in given.places {
    (left, right) = expected_sides(given, at)
    for side in [left, right] {
      for stored in side.stored {
        fills.push(palette.storage.fill)
        if stored < per_pixel { dashes.push(palette.storage.dark) }
      }

      volume = side.stub.first() else continue
      own = palette.of_kind(place.kind)
      fills.push(if side.is_plain { own.for_plain_stub().fill } else { palette.stub_color })
      if volume < per_pixel {
        dashes.push(if side.is_plain { own.dark } else { hatch_color })
      }
    }
  }

  expect drawn.ribbons.filter(is_stub).map(stub => stub.color) == fills
  expect drawn.dashes.filter(is_stub).map(stub => stub.color) == dashes
  for sign in signs_of(drawn) { expect sign.is_red == sign.words.starts_with("unaccounted") }
}

test "on each side, storage lies below the flows and above any other stub" (sample: Sample) {
  given = sample.to_budget()
  drawn = scene_of(given, 1)
  stored = drawn.ribbons.filter(piece => piece.color == palette.storage.fill)
  for place, bar in drawn.bars[..given.places.size] {
    (left, right) = expected_sides(given, place)
    expect entering_at(stored, bar) == left.storage_run(entering_at(drawn.ribbons, bar))
    expect leaving_at(stored, bar) == right.storage_run(leaving_at(drawn.ribbons, bar))
  }
}

fn WaterAtFace.storage_run(self, runs: [(Int, Int)]) -> List<(Int, Int)> {
  @stored.map(_ => (runs[0].0 + 256 * @flows.sum(), runs[0].0 + 256 * @known()))
}

// Says whether a piece is a volume's thickness at both ends, and finishes its curve between them.
fn carries(piece: Ribbon, volume: Int, per_pixel: Int) -> Bool {
  [piece.bottom.start - piece.top.start, piece.bottom.end - piece.top.end].all(
    thickness => (thickness * per_pixel - volume * 256).abs() < per_pixel
  )
    and piece.top.at(piece.bend.progress(piece.left - 1)) == piece.top.start
    and piece.top.at(piece.bend.progress(piece.right)) == piece.top.end
}

fn carries_on(piece: Ribbon, next: Ribbon) -> Bool {
  (next.left, next.top.start, next.bottom.start) == (piece.right, piece.top.end, piece.bottom.end)
}

// Returns the pieces that lie on an unbroken course from one of some bars to one of some others.
fn course(pieces: [Ribbon], starts: [Ribbon], ends: [Ribbon]) -> List<Ribbon> {
  var reached = List<Ribbon>(), found = List<Ribbon>()
  for piece in pieces.sorted_by(piece => piece.left) {
    if starts.any(bar => leaving_at([piece], bar).size == 1)
        or reached.any(before => carries_on(before, piece)) {
      reached.push(piece)
    }
  }

  for piece in reverse reached {
    if ends.any(bar => entering_at([piece], bar).size == 1)
        or found.any(next => carries_on(piece, next)) {
      found.push(piece)
    }
  }

  found
}

// Follows a flow from its giver to its receiver, or else to and from a pair of labeled loose ends.
fn follow(drawn: Scene, given: Budget, flow: Flow, pieces: [Ribbon]) -> List<Ribbon> {
  (giver, receiver) = ([bar_of(drawn, given, flow.from)], [bar_of(drawn, given, flow.to)])
  direct = course(pieces, giver, receiver)
  if not direct.is_empty() { return direct }

  amount = flow.volume.with_commas()
  out = course(pieces, giver, bars_labeled(drawn, "back to {given.places[flow.to].name} {amount}"))
  back = course(
    pieces,
    bars_labeled(drawn, "back from {given.places[flow.from].name} {amount}"),
    receiver,
  )
  expect not out.is_empty() and not back.is_empty()
  out + back
}

test "each flow runs to scale from its giver's bar to its receiver's, and nothing else does" (
  sample: Sample,
  per_pixel: PerPixel,
) {
  expect_flows_to_run(sample.to_budget(), per_pixel)
}

// At 4 to a pixel, its flows are from 0 to 4 pixels thick.
fn with_narrow_flows(sample: Sample) -> Budget {
  given = sample.to_budget()
  Budget { ..given, flows: given.flows.map(flow => Flow { ..flow, volume: flow.volume % 17 }) }
}

test "a flow from one pixel to under three is dark all the way, and no other is" (sample: Sample) {
  expect_flows_to_run(with_narrow_flows(sample), 4)
}

fn expect_flows_to_run(given: Budget, per_pixel: PerPixel) {
  drawn = scene_of(given, per_pixel)
  var followed = List<Ribbon>()
  for at, flow in given.flows {
    paint = palette.of_flow(given, at)
    color = if per_pixel <= flow.volume < 3 * per_pixel { paint.dark } else { paint.fill }
    pieces =
      drawn.ribbons.filter(one => one.color == color and carries(one, flow.volume, per_pixel))
    followed.append(follow(drawn, given, flow, pieces))
  }

  others = drawn.ribbons.filter(piece => not followed.has(piece))
  expect others == drawn.ribbons.filter(is_stub)
  unaccounted = others.filter(stub => stub.color == palette.stub_color)
  expect unaccounted.map(stub => Ribbon { ..stub, color: hatch_color }) == drawn.hatches
}

test "a thin flow's dashes run all the way, and no other flow has any" (
  sample: Sample,
  per_pixel: PerPixel,
) {
  given = sample.to_budget()
  drawn = scene_of(given, per_pixel)
  var followed = List<Ribbon>()
  for at, flow in given.flows {
    if flow.volume >= per_pixel { continue }
    color = palette.of_flow(given, at).dark
    pieces = drawn.dashes.filter(one => one.color == color and carries(one, flow.volume, per_pixel))
    followed.append(follow(drawn, given, flow, pieces))
  }

  expect drawn.dashes.all(piece => followed.has(piece) or is_stub(piece))
}

// Says whether a piece's dashes change at least a dash's length of the pixels along its middle.
fn has_dashes_in_sight(piece: Ribbon, dashed: Band, undashed: Band) -> Bool {
  List.filled_by(piece.right - piece.left, at => piece.left + at).count(x => {
    y = (piece.top.at(piece.bend.progress(x)) + piece.bottom.at(piece.bend.progress(x))) / 512
    dashed.get(x, y) != undashed.get(x, y)
  }) >= 7
}

test "narrow flows of the same color never hide a thin flow's dashes all the way" (sample: Sample) {
  set_time_limit(120s)
  given = with_narrow_flows(Sample { ..sample, storage: [] })
  drawn = scene_of(given, 4)
  rows = drawn.height + 1  // A flow of 0 may run along the diagram's very bottom.
  (dashed, undashed) = (drawn.paint(0, rows), Scene { ..drawn, dashes: [] }.paint(0, rows))
  for flow in given.flows.filter(flow => flow.volume < 4) {
    pieces = follow(drawn, given, flow, drawn.dashes.filter(one => carries(one, flow.volume, 4)))
    expect pieces.any(piece => has_dashes_in_sight(piece, dashed, undashed))
  }
}

// Returns the first column in which a piece has begun to curve.
fn curve_start(piece: Ribbon) -> Int {
  var x = piece.left
  while piece.bend.progress(x) == 0 { x += 1 }
  x
}

fn expect_no_hairline(runs: [(Int, Int)]) {
  ordered = runs.sorted()
  for at in 1..ordered.size {
    gap = ordered[at].0 - ordered[at - 1].1
    expect gap == 0 or gap >= 20 * 256
  }
}

test "ribbons curve in step, and at each end they either touch or are well apart" (
  sample: Sample,
  per_pixel: PerPixel,
) {
  drawn = scene_of(sample.to_budget(), per_pixel)
  pieces = drawn.ribbons.filter(piece => not is_stub(piece))
  for x in Set.of(pieces.map(piece => curve_start(piece))) {
    together = pieces.filter(piece => piece.left <= x < piece.right)
    expect together.all(piece => piece.bend == together[0].bend)
    expect_no_hairline(together.map(piece => (piece.top.start, piece.bottom.start)))
    expect_no_hairline(together.map(piece => (piece.top.end, piece.bottom.end)))
  }
}

test "a place's bar has the color of its kind" (sample: Sample) {
  given = sample.to_budget()
  drawn = scene_of(given, 100)
  for at, place in given.places {
    expect bar_of(drawn, given, at).color == palette.of_kind(place.kind).dark
  }
}
