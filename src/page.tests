import ./balance { Way }
import ./budget { Flow }
import ./samples { PerPixel, Sample, basin_of, outline_of, scale_of }
import ./scale { Scale }
import ./tolerance { Tolerance }

fn page_of(given: Basin, with_shares: Bool = false) -> Scene {
  compose(Report.of(given, with_shares), outline_of(given.budget))
}

fn diagram_of(given: Basin) -> Scene {
  diagram.draw(given, outline_of(given.budget), margin, margin)
}

// Returns the position of the first caption that starts with some words.
fn find_caption(drawn: Scene, start: Str) -> Size {
  drawn.captions.find_where(caption => caption.line.text.starts_with(start))
    else panic("the page has that caption")
}

fn caption_of(drawn: Scene, start: Str) -> Caption { drawn.captions[find_caption(drawn, start)] }

fn texts_of(captions: [Caption]) -> List<Text> { captions.map(caption => caption.line.text) }

test "the page has the title, a scale bar that's to scale, a key and the thin flows" {
  drawn = page_of(
    basin_of("title: Dry\nunit: ML\nsource: A\ntown: B\nfarm: C\nA -> B: 900\nA -> C: 2", 3)
  )
  expect texts_of(drawn.captions[6..]) == [
    "Dry",
    "Scale",
    "200 ML",
    "Key",
    "source",
    "town",
    "farm",
    reports.thin_heading,
    "A -> C: 2 ML",
  ]
  expect drawn.ribbons[2].bottom.start - drawn.ribbons[2].top.start == 200 * 256 / 3
}

test "everything is on the page" (sample: Sample, tolerance: Tolerance) {
  drawn = each(
    page_of(sample.to_basin(100)),
    page_of(sample.to_basin(100), with_shares: true),
    page_of(sample.to_basin(100, tolerance), with_shares: true),
  )
  for shape in drawn.ribbons + drawn.dashes + drawn.bars {
    (top, bottom) = shape.extent(shape.left, shape.right)
    expect 0 < shape.left < shape.right < drawn.width and 0 < top <= bottom < drawn.height * 256
  }

  for Caption { line, left, top } in drawn.captions {
    expect 0 < left < drawn.width - line.width and 0 < top < drawn.height - line.style.height
  }
}

test "the page is wider than its diagram by all that's kept for the margins" (sample: Sample) {
  given = sample.to_basin(100)
  kept = png.longest_side - widest_diagram
  expect page_of(given).width >= diagram_of(given).width - margin + kept
}

test "a long river's thin flows are all listed, in several columns" {
  var text = "river: 0\n"
  for at in 0..20 {
    text.add("river: {at + 1}\nfarm: F{at}\n{at} -> {at + 1}: {900 - at}\n{at} -> F{at}: 1\n")
  }

  listed = page_of(basin_of(text, 3)).captions.filter(caption => caption.line.text.contains("->"))
  expect texts_of(listed) == List.filled_by(20, at => "{at} -> F{at}: 1")
  expect listed[3].top == listed[0].top and listed[3].left > listed[0].left + listed[0].line.width
}

// Paints the rows that a caption lies in, and returns the pixels of its box.
fn pixels_of(drawn: Scene, caption: Caption) -> List<Color> {
  (width, height) = (caption.line.width, caption.line.style.height)
  rows = drawn.paint(caption.top, height)
  List.filled_by(
    width * height,
    at => rows.get(caption.left + at % width, caption.top + at / width),
  )
}

// Unlike the diagram's test of boxes, this sees the title, the key, the lists and the dashes'
// width.
test "each line of words is painted, with nothing under it or over it" (
  sample: Sample,
  per_pixel: PerPixel,
  title_words: u8,
  tolerance: Tolerance?,
) {
  set_time_limit(120s)
  given = Budget { ..sample.to_budget(), title: "Dry year ".repeat(title_words % 20).trim() }
  drawn = page_of(Basin(given, scale_of(per_pixel), tolerance), with_shares: true)
  for caption in drawn.captions {
    alone = pixels_of(Scene { width: drawn.width, captions: [caption] }, caption)
    expect alone.any(pixel => pixel.green < 128)
    expect pixels_of(drawn, caption) == alone
  }
}

test "the page keeps all of the diagram, and lists just what's too thin" (
  sample: Sample,
  per_pixel: PerPixel,
) {
  given = sample.to_basin(per_pixel)
  (drawn, alone) = (page_of(given), diagram_of(given))
  expect drawn.ribbons[..alone.ribbons.size] == alone.ribbons and drawn.bars == alone.bars
  expect drawn.hatches[..alone.hatches.size] == alone.hatches
  expect drawn.dashes[..alone.dashes.size] == alone.dashes
  expect drawn.captions[..alone.captions.size] == alone.captions

  var thin = List<Text>()
  for Flow { from, to, volume } in given.budget.flows {
    if volume < per_pixel {
      thin.push("{samples.name_of(from)} -> {samples.name_of(to)}: {volume.with_commas()}")
    }
  }

  ways: [(Way, Str); 7] = [
    (:from_storage, "from storage"),
    (:to_storage, "to storage"),
    (:gain, "gain"),
    (:loss, "loss"),
    (:used, "use"),
    (:discharged, "discharge"),
    (:supplied, "supply"),
  ]
  for at, account in given.accounts {
    for (way, noun) in ways {
      volume = samples.stub_volume(account, way)
      if 0 < volume < per_pixel {
        thin.push("{noun} at {samples.name_of(at)}: {volume.with_commas()}")
      }
    }
  }

  lines = texts_of(drawn.captions).filter(text => text.contains(": "))
  expect lines == thin and drawn.dashes.size == alone.dashes.size + thin.size
  expect drawn.hatches.size == alone.hatches.size + min(alone.hatches.size, 1)
  expect drawn.captions[alone.captions.size..].count(caption => caption.line.text == "unaccounted")
    == min(alone.hatches.size, 1)
}

test "at any scale, the scale bar is as thick as a ribbon of the volume beside it" (scale: Scale) {
  drawn = page_of(basin_of("source: A\ntown: B\nA -> B: 1", scale))
  beside_bar = drawn.captions[find_caption(drawn, "Scale") + 1]
  volume = beside_bar.line.text.replace(",", "").to_int() else panic("it's a number")
  thickness = drawn.ribbons[1].bottom.start - drawn.ribbons[1].top.start
  expect i128(thickness) == i128(volume) * 25_600 / scale.units
  expect 40 * 256 <= thickness <= 100 * 256
}

// Returns the pixels at the left end of a shape, along its middle.
fn left_end(drawn: Scene, shape: Ribbon) -> List<Color> {
  middles = List.filled_by(8, x => {
    progress = shape.bend.progress(shape.left + x)
    (shape.top.at(progress) + shape.bottom.at(progress)) / 512
  })

  rows = drawn.paint(min(middles[0], middles[7]), (middles[7] - middles[0]).abs() + 1)
  List.filled_by(8, x => rows.get(shape.left + x, middles[x]))
}

// A plain stub or a narrow flow may be this dark too. So a dash also has to change the pixel,
// unless that has the dash's very color already.
fn is_dark(pixel: Color) -> Bool { Int(pixel.red) + pixel.green + pixel.blue < 420 }

fn expect_dashes_to_show(drawn: Scene) {
  undashed = Scene { ..drawn, dashes: [] }
  for course in drawn.dashes {
    (pixels, under) = (left_end(drawn, course), left_end(undashed, course))
    expect List
      .filled_by(8, x => {
        is_dark(pixels[x]) and (pixels[x] != under[x] or under[x] == course.color)
      })
      .has(true)
  }
}

test "each bar, stub and dashed line shows, over any water that's under it" (
  sample: Sample,
  per_pixel: PerPixel,
) {
  set_time_limit(120s)
  drawn = page_of(sample.to_basin(per_pixel))
  for bar in drawn.bars { expect left_end(drawn, bar) == List.filled(8, bar.color) }

  for stub in drawn.hatches {
    // A neighbor's dashes may cover it.
    if stub.bottom.start - stub.top.start < 6 * 256 { continue }
    expect left_end(drawn, stub).has(hatch_color) and left_end(drawn, stub).has(palette.stub_color)
  }

  expect_dashes_to_show(drawn)
}

test "a dash shows where it curves out of the row that it starts in" {
  given = Sample {
    kinds: [:source; 7],
    first: samples.SampleFlow { from: 0, stride: 1, volume: 0 },
    rest: [samples.SampleFlow { from: 4, stride: 4, volume: 0 }],
  }.to_basin(1)

  expect_dashes_to_show(page_of(given))
}

test "a dash is painted where it lies along a narrow flow of its own color" {
  given = basin_of("farm: A\nsource: B\nsource: C\nA -> B: 0\nA -> C: 2", 1)
  expect_dashes_to_show(page_of(given))
}

test "the key shows each kind's color beside its name" {
  kind = each(Kind.all.filter(kind => kind != :outlet))
  drawn = page_of(basin_of("{kind.name}: A\noutlet: B\nA -> B: 1", 1))
  word = caption_of(drawn, kind.name)
  expect word.line.text == kind.name
  rows = drawn.paint(word.top + 12, 1)
  expect rows.get(word.left - 20, word.top + 12) == palette.of_kind(kind).fill
}

test "the key has storage just if some place's has changed" {
  end = each(4, 5, 6)
  drawn = page_of(basin_of("source: A\ntown: B\nA -> B: 9\nstorage: B: 5 to {end}", 1))
  words = drawn.captions.filter(caption => caption.line.text == "storage")
  expect words.map(word => swatch_beside(drawn, word))
    == if end == 5 { [] } else { [List.filled(8, palette.storage.fill)] }
  expect drawn.hatches.is_empty()
}

// Returns the pixels along a part of the swatch that's to the left of a caption.
fn swatch_beside(drawn: Scene, caption: Caption) -> List<Color> {
  rows = drawn.paint(caption.top + 12, 1)
  List.filled_by(8, x => rows.get(caption.left - 30 + x, caption.top + 12))
}

test "a page with only plain stubs has no hatching, and nothing unaccounted in its key" {
  drawn = page_of(basin_of("source: A\ntown: B\nA -> B: 100\nB -> A: 60", 1))
  expect drawn.hatches.is_empty()
  expect not drawn.captions.any(caption => caption.line.text.contains("unaccounted"))
  stubs = drawn.ribbons.filter(piece => piece.right - piece.left == 48)
  expect stubs.map(stub => left_end(drawn, stub)) == [Kind.source, Kind.town].map(
    kind => List.filled(8, palette.of_kind(kind).for_plain_stub().fill)
  )
}

test "the ribbon to the last of a canal's 120 farms has no break in it" {
  var text = "source: Canal\noutlet: Sea\nCanal -> Sea: 2680\n"
  for at in 0..120 { text.add("farm: F{at}\nCanal -> F{at}: 11\n") }
  drawn = page_of(basin_of(text, 10))
  last = drawn.ribbons[120]
  expect drawn.dashes.is_empty()

  halfway = (last.top.start + last.top.end) / 512
  (left, right) = last.columns_in_rows(halfway, halfway + 8)
  rows = drawn.paint(halfway, 8)
  for y in halfway..halfway + 8 {
    expect List.filled_by(right - left, x => rows.get(left + x, y)).any(pixel => pixel.blue < 235)
  }
}

test "the report's shares are added below the page, which is otherwise the same" (
  sample: Sample,
  per_pixel: PerPixel,
) {
  given = sample.to_basin(per_pixel)
  (drawn, plain) = (page_of(given, with_shares: true), page_of(given))
  expect drawn.bars == plain.bars and drawn.dashes == plain.dashes
  expect drawn.ribbons[..plain.ribbons.size] == plain.ribbons
  expect drawn.hatches[..plain.hatches.size] == plain.hatches
  expect drawn.captions[..plain.captions.size] == plain.captions

  added = drawn.captions[plain.captions.size..]
  expect added.all(caption => caption.top >= plain.height)
  expect Report.of(given, with_shares: true).text()
    == Report.of(given).text()
      + added
        .map(one => "{if one.line.style == :name { "" } else { "  " }}{one.line.text}\n")
        .join("")
}

test "each share is beside a swatch of its color, and only unaccounted ones are hatched" {
  var text = "source: S\nriver: Up\nriver: Down\nS -> Up: 10\nS -> Down: 10\n"
    + "storage: Up: 1 to 0\nstorage: Down: 0 to 1\n"
  for kind in ["town", "farm", "wetland", "evaporation", "outlet"] {
    text.add("{kind}: {kind}\nUp -> {kind}: 3\n")
  }

  drawn = page_of(basin_of(text, 1), with_shares: true)
  fills: [(Str, Color); 8] = [
    ("sources", palette.of_kind(:source).fill),
    ("towns", palette.of_kind(:town).fill),
    ("farms", palette.of_kind(:farm).fill),
    ("wetlands", palette.of_kind(:wetland).fill),
    ("evaporation", palette.of_kind(:evaporation).fill),
    ("outlets", palette.of_kind(:river).fill),
    ("from storage", palette.storage.fill),
    ("to storage", palette.storage.fill),
  ]
  for (title, color) in fills { expect share_swatch(drawn, title) == List.filled(8, color) }
  for title in ["unaccounted gains", "unaccounted losses"] {
    swatch = share_swatch(drawn, title)
    expect swatch.has(hatch_color) and swatch.has(palette.stub_color)
  }
}

fn share_swatch(drawn: Scene, title: Str) -> List<Color> {
  swatch_beside(drawn, caption_of(drawn, "{title}: "))
}

test "the page states the tolerance, and keeps a tolerated stub in its key and its list" {
  text = "source: A\nriver: B\ntown: C\nA -> B: 900\nB -> C: 898"
  drawn = page_of(basin_of(text, 3, Tolerance { percent: 2.5 }))
  expect texts_of(drawn.captions[6..]) == [
    "Scale",
    "200",
    "Tolerance: 2.5%",
    "Within tolerance:",
    "losses: 2",
    "Key",
    "source",
    "river",
    "town",
    "unaccounted",
    reports.thin_heading,
    "loss at B: 2",
  ]
}

test "the report's second line is below the diagram, and the red captions are what it lists" (
  sample: Sample,
  tolerance: Tolerance,
) {
  given = sample.to_basin(1, tolerance)
  drawn = page_of(given)
  printed = Report.of(given).text()
  stated = drawn.captions.filter(caption => caption.line.text.starts_with("Tolerance"))
  expect texts_of(stated) == ["{printed.lines()[1]}"]
  expect stated[0].top > diagram_of(given).height

  // At this scale no stub is thin, so these lines are all under "Unaccounted water:".
  listed = printed.lines().filter(line => line.contains(" at "))
  red = drawn.captions.filter(caption => caption.line.style == :warning)
  expect texts_of(red).join(" ")
    == listed
      .map(line => "unaccounted {line.trim().cut(' ').0} {line.cut_last(' ').1 else ""}")
      .join(" ")
}

test "the page has the report's words on what's within tolerance, under its tolerance line" (
  sample: Sample,
  tolerance: Tolerance,
) {
  given = sample.to_basin(1, tolerance)
  drawn = page_of(given)
  (stated, key) = (caption_of(drawn, "Tolerance"), caption_of(drawn, "Key"))
  under = drawn.captions
    .filter(caption => caption.top > stated.top and caption.left < key.left)
    .sorted_by(caption => caption.top)

  printed = Report.of(given).text().lines().map(line => "{line}")
  expect texts_of(under)
    == printed
      .filter(line => ["Within", "  gains", "  losses"].any(start => line.starts_with(start)))
      .map(line => "{line.trim()}")
}

test "a flow of about a pixel is painted dark, and only the trickle beside it is dashed" {
  text = """
    unit: ML
    source: Hills
    river: Weir
    farm: Vines
    farm: Olives
    town: Camp
    wetland: Pond
    evaporation: Air
    outlet: Sea
    Hills -> Weir: 8000
    Weir -> Vines: 20
    Weir -> Olives: 5
    Weir -> Camp: 20
    Weir -> Pond: 25
    Weir -> Air: 22
    Weir -> Sea: 7908
    """
  given = basin_of(text, 20)
  expect Report.of(given).too_thin == ["Weir -> Olives: 5 ML"]

  // A ribbon that's one pixel thick may straddle two rows, so this adds up their ink.
  drawn = page_of(given)
  vines = drawn.ribbons[1]
  top = vines.top.end / 256
  rows = drawn.paint(top - 1, 4)
  for x in vines.right - 12..vines.right {
    ink = List.filled_by(4, y => 255 - Int(rows.get(x, top - 1 + y).red)).sum()
    expect (ink - (255 - palette.of_kind(:farm).dark.red)).abs() <= 1
  }
}
