import server/scenarios
import ./budget { Place }
import ./main { expect_report }
import ./samples { Sample, basin_of }

fn volumes_of(text: Str) -> List<Text> {
  sides(basin_of(text))
    .flat_map(one => { one.shares.map(share => "{share.item.title} {share.volume}") })
}

test "water is counted where it ends" {
  expect volumes_of("source: A\nwetland: B\nevaporation: C\nA -> B: 10\nB -> C: 7")
    == ["sources 10", "wetlands 3", "evaporation 7"]
}

test "an outlet counts what it doesn't pass on, but an evaporation or a source loses it" {
  expect volumes_of("source: A\noutlet: B\nsource: C\nA -> B: 10\nB -> C: 7")
    == ["sources 10", "outlets 3", "unaccounted losses 7"]
  expect volumes_of("source: A\nevaporation: B\nsource: C\nA -> B: 10\nB -> C: 7")
    == ["sources 10", "evaporation 0", "unaccounted losses 10"]
}

test "a place with only storage has a share, and a fall doesn't cancel a rise" {
  text = "wetland: A\nfarm: B\nsource: C\nA -> B: 0\n"
    + "storage: A: 25 to 0\nstorage: B: 0 to 15\nstorage: C: 0 to 10"
  expect volumes_of(text) == [
    "sources 10",
    "from storage 25",
    "unaccounted gains 15",
    "farms 0",
    "wetlands 25",
    "to storage 25",
  ]
}

// A slow model of the table under "Shares" in README.md. It has every line that should appear.
fn model_volumes(sample: Budget) -> Map<Text, Int> {
  var found = Map<Text, Int>()
  for at, Place { kind, fall, rise, .. } in sample.places {
    gets = fall + sample.flows.filter(flow => flow.to == at).sum(flow => flow.volume)
    gives = rise + sample.flows.filter(flow => flow.from == at).sum(flow => flow.volume)
    var kept = max(gets - gives, 0), added = max(gives - gets, 0)
    match kind {
      :source => found.get_or_insert("sources", 0) += replace(edit added, 0)
      :town | :farm | :wetland | :outlet =>
        found.get_or_insert("{kind.name}s", 0) += replace(edit kept, 0)
      :evaporation => {
        ended = if gives == 0 { replace(edit kept, 0) } else { 0 }
        found.get_or_insert("evaporation", 0) += ended
      }
      :river => {}
    }

    stubs: [(Str, Int); 4] = [
      ("from storage", fall),
      ("to storage", rise),
      ("unaccounted gains", added),
      ("unaccounted losses", kept),
    ]
    for (title, volume) in stubs {
      if volume > 0 { found.get_or_insert(title, 0) += volume }
    }
  }

  found
}

fn model_tenths(volumes: [Int]) -> List<Int?> {
  total = volumes.sum()
  if total == 0 { return volumes.map(_ => none) }
  var tenths = volumes.map(volume => Int(i128(volume) * 1000 / total))
  var remainders = volumes.map(volume => Int(i128(volume) * 1000 % total))
  while tenths.sum() < 1000 {
    var best = 0
    for at, remainder in remainders {
      if remainder > remainders[best] { best = at }
    }

    tenths[best] += 1
    remainders[best] = -1
  }

  tenths.map(count => some(count))
}

fn expect_as_modeled(sample: Budget) {
  [water_in, water_out] = sides(Basin(sample))
  volumes = model_volumes(sample)
  for (one, order) in [
    (water_in, "sources,from storage,unaccounted gains"),
    (water_out, "towns,farms,wetlands,evaporation,outlets,to storage,unaccounted losses"),
  ] {
    titles = order.split(',').filter(title => volumes.has(title))
    expected = titles.filter_map(title => volumes.get(title))
    expect one.shares.map(share => share.item.title) == titles
    expect one.shares.map(share => Int(share.volume)) == expected and one.total == expected.sum()
    expect one.shares.map(share => share.percent?.units) == model_tenths(expected)
  }

  expect water_in.total == water_out.total
}

fn with_volumes(sample: Budget, change: fn(Volume) -> Volume) -> Budget {
  Budget {
    places: sample.places.map(one => Place {
      ..one,
      fall: change(one.fall),
      rise: change(one.rise),
    }),
    flows: sample.flows.map(flow => Flow { ..flow, volume: change(flow.volume) }),
  }
}

test "the shares match a model, with small volumes that tie and at the limit" (sample: Sample) {
  plain = sample.to_budget()
  total = plain.flows.sum(flow => flow.volume) + plain.places.sum(place => place.fall + place.rise)
  factor = Int.max_value() / max(total, 1)
  expect_as_modeled(plain)
  expect_as_modeled(with_volumes(plain, volume => volume % 3))
  expect_as_modeled(with_volumes(plain, volume => volume * factor))
}

test "one unit in the largest budget decides who gets a missing tenth" {
  third = Int.max_value() / 3
  extra = each(0..3)
  volumes = List.filled_by(3, at => third + if at == extra { 1 } else { 0 })
  given = basin_of(
    "source: S\ntown: A\nfarm: B\noutlet: C\n"
      + "S -> A: {volumes[0]}\nS -> B: {volumes[1]}\nS -> C: {volumes[2]}"
  )

  water_out = sides(given)[1]
  expect water_out.total == Int.max_value()
  expect water_out.shares.map(share => share.percent?.units else 0)
    == List.filled_by(3, at => if at == extra { 334 } else { 333 })
}

test "the shares end the report, and count water from storage" with scenarios {
  text = """
    unit: GL
    storage: hume  DAM: 9000 to 8700
    source: Hills
    river: Hume Dam
    farm: Rice
    outlet: Sea
    Hills -> Hume Dam: 700
    Hume Dam -> Rice: 400
    Hume Dam -> Sea: 600
    """
  expected = """
    Scale: 1 pixel = 3 GL
    Water in: 1,000 GL
      sources: 700 GL (70.0%)
      from storage: 300 GL (30.0%)
    Water out: 1,000 GL
      farms: 400 GL (40.0%)
      outlets: 600 GL (60.0%)

    """
  expect_report(text, "", "Scale: 1 pixel = 3 GL\n")
  expect_report(text, "--shares", expected)
}

test "a dry year has every line of the shares, and its percents add up" with scenarios {
  text = """
    title: A dry year
    unit: GL
    source: Hills
    source: Aquifer
    river: Dam
    river: Weir
    river: Lakes
    town: Millbrook
    farm: Rice
    wetland: Marsh
    evaporation: Air
    outlet: Sea
    Hills -> Dam: 900
    Dam -> Weir: 1300
    Dam -> Air: 70
    Weir -> Millbrook: 100
    Millbrook -> Lakes: 60
    Weir -> Rice: 350
    Aquifer -> Rice: 150
    Weir -> Marsh: 300
    Weir -> Lakes: 520
    Lakes -> Air: 200
    Lakes -> Sea: 290
    storage: Dam: 1650 to 1220
    storage: Aquifer: 5000 to 4910
    storage: Marsh: 0 to 100
    storage: Lakes: 600 to 650
    storage: Weir: 40 to 40
    """
  expected = """
    Scale: 1 pixel = 4 GL
    Unaccounted water:
      gain at Dam: 40 GL
      loss at Weir: 30 GL
      loss at Lakes: 40 GL
    Water in: 1,520 GL
      sources: 960 GL (63.2%)
      from storage: 520 GL (34.2%)
      unaccounted gains: 40 GL (2.6%)
    Water out: 1,520 GL
      towns: 40 GL (2.6%)
      farms: 500 GL (32.9%)
      wetlands: 200 GL (13.1%)
      evaporation: 270 GL (17.8%)
      outlets: 290 GL (19.1%)
      to storage: 150 GL (9.9%)
      unaccounted losses: 70 GL (4.6%)

    """
  expect_report(text, "--scale 4 --shares", expected)
}

test "huge shares are exact, and a tie goes to the earlier line" with scenarios {
  text = """
    source: Hills
    river: Weir
    outlet: Sea
    wetland: Marsh
    farm: Rice
    town: Ghost town
    Hills -> Weir: 1500000000000000000
    Weir -> Sea: 500000000000000000
    Weir -> Marsh: 500000000000000000
    Weir -> Rice: 700000000000000000
    Rice -> Weir: 200000000000000000
    storage: Weir: 9000000000000000000 to 9000000000000000000
    """
  expected = """
    Scale: 1 pixel = 5,000,000,000,000,000
    Water in: 1,500,000,000,000,000,000
      sources: 1,500,000,000,000,000,000 (100.0%)
    Water out: 1,500,000,000,000,000,000
      towns: 0 (0.0%)
      farms: 500,000,000,000,000,000 (33.4%)
      wetlands: 500,000,000,000,000,000 (33.3%)
      outlets: 500,000,000,000,000,000 (33.3%)

    """
  expect_report(text, "--scale 5000000000000000 --shares", expected)
}

test "if the total is 0, the shares have no percents" with scenarios {
  text = """
    unit: ML
    source: Hills
    river: Upper
    river: Lower
    wetland: Marsh
    Hills -> Upper: 0
    Upper -> Lower: 40
    Lower -> Upper: 40
    """
  expected = """
    Scale: 1 pixel = 0.1 ML
    Too thin for this scale, and drawn dashed:
      Hills -> Upper: 0 ML
    Water in: 0 ML
      sources: 0 ML
    Water out: 0 ML
      wetlands: 0 ML

    """
  expect_report(text, "--scale 0.1 --shares", expected)
}

test "a side with no lines still has its total" with scenarios {
  text = "river: A\nriver: B\nA -> B: 5\nB -> A: 5"
  expect_report(text, "--scale 1 --shares", "Scale: 1 pixel = 1\nWater in: 0\nWater out: 0\n")
}

test "a wetland that got nothing and dried out has its own storage as its share" with scenarios {
  text = """
    unit: GL
    source: Hills
    wetland: Dry marsh
    town: Ghost town
    outlet: Sea
    storage: Dry marsh: 300 to 0
    Hills -> Sea: 600
    Hills -> Dry marsh: 0
    """
  expected = """
    Scale: 1 pixel = 2 GL
    Too thin for this scale, and drawn dashed:
      Hills -> Dry marsh: 0 GL
    Water in: 900 GL
      sources: 600 GL (66.7%)
      from storage: 300 GL (33.3%)
    Water out: 900 GL
      towns: 0 GL (0.0%)
      wetlands: 300 GL (33.3%)
      outlets: 600 GL (66.7%)

    """
  expect_report(text, "--shares", expected)
}

test "an estuary that passes a little to evaporation has discharged the rest" with scenarios {
  text = """
    unit: GL
    source: Hills
    outlet: Estuary
    evaporation: Air
    Hills -> Estuary: 1000
    Estuary -> Air: 5
    """
  expected = """
    Scale: 1 pixel = 3 GL
    Water in: 1,000 GL
      sources: 1,000 GL (100.0%)
    Water out: 1,000 GL
      evaporation: 5 GL (0.5%)
      outlets: 995 GL (99.5%)

    """
  expect_report(text, "--shares", expected)
}
