import ./budget { Place }
import ./samples { Sample, basin_of }

fn volumes_of(text: Str) -> List<Text> {
  sides(basin_of(text))
    .flat_map(one => { one.shares.map(share => "{share.item.title} {share.volume}") })
}

test "water is counted where it ends" {
  expect volumes_of("source: A\nwetland: B\nevaporation: C\nA -> B: 10\nB -> C: 7")
    == ["sources 10", "wetlands 3", "evaporation 7"]
}

test "an outlet counts what it doesn't pass on, but an evaporation or a source loses it" {
  expect volumes_of("source: A\noutlet: B\nsource: C\nA -> B: 10\nB -> C: 7")
    == ["sources 10", "outlets 3", "unaccounted losses 7"]
  expect volumes_of("source: A\nevaporation: B\nsource: C\nA -> B: 10\nB -> C: 7")
    == ["sources 10", "evaporation 0", "unaccounted losses 10"]
}

test "a place with only storage has a share, and a fall doesn't cancel a rise" {
  text = "wetland: A\nfarm: B\nsource: C\nA -> B: 0\n"
    + "storage: A: 25 to 0\nstorage: B: 0 to 15\nstorage: C: 0 to 10"
  expect volumes_of(text) == [
    "sources 10",
    "from storage 25",
    "unaccounted gains 15",
    "farms 0",
    "wetlands 25",
    "to storage 25",
  ]
}

// A slow model, from the ticket's words. It has every line that should appear.
fn model_volumes(sample: Budget) -> Map<Text, Int> {
  var found = Map<Text, Int>()
  for at, Place { kind, fall, rise, .. } in sample.places {
    gets = fall + sample.flows.filter(flow => flow.to == at).sum(flow => flow.volume)
    gives = rise + sample.flows.filter(flow => flow.from == at).sum(flow => flow.volume)
    var kept = max(gets - gives, 0), added = max(gives - gets, 0)
    match kind {
      :source => found.get_or_insert("sources", 0) += replace(edit added, 0)
      :town | :farm | :wetland | :outlet =>
        found.get_or_insert("{kind.name}s", 0) += replace(edit kept, 0)
      :evaporation => {
        ended = if gives == 0 { replace(edit kept, 0) } else { 0 }
        found.get_or_insert("evaporation", 0) += ended
      }
      :river => {}
    }

    stubs: [(Str, Int); 4] = [
      ("from storage", fall),
      ("to storage", rise),
      ("unaccounted gains", added),
      ("unaccounted losses", kept),
    ]
    for (title, volume) in stubs {
      if volume > 0 { found.get_or_insert(title, 0) += volume }
    }
  }

  found
}

fn model_tenths(volumes: [Int]) -> List<Int?> {
  total = volumes.sum()
  if total == 0 { return volumes.map(_ => none) }
  var tenths = volumes.map(volume => Int(i128(volume) * 1000 / total))
  var remainders = volumes.map(volume => Int(i128(volume) * 1000 % total))
  while tenths.sum() < 1000 {
    var best = 0
    for at, remainder in remainders {
      if remainder > remainders[best] { best = at }
    }

    tenths[best] += 1
    remainders[best] = -1
  }

  tenths.map(count => some(count))
}

fn expect_as_modeled(sample: Budget) {
  [water_in, water_out] = sides(Basin(sample))
  volumes = model_volumes(sample)
  for (one, order) in [
    (water_in, "sources,from storage,unaccounted gains"),
    (water_out, "towns,farms,wetlands,evaporation,outlets,to storage,unaccounted losses"),
  ] {
    titles = order.split(',').filter(title => volumes.has(title))
    expected = titles.filter_map(title => volumes.get(title))
    expect one.shares.map(share => share.item.title) == titles
    expect one.shares.map(share => Int(share.volume)) == expected and one.total == expected.sum()
    expect one.shares.map(share => share.percent?.units) == model_tenths(expected)
  }

  expect water_in.total == water_out.total
}

fn with_volumes(sample: Budget, change: fn(Volume) -> Volume) -> Budget {
  Budget {
    places: sample.places.map(one => Place {
      ..one,
      fall: change(one.fall),
      rise: change(one.rise),
    }),
    flows: sample.flows.map(flow => Flow { ..flow, volume: change(flow.volume) }),
  }
}

test "the shares match a model, with small volumes that tie and at the limit" (sample: Sample) {
  plain = sample.to_budget()
  total = plain.flows.sum(flow => flow.volume) + plain.places.sum(place => place.fall + place.rise)
  factor = Int.max_value() / max(total, 1)
  expect_as_modeled(plain)
  expect_as_modeled(with_volumes(plain, volume => volume % 3))
  expect_as_modeled(with_volumes(plain, volume => volume * factor))
}

test "one unit in the largest budget decides who gets a missing tenth" {
  third = Int.max_value() / 3
  extra = each(0..3)
  volumes = List.filled_by(3, at => third + if at == extra { 1 } else { 0 })
  given = basin_of(
    "source: S\ntown: A\nfarm: B\noutlet: C\n"
      + "S -> A: {volumes[0]}\nS -> B: {volumes[1]}\nS -> C: {volumes[2]}"
  )

  water_out = sides(given)[1]
  expect water_out.total == Int.max_value()
  expect water_out.shares.map(share => share.percent?.units else 0)
    == List.filled_by(3, at => if at == extra { 334 } else { 333 })
}
