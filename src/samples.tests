// Generated budgets, and the steps from a budget to its layout, for other modules' tests.
import ./balance { Account, Way }
import ./basin { Basin }
import ./budget { Budget, Kind }
import ./network { Network }
import ./outline { Outline }
import ./parser
import ./scale { Scale }
import ./tolerance { Tolerance }

pub const place_count = 7

pub type PlaceNumber = Int where 0 <= it < place_count
pub type Stride = Int where 1 <= it < place_count
pub data SampleFlow { from: PlaceNumber, stride: Stride, volume: u16 }
pub data SampleStorage { place: PlaceNumber, start: u16, end: u16 }

// With so few places, a sample often has loops, long flows, repeats and places with no water.
pub data Sample {
  kinds: [Kind; place_count],
  first: SampleFlow,
  rest: List<SampleFlow>,
  storage: List<SampleStorage> = [],
}

// At the coarser scales most of a sample's flows are too thin, and at the finer ones few are.
pub type PerPixel = Int where 1 <= it <= 3000

pub fn SampleFlow.to(self) -> Int { (@from + @stride) % place_count }

pub fn Sample.flows(self) -> List<SampleFlow> { [@first] + @rest }

// A place has the first storage that names it, unless it's of a kind that can't have any.
pub fn Sample.storage_at(self, place: Int) -> SampleStorage? {
  if @kinds[place] is :evaporation | :outlet { return none }
  @storage.first_where(held => held.place == place)
}

pub fn Sample.lines(self) -> List<Text> {
  List.filled_by(place_count, at => "{@kinds[at].name}: {name_of(at)}")
    + @flows().map(flow => "{name_of(flow.from)} -> {name_of(flow.to())}: {flow.volume}")
    + List
      .filled_by(place_count, at => @storage_at(at))
      .filter_map(
        found => found.map(held => "storage: {name_of(held.place)}: {held.start} to {held.end}")
      )
}

pub fn Sample.to_budget(self) -> Budget { parser.parse(@lines().join("\n")) }

pub fn Sample.to_basin(self, per_pixel: PerPixel, tolerance: Tolerance? = none) -> Basin {
  Basin(@to_budget(), scale_of(per_pixel), tolerance)
}

pub fn scale_of(per_pixel: PerPixel) -> Scale { Scale.units(100 * per_pixel) }

pub fn basin_of(text: Str, scale: Scale? = none, tolerance: Tolerance? = none) -> Basin {
  Basin(parser.parse(text), scale, tolerance)
}

pub fn name_of(place: Int) -> Text { "P{place}" + " (long jetty)".repeat(place % 3) }

pub fn outline_of(given: Budget) -> Outline {
  Outline.of(given, Int.max_value()) else panic("no budget has that many columns")
}

pub fn laid_out(given: Budget) -> Network { Network.of(given, outline_of(given)) }

// Returns the water in a place's stub of one way, or 0 if it has none.
pub fn stub_volume(account: Account, way: Way) -> Int {
  [account.storage, account.difference].sum(stub => {
    if stub is some(found) and found.way == way { found.volume } else { 0 }
  })
}
