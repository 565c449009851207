// Generated budgets, for other modules' tests.
import ./budget { Budget, Kind }
import ./parser

pub const place_count = 7

pub type PlaceNumber = Int where 0 <= it < place_count
pub type Stride = Int where 1 <= it < place_count
pub data SampleFlow { from: PlaceNumber, stride: Stride, volume: u16 }

// With so few places, a sample often has loops, long flows, repeats and places with no water.
pub data Sample { kinds: [Kind; place_count], first: SampleFlow, rest: List<SampleFlow> }

// At the coarser scales most of a sample's flows are too thin, and at the finer ones few are.
pub type PerPixel = Int where 1 <= it <= 3000

pub fn Sample.to_budget(self) -> Budget {
  var text = ""
  for at, kind in @kinds { text.add("{kind.name}: {name_of(at)}\n") }
  for flow in [@first] + @rest {
    to = (flow.from + flow.stride) % place_count
    text.add("{name_of(flow.from)} -> {name_of(to)}: {flow.volume}\n")
  }

  parser.parse(text)
}

fn name_of(place: Int) -> Text { "P{place}" + " (long jetty)".repeat(place % 3) }
