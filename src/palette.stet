// The colors of places, flows and stubs.
import ./balance { Way }
import ./band { Color, rgb }
import ./budget { Budget, Kind }
import ./scene { hatch_color }

pub const stub_color: Color = rgb(0xfbdcd8)

// `fill` is for ribbons, and `dark` is for bars, dashes and narrow flows.
pub data Paint { fill: Color, dark: Color }

pub const storage: Paint = Paint { fill: rgb(0x968c84), dark: rgb(0x4d443d) }

table colors(kind: Kind) -> (Int, Int) {
  :source           => (0x8fd3e2, 0x24788f)
  :river or :outlet => (0x6aaee0, 0x1b4f86)
  :town             => (0xf09c78, 0xa8481f)
  :farm             => (0xecc966, 0x8f6c0c)
  :wetland          => (0x84c694, 0x27703f)
  :evaporation      => (0xb8a9d8, 0x65539a)
}

pub fn of_kind(kind: Kind) -> Paint {
  (fill, dark) = colors(kind)
  Paint { fill: rgb(fill), dark: rgb(dark) }
}

// Returns the paint for a place's used, discharged or supplied water, which is darker than its
// ribbons and lighter than its bar.
pub fn Paint.for_plain_stub(self) -> Paint { Paint { fill: @fill.under(@dark, 144), dark: @dark } }

// `own` is the paint of the stub's place.
pub fn of_stub(way: Way, own: Paint) -> Paint {
  match way {
    :from_storage | :to_storage => storage
    :gain | :loss => Paint { fill: stub_color, dark: hatch_color }
    :supplied | :used | :discharged => own.for_plain_stub()
  }
}

// A flow is colored for the user that it goes to, or else for the place that it comes from. Apart
// from the river itself, flows take turns at three tints, so that most neighbors can be told apart.
pub fn of_flow(budget: Budget, flow: Size) -> Paint {
  giver = budget.places[budget.flows[flow].from].kind
  receiver = budget.places[budget.flows[flow].to].kind
  kind = if receiver.may_keep and receiver.has_own_color { receiver } else { giver }
  paint = of_kind(kind)
  if kind == :river { return paint }
  Paint { ..paint, fill: paint.fill.under(rgb(0xffffff), u8(flow % 3 * 36)) }
}
