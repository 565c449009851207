// A water budget: places, and the volumes that pass between them.

pub type Volume = Int where it >= 0

// What a place is. Water may rise only at some kinds of place, and may end only at others. A kind
// with no color of its own is drawn as a part of the river.
pub table Kind | may_supply: Bool | may_keep: Bool | may_store: Bool | has_own_color: Bool {
  source       | true             | false          | true            | true
  river        | false            | false          | true            | true
  town         | false            | true           | true            | true
  farm         | false            | true           | true            | true
  wetland      | false            | true           | true            | true
  evaporation  | false            | true           | false           | true
  outlet       | false            | true           | false           | false
}

// `fall` and `rise` are how much less, or how much more, it held at the end than at the start.
pub data Place { name: Text, kind: Kind, fall: Volume = 0, rise: Volume = 0 }
  where fall == 0 or rise == 0

// `from` and `to` are positions in the budget's places.
pub data Flow { from: Size, to: Size, volume: Volume }

// The numbers of a flow line, and of the first line with the same giver, receiver and volume.
pub data Repeat { line: Int, first: Int }

pub data Budget {
  title: Text = "",
  unit: Text = "",
  places: List<Place> = [],
  flows: List<Flow> = [],
  repeats: List<Repeat> = [],
}

// Says whether each flow joins two different places of the budget.
pub spec fn Budget.is_well_formed(self) -> Bool {
  every flow in @flows {
    flow.from < @places.size and flow.to < @places.size and flow.from != flow.to
  }
}

// All the flows and all the changes in storage.
pub spec fn Budget.total(self) -> Int {
  @flows.sum(flow => flow.volume) + @places.sum(place => place.fall + place.rise)
}

pub spec fn volume_of(flows: [Flow], flow: Int) -> Int {
  if flows.get(flow) is some(found) { found.volume } else { 0 }
}

// Returns a number with the budget's unit after it, if it has one.
pub fn Budget.with_unit(self, number: Str) -> Text {
  if @unit.is_empty() { number } else { "{number} {@unit}" }
}

pub fn Budget.amount(self, volume: Volume) -> Text { @with_unit(volume.with_commas()) }

pub fn Budget.describe(self, flow: Flow) -> Text {
  "{@places[flow.from].name} -> {@places[flow.to].name}: {@amount(flow.volume)}"
}
