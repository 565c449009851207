// What a reader is told in words: the scale, the unaccounted water and what's too thin to draw.
import ./balance { Account }
import ./budget { Budget, Volume }
import ./scale { Scale, is_too_thin }

pub const thin_heading = "Too thin for this scale, and drawn dashed:"

pub fn text(budget: Budget, accounts: [Account], scale: Scale) -> Text {
  unaccounted = stubs(budget, accounts).filter(stub => stub.is_unaccounted)
  "Scale: {scale_statement(budget, scale)}\n"
    + section("Unaccounted water:", unaccounted.map(stub => stub.description))
    + section(thin_heading, too_thin(budget, accounts, scale))
}

fn section(heading: Str, lines: [Text]) -> Text {
  if lines.is_empty() { "" } else { "{heading}\n  {lines.join("\n  ")}\n" }
}

fn scale_statement(budget: Budget, scale: Scale) -> Text {
  "1 pixel = {budget.with_unit(scale.text().without_trailing_zeros().with_commas())}"
}

// Describes each flow and stub that's too thin for the scale.
pub fn too_thin(budget: Budget, accounts: [Account], scale: Scale) -> List<Text> {
  claim every flow in budget.flows {
    if flow.volume * 100 < scale.units { result.has(budget.describe(flow)) }
  }

  flows = budget.flows.map(flow => (flow.volume, budget.describe(flow)))
  (flows + stubs(budget, accounts).map(stub => (stub.volume, stub.description)))
    .filter(((volume, _)) => is_too_thin(scale, volume))
    .map(((_, line)) => line)
}

type Entry { volume: Volume, description: Text, is_unaccounted: Bool }

// Returns the stubs of all sorts, in the order of their places.
fn stubs(budget: Budget, accounts: [Account]) -> List<Entry> {
  var found = List<Entry>()
  for at, account in accounts {
    for stub in account.stubs() {
      description = "{stub.way.noun} at {budget.places[at].name}: {budget.amount(stub.volume)}"
      found.push(Entry {
        volume: stub.volume,
        description,
        is_unaccounted: stub.way.is_unaccounted,
      })
    }
  }

  found
}
