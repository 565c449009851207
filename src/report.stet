// What a reader is told in words: the scale, the tolerance, the unaccounted water, what's within
// tolerance, what's too thin to draw and the shares.
import ./balance { Account, Stub }
import ./basin { Basin }
import ./budget { Budget }
import ./scale { Scale, is_too_thin }
import ./shares { Share, Side }
import ./tolerance { Tolerance, add_up_tolerated, is_within, stubs_to_remark }

pub const tolerated_heading = "Within tolerance:"
pub const thin_heading = "Too thin for this scale, and drawn dashed:"

// It's worked out once, and is both printed and put on the page.
pub type Report {
  pub readonly basin: read Basin,
  unaccounted: List<Text>,
  pub readonly tolerated: List<Text>,
  pub readonly too_thin: List<Text>,
  pub readonly shares: [Side; 2]?,
}

pub fn Report.of(basin: Basin, with_shares: Bool = false) -> Report {
  Report {
    basin,
    unaccounted: unaccounted(basin),
    tolerated: tolerated(basin),
    too_thin: too_thin(basin),
    shares: if with_shares { shares.sides(basin) } else { none },
  }
}

pub fn Report.text(self) -> Text {
  Basin { budget, scale, tolerance, .. } = @basin
  "Scale: {scale_statement(budget, scale)}\n"
    + (if tolerance is some(allowed) { "{tolerance_line(allowed)}\n" } else { "" })
    + section("Unaccounted water:", @unaccounted)
    + section(tolerated_heading, @tolerated)
    + section(thin_heading, @too_thin)
    + (if @shares is some(sides) {
      sides.map(side => side_text(budget, side)).join("")
    } else {
      ""
    })
}

// Unlike a section, a side has its heading even if there are no lines under it.
fn side_text(budget: Budget, side: Side) -> Text {
  lines = [side_heading(budget, side)] + side.shares.map(share => share_line(budget, share))
  "{lines.join("\n  ")}\n"
}

pub fn side_heading(budget: Budget, side: Side) -> Text {
  "{side.title}: {budget.amount(side.total)}"
}

pub fn share_line(budget: Budget, share: Share) -> Text {
  line = "{share.item.title}: {budget.amount(share.volume)}"
  if share.percent is some(percent) { "{line} ({percent}%)" } else { line }
}

fn section(heading: Str, lines: [Text]) -> Text {
  if lines.is_empty() { "" } else { "{heading}\n  {lines.join("\n  ")}\n" }
}

fn scale_statement(budget: Budget, scale: Scale) -> Text {
  "1 pixel = {budget.with_unit(scale.text().without_trailing_zeros().with_commas())}"
}

pub fn tolerance_line(tolerance: Tolerance) -> Text { "Tolerance: {tolerance}%" }

// Describes each gain and loss that isn't within tolerance.
fn unaccounted(basin: Basin) -> List<Text> {
  // No alarm is missed or understated.
  claim every at, account in basin.accounts {
    every stub: Stub {
      if is_alarming(stub, account, basin.tolerance) {
        result.has(describe(basin.budget, at, stub))
      }
    }
  }

  // And there's no false alarm.
  claim every line in result {
    any at, account in basin.accounts {
      any stub: Stub {
        is_alarming(stub, account, basin.tolerance) and line == describe(basin.budget, at, stub)
      }
    }
  }

  var lines = List<Text>()
  for at, account in basin.accounts {
    alarms = stubs_to_remark(account, basin.tolerance).filter(stub => stub.way.is_unaccounted)
    lines.append(alarms.map(stub => describe(basin.budget, at, stub)))
  }

  lines
}

spec fn is_alarming(stub: Stub, account: Account, tolerance: Tolerance?) -> Bool {
  account.has_stub(stub)
    and stub.way is :gain | :loss
    and not is_within(stub.volume, account, tolerance)
}

// Gives the totals of the gains and losses that `unaccounted` leaves out.
fn tolerated(basin: Basin) -> List<Text> {
  total = add_up_tolerated(basin.accounts, basin.tolerance)
  [("gains", total.gains), ("losses", total.losses)]
    .filter(((_, volume)) => volume > 0)
    .map(((title, volume)) => "{title}: {basin.budget.amount(volume)}")
}

// Describes each flow and stub that's too thin for the scale.
fn too_thin(basin: Basin) -> List<Text> {
  claim every flow in basin.budget.flows {
    if flow.volume * 100 < basin.scale.units { result.has(basin.budget.describe(flow)) }
  }

  thin_flows = basin.budget.flows.filter(flow => is_too_thin(basin.scale, flow.volume))
  var lines = thin_flows.map(flow => basin.budget.describe(flow))
  for at, account in basin.accounts {
    thin_stubs = account.stubs().filter(stub => is_too_thin(basin.scale, stub.volume))
    lines.append(thin_stubs.map(stub => describe(basin.budget, at, stub)))
  }

  lines
}

fn describe(budget: Budget, place: Size, stub: Stub) -> Text {
  "{stub.way.noun} at {budget.places[place].name}: {budget.amount(stub.volume)}"
}
