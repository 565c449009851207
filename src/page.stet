// Puts the title above the diagram, and below it the scale, the tolerance, the key, the list of
// thin ribbons and the shares.
import ./band { Color, rgb }
import ./basin { Basin }
import ./budget { Budget, Kind }
import ./diagram
import ./label { Caption, Label, Line }
import ./outline { Outline }
import ./palette
import ./png
import ./report as reports { Report }
import ./ribbon { Ribbon }
import ./scale { round_volume, subpixels, thickness }
import ./scene { Scene, hatch_color }
import ./shares { Side }

const key_rows = 3

// These are in pixels.
const margin = 36
const swatch_width = 36
const swatch_height = 16
const swatch_gap = 8
const row_height = 28
const column_gap = 18
const note_indent = 16
const title_width = 1200
const thickest_scale_bar = 80

// A diagram that's wider than this, with a margin on each side, would make the page too wide.
pub const widest_diagram = png.longest_side - 2 * margin

pub fn compose(report: Report, outline: Outline) -> Scene {
  proved require outline.carries(report.basin.budget)

  basin = report.basin
  budget = basin.budget
  title = if budget.title.is_empty() {
    Label {}
  } else {
    Label {}.with_text(budget.title, :title, title_width)
  }

  var scene = diagram.draw(basin, outline, margin, margin + title.height())
  scene.captions.append(title.place(margin, margin / 2, :left))
  scene.width = max(scene.width, margin + title.width())

  var panel = Panel.new(margin, scene.height + margin)
  add_scale(edit scene, edit panel, basin)
  if basin.tolerance is some(allowed) {
    panel.add_note(edit scene, reports.tolerance_line(allowed))
  }

  add_tolerated(edit scene, edit panel, report.tolerated)
  panel = panel.next()
  add_key(edit scene, edit panel, basin)
  panel = panel.next()
  add_thin_list(edit scene, edit panel, report.too_thin)
  if report.shares is some(sides) { add_shares(edit scene, budget, sides) }

  scene.width += margin
  scene.height += margin
  scene
}

fn add_scale(edit scene: Scene, edit panel: Panel, basin: Basin) {
  volume = round_volume(basin.scale, thickest_scale_bar)
  panel.add_heading(edit scene, "Scale")
  sample = panel.add_row(edit scene, basin.budget.amount(volume), thickness(basin.scale, volume))
  scene.ribbons.push(Ribbon { ..sample, color: palette.of_kind(:river).fill })
}

fn add_tolerated(edit scene: Scene, edit panel: Panel, totals: [Text]) {
  if totals.is_empty() { return }
  panel.add_note(edit scene, reports.tolerated_heading)
  for total in totals { panel.add_note(edit scene, total, note_indent) }
}

fn add_key(edit scene: Scene, edit panel: Panel, basin: Basin) {
  panel.add_heading(edit scene, "Key")
  kinds = Kind.all.filter(
    kind => kind.has_own_color and basin.budget.places.any(place => place.kind == kind)
  )
  var entries: List<(Str, Color)> = kinds.map(kind => (kind.name, palette.of_kind(kind).fill))
  if basin.accounts.any(account => account.storage is not none) {
    entries.push(("storage", palette.storage.fill))
  }

  for at, (name, color) in entries {
    if at > 0 and at % key_rows == 0 { panel = panel.continued() }
    panel.add_plain_row(edit scene, name, color)
  }

  if basin.accounts.any(account => account.difference?.way.is_unaccounted == true) {
    panel.add_hatched_row(edit scene, "unaccounted")
  }
}

fn add_shares(edit scene: Scene, budget: Budget, sides: [Side]) {
  var panel = Panel.new(margin, scene.height + margin)
  for side in sides {
    add_side(edit scene, edit panel, budget, side)
    panel = panel.next()
  }
}

fn add_side(edit scene: Scene, edit panel: Panel, budget: Budget, side: Side) {
  panel.add_heading(edit scene, reports.side_heading(budget, side))
  for share in side.shares {
    text = reports.share_line(budget, share)
    if share.item.kind is some(kind) {
      panel.add_plain_row(edit scene, text, palette.of_kind(kind).fill)
    } else if share.item is :gains | :losses {
      panel.add_hatched_row(edit scene, text)
    } else {
      panel.add_plain_row(edit scene, text, palette.storage.fill)
    }
  }
}

fn add_thin_list(edit scene: Scene, edit panel: Panel, descriptions: [Text]) {
  if descriptions.is_empty() { return }
  panel.add_heading(edit scene, reports.thin_heading)

  // A long list is spread across the width that the diagram already has.
  widest = Label { lines: descriptions.map(text => Line(text, :detail)) }.width()
  pitch = max(swatch_width + swatch_gap + widest, panel.right - panel.left) + column_gap
  columns = max((scene.width - panel.left) / pitch, 1)
  rows = max(descriptions.size.ceil_div(columns), key_rows)
  for at, description in descriptions {
    if at > 0 and at % rows == 0 { panel = panel.continued() }
    swatch = panel.add_row(edit scene, description, 0)
    scene.dashes.push(swatch)
  }
}

// A column of rows below the diagram. It and the scene grow as rows are added.
type Panel { left: Int, top: Int, right: Int, bottom: Int }

fn Panel.new(left: Int, top: Int) -> Panel { Panel { left, top, right: left, bottom: top } }

fn Panel.next(self) -> Panel { Panel.new(@right + 2 * margin, @top) }

// Returns another column under the same heading.
fn Panel.continued(self) -> Panel {
  Panel { ..Panel.new(@right + column_gap, @top), bottom: @top + row_height }
}

fn Panel.add_heading(edit self, edit scene: Scene, text: Str) {
  @add_line(edit scene, Line(text, :name), @left, row_height)
}

fn Panel.add_note(edit self, edit scene: Scene, text: Str, indent: Int = 0) {
  @add_line(edit scene, Line(text, :detail), @left + indent, row_height)
}

fn Panel.add_plain_row(edit self, edit scene: Scene, text: Str, color: Color) {
  swatch = @add_row(edit scene, text, swatch_height * subpixels)
  scene.ribbons.push(Ribbon { ..swatch, color })
}

fn Panel.add_hatched_row(edit self, edit scene: Scene, text: Str) {
  swatch = @add_row(edit scene, text, swatch_height * subpixels)
  scene.ribbons.push(Ribbon { ..swatch, color: palette.stub_color })
  scene.hatches.push(Ribbon { ..swatch, color: hatch_color })
}

// Adds a line of text, and returns the swatch that belongs beside it.
fn Panel.add_row(edit self, edit scene: Scene, text: Str, swatch_thickness: Int) -> Ribbon {
  line = Line(text, :detail)
  height = max(row_height, swatch_thickness / subpixels + swatch_gap)
  top = (@bottom + (height - swatch_thickness / subpixels) / 2) * subpixels
  @add_line(edit scene, line, @left + swatch_width + swatch_gap, height)
  Ribbon.level(@left, @left + swatch_width, top, top + swatch_thickness, rgb(line.style.color))
}

fn Panel.add_line(edit self, edit scene: Scene, line: Line, left: Int, height: Int) {
  scene.captions.push(Caption { line, left, top: @bottom + (height - line.style.height) / 2 })
  @right = max(@right, left + line.width)
  @bottom += height
  scene.width = max(scene.width, @right)
  scene.height = max(scene.height, @bottom)
}
