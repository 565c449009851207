// Lays out a budget's ribbons, bars, stubs and labels.
//
// Each column has a strip of the picture that's wide enough for its labels and stubs. Ribbons are
// level inside a strip and curve only between strips, which is why none can run into a label.
import ./balance { Account, are_accounts_of }
import ./band { Color }
import ./budget { Budget, Volume }
import ./network as networks { Network }
import ./ordering
import ./palette
import ./placement
import ./ribbon { Bend, Edge, Ribbon }
import ./scale { Scale, is_too_thin, subpixels }
import ./scene { Scene, hatch_color }
import ./station as stations { Station, bar_width, label_gap, stub_length }

// A bend is as wide as its steepest ribbon needs, within these bounds, in pixels.
const narrowest_bend = 110
const widest_bend = 480

// A place with little or no water still gets a bar that can be seen.
const shortest_bar = 4 * subpixels

type Strip { left: Int, right: Int }

type Diagram {
  budget: read Budget,
  scale: Scale,
  network: Network,
  stations: List<Station>,
  tops: List<Int>,
}

// Returns a scene that starts `left` and `top` pixels in, and ends where the diagram does.
pub fn draw(budget: Budget, accounts: [Account], scale: Scale, left: Int, top: Int) -> Scene {
  proved require budget.is_well_formed() and are_accounts_of(budget, accounts)

  var network = networks.build(budget)
  ordering.reduce_crossings(edit network)
  sized = stations.build(budget, accounts, scale, network)
  tops = placement.tops(budget, network, sized).map(y => y + top * subpixels)
  Diagram { budget, scale, network, stations: sized, tops }.to_scene(left)
}

fn Diagram.to_scene(self, left: Int) -> Scene {
  edges = @link_edges()
  strips = @strips(left, edges)
  bends = List.filled_by(strips.size - 1, at => {
    Frozen.of(Bend.new(strips[at].right, strips[at + 1].left - strips[at].right))
  })

  var scene = Scene { width: strips[strips.size - 1].right }
  for at, link in @network.links {
    paint = palette.of_flow(@budget, link.flow)
    ribbon = Ribbon {
      left: @bar(link.from, strips).right,
      right: @bar(link.to, strips).left,
      bend: bends[@network.nodes[link.from].column],
      top: edges[at].top,
      bottom: edges[at].bottom,
      color: paint.fill,
    }

    @add_water(edit scene, ribbon, @budget.flows[link.flow].volume, paint.dark)
  }

  for node in 0..@stations.size { @add_node(edit scene, node, @bar(node, strips)) }
  scene
}

type LinkEdges { top: Edge = Edge { start: 0, end: 0 }, bottom: Edge = Edge { start: 0, end: 0 } }

fn Diagram.link_edges(self) -> List<LinkEdges> {
  var edges = List.filled(@network.links.size, LinkEdges {})
  for at, node in @network.nodes {
    for rank, link in node.leaving {
      edges[link].top.start = @tops[at] + @stations[at].leaving[rank]
      edges[link].bottom.start = @tops[at] + @stations[at].leaving[rank + 1]
    }

    for rank, link in node.entering {
      edges[link].top.end = @tops[at] + @stations[at].entering[rank]
      edges[link].bottom.end = @tops[at] + @stations[at].entering[rank + 1]
    }
  }

  edges
}

fn Diagram.strips(self, left: Int, edges: [LinkEdges]) -> List<Strip> {
  var strips = List<Strip>(), x = left
  for column in @network.columns {
    var width = 0, drop = 0
    for node in column {
      width = max(width, @stations[node].width())
      for link in @network.nodes[node].leaving {
        drop = max(drop, (edges[link].top.end - edges[link].top.start).abs() / subpixels)
      }
    }

    strips.push(Strip { left: x, right: x + width })
    x += width + (drop * 5 / 4).clamp(narrowest_bend, widest_bend)
  }

  strips
}

// A bar leaves room in its strip for its label. A lane's has no width, so that its two links meet.
fn Diagram.bar(self, node: Size, strips: [Strip]) -> Strip {
  strip = strips[@network.nodes[node].column]
  if @network.nodes[node].role is :lane(_) { return Strip { ..strip, right: strip.left } }
  left = match @stations[node].label_side {
    :left => strip.right - bar_width
    :above => (strip.left + strip.right - bar_width) / 2
    :right => strip.left
  }

  Strip { left, right: left + bar_width }
}

// A dashed ribbon is filled as well, or the background would show through its place in the stack.
fn Diagram.add_water(self, edit scene: Scene, take ribbon: Ribbon, volume: Volume, dark: Color) {
  if is_too_thin(@scale, volume) { scene.dashes.push(Ribbon { ..ribbon, color: dark }) }
  scene.ribbons.push(ribbon)
}

fn Diagram.add_node(self, edit scene: Scene, node: Size, bar: Strip) {
  station = @stations[node]
  (top, bottom) = (@tops[node], @tops[node] + station.thickness())
  scene.height = max(scene.height, (bottom + station.overhang().1).ceil_div(subpixels))
  paint = match @network.nodes[node].role {
    :place(at) => palette.of_kind(@budget.places[at].kind)
    :departure(flow) | :arrival(flow) => palette.of_flow(@budget, flow)
    :lane(_) => return
  }

  extra = max(shortest_bar - station.thickness(), 0) / 2
  scene.bars.push(Ribbon.level(bar.left, bar.right, top - extra, bottom + extra, paint.dark))
  @add_stub(edit scene, bar.left - stub_length, top, station.entering, station.account.gain)
  @add_stub(edit scene, bar.right, top, station.leaving, station.account.loss)
  add_labels(edit scene, station, bar, top)
}

fn Diagram.add_stub(self, edit scene: Scene, left: Int, top: Int, edges: [Int], volume: Volume) {
  if volume == 0 { return }
  (upper, lower) = (top + edges[edges.size - 2], top + edges[edges.size - 1])
  stub = Ribbon.level(left, left + stub_length, upper, lower, palette.stub_color)
  scene.hatches.push(Ribbon { ..stub, color: hatch_color })
  @add_water(edit scene, stub, volume, hatch_color)
}

fn add_labels(edit scene: Scene, station: Station, bar: Strip, top: Int) {
  center = (bar.left + bar.right) / 2
  above = top / subpixels - label_gap - station.label.height()
  beside = (top + station.thickness() / 2) / subpixels - station.label.height() / 2
  scene.captions.append(match station.label_side {
    :left => station.label.place(bar.left - label_gap, beside, :right)
    :above => station.label.place(center, above, :center)
    :right => station.label.place(bar.right + label_gap, beside, :left)
  })

  below = (top + station.thickness()) / subpixels + label_gap
  scene.captions.append(station.stub_label.place(center, below, :center))
}
