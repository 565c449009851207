// Lays out a budget's ribbons, bars, stubs and labels.
//
// Ribbons are level inside a column's strip and curve only between strips, which is why none can
// run into a label.
part proofs/diagram

import ./balance { Account, Face, Stub, at_face, given, received }
import ./band { Color }
import ./basin { Basin }
import ./budget { Budget, Volume }
import ./node_labels { bar_width, label_gap, stub_length }
import ./network as networks { Network, total_in, volume_in }
import ./ordering
import ./outline { Outline }
import ./palette { Paint }
import ./placement
import ./ribbon { Bend, Edge, Progress, Ribbon, spacing_is_kept }
import ./scale { Scale, exact_thickness, is_narrow, is_too_thin, subpixels }
import ./scene { Scene, hatch_color }
import ./station as stations { Station }
import ./strip { Ruler, Strip }

// A place with little or no water still gets a bar that can be seen.
const shortest_bar = 4 * subpixels

type Diagram {
  budget: read Budget,
  scale: Scale,
  network: Network,
  stations: List<Station>,
  tops: List<Int>,
}
  claim @network.is_wired() and @network.carries(@budget)
  claim @stations.size == @network.nodes.size and @tops.size == @network.nodes.size
  claim every at, station in @stations {
    station.is_for(@network.nodes[at], @budget, @scale, @network)
  }

// Returns a scene that starts `left` and `top` pixels in, and ends where the diagram does.
pub fn draw(basin: Basin, outline: Outline, left: Int, top: Int) -> Scene {
  proved require outline.carries(basin.budget)

  budget = basin.budget
  var network = Network.of(budget, outline)
  ordering.reduce_crossings(edit network)
  sized = stations.build(basin, network)
  tops = placement.tops(budget, network, sized).map(y => y + top * subpixels)
  Diagram { budget, scale: basin.scale, network, stations: sized, tops }.to_scene(left)
}

fn Diagram.to_scene(self, left: Int) -> Scene {
  // Each link is a ribbon, which lies in its own place in the stack at both of its ends.
  claim @has_links(result.ribbons)

  // The other ribbons are just the stubs, and the unaccounted ones are all that's hatched.
  claim result.ribbons[@network.links.size..].map(heights) == @stubs_before(@stations.size)
  claim result.hatches.map(heights) == @unaccounted_before(@stations.size)

  claim @has_dashes(result, @network.links.size)

  // These two follow from the above, and are what a reader with a ruler relies on.
  claim every link in 0..@network.links.size { @is_to_scale(result.ribbons[link], link) } by {
    keeps_its_thickness(self, result.ribbons, link)
  }

  claim every at in 0..@stations.size {
    not @has_to_balance(at) or @drawn_in(result.ribbons, at) == @drawn_out(result.ribbons, at)
  } by {
    sides_add_up(self, result.ribbons, at)
  }

  edges = @link_edges()
  strips = @strips(left, edges)
  bends = List.filled_by(strips.size - 1, at => {
    Frozen.of(Bend.new(strips[at].right, strips[at + 1].left - strips[at].right))
  })

  var scene = Scene { width: strips[strips.size - 1].right }
  for at, link in @network.links {
    invariant scene.ribbons.size == at and scene.hatches.is_empty() and @has_dashes(scene, at)
    invariant every done, ribbon in scene.ribbons {
      ribbon.top == edges[done].top and ribbon.bottom == edges[done].bottom
    }

    (paint, volume) = (palette.of_flow(@budget, link.flow), @budget.flows[link.flow].volume)
    ribbon = Ribbon {
      left: @bar(link.from, strips).right,
      right: @bar(link.to, strips).left,
      bend: bends[@network.nodes[link.from].column],
      top: edges[at].top,
      bottom: edges[at].bottom,
      color: if is_narrow(@scale, volume) { paint.dark } else { paint.fill },
    }

    @add_water(edit scene, ribbon, volume, paint.dark)
  }

  spec linked = scene
  for node in 0..@stations.size {
    // A node adds just its own stubs, and leaves the links as they are.
    invariant adds_stubs(linked, scene, @stubs_before(node), @unaccounted_before(node))

    @add_node(edit scene, node, @bar(node, strips))
  }

  scene
}

type LinkEdges { top: Edge = Edge { start: 0, end: 0 }, bottom: Edge = Edge { start: 0, end: 0 } }

fn Diagram.link_edges(self) -> List<LinkEdges> {
  claim result.size == @network.links.size
  claim every at in 0..@network.nodes.size {
    @starts_are_set(result, at, @network.nodes[at].leaving.size)
      and @ends_are_set(result, at, @network.nodes[at].entering.size)
  }

  proof networks.links_are_listed_once(@network)
  var edges = List.filled(@network.links.size, LinkEdges {})
  for at, node in @network.nodes {
    for rank, link in node.leaving {
      invariant edges.size == @network.links.size and @starts_are_set(edges, at, rank)
      invariant every done in 0..at {
        @starts_are_set(edges, done, @network.nodes[done].leaving.size)
          and @ends_are_set(edges, done, @network.nodes[done].entering.size)
      }

      edges[link].top.start = @tops[at] + @stations[at].leaving[rank]
      edges[link].bottom.start = @tops[at] + @stations[at].leaving[rank + 1]
    }

    for rank, link in node.entering {
      invariant edges.size == @network.links.size
        and @starts_are_set(edges, at, node.leaving.size)
        and @ends_are_set(edges, at, rank)
      invariant every done in 0..at {
        @starts_are_set(edges, done, @network.nodes[done].leaving.size)
          and @ends_are_set(edges, done, @network.nodes[done].entering.size)
      }

      edges[link].top.end = @tops[at] + @stations[at].entering[rank]
      edges[link].bottom.end = @tops[at] + @stations[at].entering[rank + 1]
    }
  }

  edges
}

fn Diagram.strips(self, left: Int, edges: [LinkEdges]) -> List<Strip> {
  var strips = List<Strip>(), ruler = Ruler { x: left }
  for column in @network.columns {
    var drop = 0
    for node in column {
      for link in @network.nodes[node].leaving {
        drop = max(drop, (edges[link].top.end - edges[link].top.start).abs() / subpixels)
      }
    }

    strips.push(ruler.add_column(column.map(node => @stations[node].labels.width()), drop))
  }

  strips
}

// A bar leaves room in its strip for its label. A lane's has no width, so that its two links meet.
fn Diagram.bar(self, node: Size, strips: [Strip]) -> Strip {
  strip = strips[@network.nodes[node].column]
  if @network.nodes[node].role is :lane(_) { return Strip { ..strip, right: strip.left } }
  left = match @stations[node].labels.side {
    :left => strip.right - bar_width
    :above => (strip.left + strip.right - bar_width) / 2
    :right => strip.left
  }

  Strip { left, right: left + bar_width }
}

// A dashed ribbon is filled as well, or the background would show through its place in the stack.
fn Diagram.add_water(self, edit scene: Scene, take ribbon: Ribbon, volume: Volume, dark: Color) {
  claim scene.ribbons == old scene.ribbons + [old ribbon] and scene.hatches == old scene.hatches
  claim scene.dashes
    == old scene.dashes
      + if volume * 100 < @scale.units { [Ribbon { ..old ribbon, color: dark }] } else { [] }

  if is_too_thin(@scale, volume) { scene.dashes.push(Ribbon { ..ribbon, color: dark }) }
  scene.ribbons.push(ribbon)
}

fn Diagram.add_node(self, edit scene: Scene, node: Size, bar: Strip) {
  claim adds_stubs(old scene, scene, @stubs_at(node), @unaccounted_at(node))

  station = @stations[node]
  (top, bottom) = (@tops[node], @tops[node] + station.thickness())
  scene.height = max(scene.height, (bottom + station.overhang().1).ceil_div(subpixels))
  paint = match @network.nodes[node].role {
    :place(at) => palette.of_kind(@budget.places[at].kind)
    :departure(flow) | :arrival(flow) => palette.of_flow(@budget, flow)
    :lane(_) => return
  }

  extra = max(shortest_bar - station.thickness(), 0).ceil_div(2)
  scene.bars.push(Ribbon.level(bar.left, bar.right, top - extra, bottom + extra, paint.dark))
  @add_face(edit scene, station, :entering, bar, top, paint)
  @add_face(edit scene, station, :leaving, bar, top, paint)
  add_labels(edit scene, station, bar, top)
}

// Adds the stubs at the end of one face's stack: its storage, and then the other.
fn Diagram.add_face(
  self,
  edit scene: Scene,
  station: Station,
  face: Face,
  bar: Strip,
  top: Int,
  own: Paint,
) {
  (left, edges) = match face {
    :entering => (bar.left - stub_length, station.entering[..])
    :leaving => (bar.right, station.leaving[..])
  }

  [.., upper, middle, lower] = edges else panic("a stack has room for two stubs")
  Account { storage, difference, .. } = station.account
  @add_stub(edit scene, at_face(storage, face), left, top + upper, top + middle, own)
  @add_stub(edit scene, at_face(difference, face), left, top + middle, top + lower, own)
}

fn Diagram.add_stub(
  self,
  edit scene: Scene,
  stub: Stub?,
  left: Int,
  upper: Int,
  lower: Int,
  own: Paint,
) {
  spec added = if stub is none { [] } else { [level_heights(upper, lower)] }
  claim adds_stubs(
    old scene,
    scene,
    added,
    if stub?.way is some(:gain | :loss) { added } else { [] },
  )

  Stub { way, volume } = stub else return
  paint = palette.of_stub(way, own)
  ribbon = Ribbon.level(left, left + stub_length, upper, lower, paint.fill)
  if way.is_unaccounted { scene.hatches.push(Ribbon { ..ribbon, color: hatch_color }) }
  @add_water(edit scene, ribbon, volume, paint.dark)
}

fn add_labels(edit scene: Scene, station: Station, bar: Strip, top: Int) {
  center = (bar.left + bar.right) / 2
  above = top / subpixels - label_gap - station.labels.name.height()
  beside = (top + station.thickness() / 2) / subpixels - station.labels.name.height() / 2
  scene.captions.append(match station.labels.side {
    :left => station.labels.name.place(bar.left - label_gap, beside, :right)
    :above => station.labels.name.place(center, above, :center)
    :right => station.labels.name.place(bar.right + label_gap, beside, :left)
  })

  below = (top + station.thickness()) / subpixels + label_gap
  scene.captions.append(station.labels.stubs.place(center, below, :center))
}

// The rest of this file defines the terms in the claims on `to_scene`.

// The height at a node that has so much of its water above it.
spec fn Diagram.depth(self, node: Int, volume: Int) -> Int {
  (@tops.get(node) else 0) + exact_thickness(@scale, volume)
}

spec fn Diagram.total(self, links: [Size]) -> Int { total_in(@budget.flows, @network.links, links) }

spec fn Diagram.has_links(self, ribbons: [Ribbon]) -> Bool {
  ribbons.size >= @network.links.size and every at, node in @network.nodes {
    (every rank, link in node.entering {
      ribbons.get(link) is some(ribbon)
        and ribbon.top.end == @depth(at, @total(node.entering[..rank]))
        and ribbon.bottom.end == @depth(at, @total(node.entering[..rank + 1]))
    })
      and every rank, link in node.leaving {
        ribbons.get(link) is some(ribbon)
          and ribbon.top.start == @depth(at, @total(node.leaving[..rank]))
          and ribbon.bottom.start == @depth(at, @total(node.leaving[..rank + 1]))
      }
  }
}

// Says whether each of the first `count` links is dashed along its own course, if it's too thin.
spec fn Diagram.has_dashes(self, scene: Scene, count: Int) -> Bool {
  count <= scene.ribbons.size and every at in 0..count {
    volume_in(@budget.flows, @network.links, at) * 100 >= @scale.units or any dash in scene.dashes {
      Ribbon { ..dash, color: scene.ribbons[at].color } == scene.ribbons[at]
    }
  }
}

// A ribbon's top and bottom, at its start and at its end.
spec data Heights { start: (Int, Int), end: (Int, Int) }

spec fn heights(ribbon: Ribbon) -> Heights {
  Heights {
    start: (ribbon.top.start, ribbon.bottom.start),
    end: (ribbon.top.end, ribbon.bottom.end),
  }
}

spec fn level_heights(top: Int, bottom: Int) -> Heights {
  Heights { start: (top, bottom), end: (top, bottom) }
}

// A stub lies just below the water that's above it on its side.
spec fn Diagram.stub(self, node: Int, above: Int, volume: Int) -> [Heights] {
  if volume == 0 {
    []
  } else {
    [level_heights(@depth(node, above), @depth(node, above + volume))]
  }
}

// Storage lies next to the flows.
spec fn Diagram.stubs_into(self, node: Int, account: Account) -> [Heights] {
  @stub(node, account.inflow, account.volume(:from_storage))
    + @stub(node, account.gets(), account.made_up_entering())
}

spec fn Diagram.stubs_out_of(self, node: Int, account: Account) -> [Heights] {
  @stub(node, account.outflow, account.volume(:to_storage))
    + @stub(node, account.gives(), account.made_up_leaving())
}

spec fn Diagram.stubs_at(self, node: Int) -> [Heights] {
  station = @stations.get(node) else return []
  @stubs_into(node, station.account) + @stubs_out_of(node, station.account)
}

spec fn Diagram.stubs_before(self, node: Int) -> [Heights] {
  if node <= 0 { [] } else { @stubs_before(node - 1) + @stubs_at(node - 1) }
}

spec fn Diagram.unaccounted_at(self, node: Int) -> [Heights] {
  station = @stations.get(node) else return []
  account = station.account
  @stub(node, account.gets(), account.volume(:gain))
    + @stub(node, account.gives(), account.volume(:loss))
}

spec fn Diagram.unaccounted_before(self, node: Int) -> [Heights] {
  if node <= 0 { [] } else { @unaccounted_before(node - 1) + @unaccounted_at(node - 1) }
}

// At every point of its curve, a link is its flow's thickness, or one subpixel more.
spec fn Diagram.is_to_scale(self, ribbon: Ribbon, link: Int) -> Bool {
  wanted = exact_thickness(@scale, volume_in(@budget.flows, @network.links, link))
  every progress: Progress {
    0 <= ribbon.bottom.height(progress) - ribbon.top.height(progress) - wanted <= 1
  }
}

// A river has to, and so has any place that both receives and gives, if only through storage, and
// so has a lane.
spec fn Diagram.has_to_balance(self, at: Int) -> Bool {
  node = @network.nodes.get(at) else return false
  match node.role {
    :place(place) => @budget.places.get(place) is some(found)
      and (found.kind == :river
        or (received(@budget.flows, place) + found.fall > 0
          and given(@budget.flows, place) + found.rise > 0))
    :lane(_) => true
    :departure(_) | :arrival(_) => false
  }
}

// The thickness of all that enters a node, and of all that leaves it, counting all its stubs.
spec fn Diagram.drawn_in(self, ribbons: [Ribbon], at: Int) -> Int {
  (some(node), some(station)) = (@network.nodes.get(at), @stations.get(at)) else return 0
  node.entering.sum(link => end_thickness(ribbons, link))
    + @stubs_into(at, station.account).sum(stub => stub.end.1 - stub.end.0)
}

spec fn Diagram.drawn_out(self, ribbons: [Ribbon], at: Int) -> Int {
  (some(node), some(station)) = (@network.nodes.get(at), @stations.get(at)) else return 0
  node.leaving.sum(link => start_thickness(ribbons, link))
    + @stubs_out_of(at, station.account).sum(stub => stub.start.1 - stub.start.0)
}

spec fn start_thickness(ribbons: [Ribbon], at: Int) -> Int {
  if ribbons.get(at) is some(ribbon) { ribbon.bottom.start - ribbon.top.start } else { 0 }
}

spec fn end_thickness(ribbons: [Ribbon], at: Int) -> Int {
  if ribbons.get(at) is some(ribbon) { ribbon.bottom.end - ribbon.top.end } else { 0 }
}
