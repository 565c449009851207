// Lemmas and terms that only the proofs in ribbon.stet use.
part of ribbon

proof fn curve_rises(j: Int, k: Int, n: Int) {
  require 0 <= j <= k <= n
  claim curve(j, n) <= curve(k, n)

  // The difference between the two cubics has these factors, and neither is negative.
  prove 3 * n * (k + j) - 2 * (k * k + k * j + j * j) >= 0

  // Multiplying them out gives that difference.
  prove cubic(k, n) - cubic(j, n) == (k - j) * (3 * n * (k + j) - 2 * (k * k + k * j + j * j))
  prove cubic(j, n) <= cubic(k, n)
}

// Between two slices, an edge stays between its heights at those two.
proof fn moves_one_way(edge: Edge, bend: Bend, first: Int, slice: Int, last: Int) {
  require first <= slice <= last
  claim min(edge.height(bend.reached(first)), edge.height(bend.reached(last)))
    <= edge.height(bend.reached(slice))
    <= max(edge.height(bend.reached(first)), edge.height(bend.reached(last)))
}

// The ink of just the ribbons at some positions.
spec fn chosen_ink(ribbons: [Ribbon], chosen: [Int], x: Int, y: Int, measure: Measure) -> Int {
  chosen.sum(at => if ribbons.get(at) is some(ribbon) { ribbon.ink(x, y, measure) } else { 0 })
}

// Says whether a tile's members put just the same ink on it as the first `count` ribbons do.
spec fn holds_all_ink(
  band: Band,
  tile: Int,
  ribbons: [Ribbon],
  members: [Int],
  count: Int,
) -> Bool {
  0 <= count <= ribbons.size and every x in tile * tile_width..(tile + 1) * tile_width {
    every y in band.top..band.bottom {
      every measure: Measure {
        chosen_ink(ribbons, members, x, y, measure) == total_ink(ribbons[..count], x, y, measure)
      }
    }
  }
}

// Ribbons that share their edges cover at least what one ribbon between the outer edges would.
proof fn bundle_covers(bundle: [Ribbon], x: Int, y: Int) {
  require bundle.size > 0
  require every ribbon in bundle {
    ribbon.left <= x < ribbon.right and ribbon.bend == bundle[0].bend
  }

  require every at in 1..bundle.size { bundle[at].top == bundle[at - 1].bottom }
  decreases bundle.size
  claim total_ink(bundle, x, y, :area)
    >= Ribbon { ..bundle[0], bottom: bundle[bundle.size - 1].bottom }.area(x, y)

  if bundle.size > 1 { bundle_covers(bundle[..bundle.size - 1], x, y) }
}
