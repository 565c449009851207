import ./basin { Basin }
import ./parser
import ./samples { Sample, laid_out }
import ./station as stations

fn arranged(given: Budget) -> (Network, List<Station>, List<Int>) {
  built = laid_out(given)
  sized = stations.build(Basin(given, 7), built)
  (built, sized, tops(given, built, sized))
}

test "a plain river is level, below its label" {
  text = "source: A\nriver: B\noutlet: C\nA -> B: 700\nB -> C: 700"
  expect arranged(parser.parse(text)).2 == [50 * 256, 50 * 256, 50 * 256]
}

test "nodes keep apart, but long ribbons that share a place touch" (sample: Sample) {
  given = sample.to_budget()
  (built, sized, placed) = arranged(given)
  for column in built.columns {
    for rank in 1..column.size {
      (upper, lower) = (column[rank - 1], column[rank])
      gap = placed[lower] - placed[upper] - sized[upper].thickness()
      if built.nodes[upper].role is :lane(a)
          and built.nodes[lower].role is :lane(b)
          and (given.flows[a].from == given.flows[b].from
            or given.flows[a].to == given.flows[b].to) {
        expect gap == 0
      } else {
        expect gap >= sized[upper].overhang().1 + node_gap + sized[lower].overhang().0
      }
    }
  }
}
