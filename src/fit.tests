import server/scenarios { read_file_bytes, run_command, write_file }
import ./diagram
import ./main { png_start, refusal, with_tool }
import ./samples { PerPixel, Sample, basin_of, outline_of }
import ./tolerance { Tolerance }

fn diagram_width(given: Basin) -> Int { diagram.draw(given, outline_of(given.budget), 0, 0).width }

test "a diagram that just fits isn't refused" (
  sample: Sample,
  per_pixel: PerPixel,
  tolerance: Tolerance?,
) {
  given = sample.to_basin(per_pixel, tolerance)
  expect outline_within(given, diagram_width(given)) == outline_of(given.budget)
}

test "a river with gentle bends is refused if it's one pixel too wide" {
  var text = "source: R0\nevaporation: Air\n"
  name = each("R", "Murrumbidgee-below-Narrandera-")
  for at in 1..=20 {
    before = if at == 1 { "R0" } else { "{name}{at - 1}" }
    text.add("river: {name}{at}\n{before} -> {name}{at}: {50 - 2 * at}\n{name}{at} -> Air: 1\n")
  }

  given = basin_of(text, 100)
  expect outline_within(given, diagram_width(given)) == outline_of(given.budget)
  expect outline_within(given, diagram_width(given) - 1) fails TooLarge {}
}

test "a picture that's too tall to open is refused, though each place would fit" with scenarios {
  with_tool(() => {
    write_file("twins", "source: A\nsource: B\ntown: C\ntown: D\nA -> C: 6000\nB -> D: 6000")
    write_file("out.png", png_start)
    expect run_command("twins out.png --scale 0.01")
      == refusal(2, "the picture would be over a million pixels wide or tall")
    expect read_file_bytes("out.png") is some(kept) and kept == png_start
  })
}
