import server/scenarios { read_file_bytes, run_command, write_file }
import ./main { creek, expect_report, refusal, with_tool }

test "the default scale is a round number" {
  expect choose(0) == 0.01 and choose(100) == 0.3 and choose(1200) == 3 and choose(1201) == 4
  expect choose(Int.max_value()) == 30_000_000_000_000_000
}

test "by default the largest place is 200 to 400 pixels thick" (largest: Volume) {
  drawn = thickness(choose(largest), largest)
  expect drawn <= 400 * subpixels
  expect largest < 2 or drawn >= 200 * subpixels
}

test "thirds of a pixel add up to a whole one" {
  expect stack(3, [1, 1, 1]) == [0, 85, 170, 256]
  expect stack(3, [3]) == [0, 256]
  expect stack(3, []) == [0]
}

test "a ribbon of exactly one pixel isn't too thin" {
  expect is_too_thin(3, 2) and not is_too_thin(3, 3) and is_too_thin(0.01, 0)
}

test "a place may be a million pixels thick, and no more" {
  expect can_show(0.01, 10_000) and not can_show(0.01, 10_001)
}

test "a chosen scale decides what's too thin" with scenarios {
  expected = """
    Scale: 1 pixel = 1,200.01 ML
    Too thin for this scale, and drawn dashed:
      Spring -> Mill: 1,200 ML

    """
  expect_report(creek, "--scale 1200", "Scale: 1 pixel = 1,200 ML\n")
  expect_report(creek, "--scale 1200.01", expected)
}

test "the scale goes by a change in storage, and not by what's held" with scenarios {
  text = creek + "storage: Mill: 9000000 to 8990000"
  expect_report(text, "", "Scale: 1 pixel = 30 ML\n")
  with_tool(() => {
    write_file("dam", text)
    expect run_command("dam out.png --scale 0.01")
      == refusal(2, "at that scale, a place would be over a million pixels thick")
  })
}

test "a scale that can't be drawn is refused" with scenarios {
  with_tool(() => {
    write_file("flood", creek + "Spring -> Mill: 8801")
    expect run_command("flood out.png --scale 0.01")
      == refusal(2, "at that scale, a place would be over a million pixels thick")
    for wrong in ["0", "-1", "0.001", "x"] {
      expect run_command("creek out.png --scale={wrong}").exit_code == 2
    }

    expect read_file_bytes("out.png") is none
  })
}
