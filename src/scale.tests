test "the default scale is a round number" {
  expect choose(0) == 0.01 and choose(100) == 0.3 and choose(1200) == 3 and choose(1201) == 4
  expect choose(Int.max_value()) == 30_000_000_000_000_000
}

test "by default the largest place is 200 to 400 pixels thick" (largest: Volume) {
  drawn = thickness(choose(largest), largest)
  expect drawn <= 400 * subpixels
  expect largest < 2 or drawn >= 200 * subpixels
}

test "thirds of a pixel add up to a whole one" {
  expect stack(3, [1, 1, 1]) == [0, 85, 170, 256]
  expect stack(3, [3]) == [0, 256]
  expect stack(3, []) == [0]
}

test "a ribbon of exactly one pixel isn't too thin" {
  expect is_too_thin(3, 2) and not is_too_thin(3, 3) and is_too_thin(0.01, 0)
}

test "a place may be a million pixels thick, and no more" {
  expect can_show(0.01, 10_000) and not can_show(0.01, 10_001)
}
