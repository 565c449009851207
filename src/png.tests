import codec

test "each row is filtered by itself" {
  expect filter([9, 8, 7, 9, 9, 6, 1, 2, 3, 1, 2, 3], 2)
    == [1, 9, 8, 7, 0, 1, 255, 1, 1, 2, 3, 0, 0, 0]
}

test "a picture of one pixel begins and ends as every such PNG does" {
  var file = List<u8>()
  write(1, 1, (_, _) => [1, 2, 3], bytes => file.extend(bytes))
  digits = codec.hex(file)
  expect digits.starts_with("89504e470d0a1a0a0000000d4948445200000001000000010802000000907753de")
  expect digits.ends_with("0000000049454e44ae426082")
}
