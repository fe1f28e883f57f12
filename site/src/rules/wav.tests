import codec

test "a header says how long the sound is, and that it's 44,100 Hz, 16 bits and stereo" {
  expected = [
    "52494646 34b10200 57415645",
    "666d7420 10000000 0100 0200 44ac0000 10b10200 0400 1000",
    "64617461 10b10200",
  ]
  expect codec.hex(header(frames_in(1s))) == expected.join("").replace(" ", "")
}

expect frames_in(303s) == 13_362_300

test "the channels take turns, at the level that they came" {
  expect codec.hex(frames_of([0.0, 0.5], [-0.5, 0.25], 0.5)) == "000000c000400020"
}

test "a sound that would clip is turned down, and keeps its shape" {
  (left, right): (List<F32>, List<F32>) = ([1.0, 2.0], [-4.0, 0.0])
  bytes = frames_of(left, right, peak_of(left + right))
  expect [0, 2, 4, 6].map(at => i16.wrap(bytes.le16(at) else 0)) == [8028, -32112, 16056, 0]
}
