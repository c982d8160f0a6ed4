import codec

test "sounds add up where they overlap, and leave silence elsewhere" {
  var track = List.filled(6, i32(0))
  mix(edit track, 1, [10, -20, 30])
  mix(edit track, 3, [1, 2])
  expect fit(track) == [0, 10, -20, 31, 2, 0]
}

test "what runs past the end carries on from the beginning, and adds to what's there" {
  (start, expected) = each((1, [100, 1, 2, 3]), (2, [103, 0, 1, 2]), (3, [102, 3, 0, 1]))
  var track: List<i32> = [100, 0, 0, 0]
  mix_around(edit track, start, [1, 2, 3])
  expect track.map(sample => Int(sample)) == expected
}

test "a sound as long as the track ends just where it begins again" {
  var track = List.filled(3, i32(0))
  mix_around(edit track, 1, [1, 2, 3])
  expect track == [3, 1, 2]
}

expect fit([0, 100, -58_408, 40_000]) == [0, 50, -29_204, 20_000]

// Python's wave module writes these bytes for the same samples.
expect codec.hex(wav([1, -2]))
  == "524946462800000057415645666d7420100000000100010080bb0000007701000200100064617461040000000100feff"
