test "a clean line changes nothing" (bytes: List<u8>) {
  var noise = Noise.new(0.0, random.new(1))
  expect noise.garble(bytes) == bytes
}

test "bytes are changed, lost and added at the given rate" {
  var noise = Noise.new(0.1, random.new(1))
  heard = List.filled_by(10_000, _ => noise.garble("a"))
  expect 400 < heard.count(bytes => bytes.size == 1 and bytes != ['a']) < 600
  expect 180 < heard.count(bytes => bytes.size == 0) < 320
  expect 180 < heard.count(bytes => bytes.size == 2) < 320
}
