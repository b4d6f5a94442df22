fn errors(text: Str, samples: Size) -> List<MaxError>? { Limits.read(text)?.by_band(samples) }

test "a band takes the strictest limit of its samples" {
  expect errors("7", 65) == [7, 7, 7]
  expect errors("0:200,32:20,64:2", 96) == [200, 20, 2]
  expect errors("0:200,31:20", 64) == [20, 20]
  expect errors("0:2,33:20", 96) == [2, 2, 20]
  expect errors("0:9,40:0,41:9", 96) == [9, 0, 9]
}

test "a zone below the end of the trace changes nothing" {
  expect errors("0:200,40:2", 40) == [200, 200]
}

test "limits that leave a depth unclear are refused" {
  text = each("", "5:1", "0:1,0:2", "0:1,9:2,8:3", "1,2", "0:1,", "-1", "65536", "0:1:2", "1.5")
  expect Limits.read(text) is none
}
