fn ends(count: Size, length: Length) -> List<Size> {
  var found = [starting_at(0, count, length).end].list()
  while found.last() is some(start) and start < count {
    found.push(starting_at(start, count, length).end)
  }

  found
}

test ends {
  0, default_length   => [0]
  31, default_length  => [31]
  256, default_length => [256]
  287, default_length => [287]
  288, default_length => [256, 288]
  543, default_length => [256, 543]
  544, default_length => [256, 512, 544]
  63, 32              => [63]
  96, 32              => [32, 64, 96]
  2000, whole_line    => [2000]
}
