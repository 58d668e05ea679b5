fn from_sixths(sixths: [Int]) -> List<Int> {
  round_to_cents(sixths.map(it => Integer.from_int(it)), Integer.from_int(6), sixths.sum() / 6)
}

test from_sixths {
  [600]             => [100]
  [0, 12, 6]        => [0, 2, 1]
  [0, 8, 8, 8]      => [0, 2, 1, 1]
  [61, 2, 3]        => [10, 0, 1]
  [4, 4, 16]        => [1, 1, 2]
  [3, 5, 0, 3, 601] => [1, 1, 0, 0, 100]
}
