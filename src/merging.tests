test first_to_merge {
  []              => none
  [1]             => none
  [4, 1]          => 0
  [5, 1]          => none
  [100, 5, 1, 1]  => 1
  [100, 20, 5, 1] => 0
}

test "one calibration at a time, the segments stay few and little is rewritten" {
  var counts = List<Size>(), rewritten = 0
  for _ in 0..10_000 {
    counts.push(1)
    if first_to_merge(counts) is some(first) {
      merged = counts.split_off(first).sum()
      counts.push(merged)
      rewritten += merged
    }

    expect counts.size <= 6
  }

  expect rewritten < 20 * 10_000
}
