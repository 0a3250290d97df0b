test "each position has its run's type, and none lies beyond the end" {
  runs = [Run { kind: 3, count: 2 }, Run { kind: 1, count: 1 }, Run { kind: 3, count: 1 }]
  expect [1, 2, 3, 4, 5].map(position => kind_at(runs, position)) == [3, 3, 1, 3, none]
  expect remaining(runs, 1) == [3, 1, 3] and remaining(runs, 4).is_empty()
}
