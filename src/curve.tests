fn keys(pairs: [(Tick, Position)]) -> Curve {
  pairs.map(((tick, position)) => Key { tick, position })
}

test "a curve goes straight from key to key, and holds still outside them" {
  expect sample(keys([(1, 10), (3, 20), (4, -5)]), 7) == [10, 10, 15, 20, -5, -5, -5]
  expect sample(keys([(2, 7)]), 4) == [7, 7, 7, 7]
}

test "positions between keys are rounded to the nearest, and halves go up" {
  expect sample(keys([(0, 0), (3, 10)]), 4) == [0, 3, 7, 10]
  expect sample(keys([(0, 0), (3, -10)]), 4) == [0, -3, -7, -10]
  expect sample(keys([(0, -1), (2, 0), (4, -1)]), 5) == [-1, 0, 0, 0, -1]
}

test "keys have to be in order, with no two at one tick" {
  (early, late) = (Key { tick: 1, position: 0 }, Key { tick: 2, position: 0 })
  expect Curve.of([early, late]) is not none
  expect Curve.of([late, early]) is none and Curve.of([early, early]) is none
  expect Curve.of([]) is none
}

expect length(Map.of_pairs([("wing", keys([(0, 0), (9, 0)])), ("neck", keys([(4, 0)]))])) == 10

test "eased motion starts and ends softly, and halves go up in either direction" {
  expect List.filled_by(6, step => eased(0, 10, step, 5)) == [0, 1, 4, 6, 9, 10]
  expect List.filled_by(5, step => eased(16, 0, step, 4)) == [16, 14, 8, 3, 0]
  expect List.filled_by(5, step => eased(0, -16, step, 4)) == [0, -2, -8, -13, -16]
}

test "eased motion is exact over the whole travel, in the most steps" {
  expect [1, 500, 1_000].map(step => eased(-1_000_000, 1_000_000, step, 1_001))
    == [-999_994, -1_499, 999_994]
}
