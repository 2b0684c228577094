fn keys(pairs: [(Tick, Position)]) -> Curve {
  pairs.map(((tick, position)) => Key { tick, position })
}

test "a curve goes straight from key to key, and holds still outside them" {
  expect sample(keys([(1, 10), (3, 20), (4, -5)]), 7) == [10, 10, 15, 20, -5, -5, -5]
  expect sample(keys([(2, 7)]), 4) == [7, 7, 7, 7]
}

test "positions between keys are rounded to the nearest, and halves go up" {
  expect sample(keys([(0, 0), (3, 10)]), 4) == [0, 3, 7, 10]
  expect sample(keys([(0, 0), (3, -10)]), 4) == [0, -3, -7, -10]
  expect sample(keys([(0, -1), (2, 0), (4, -1)]), 5) == [-1, 0, 0, 0, -1]
}

test "keys have to be in order, with no two at one tick" {
  (early, late) = (Key { tick: 1, position: 0 }, Key { tick: 2, position: 0 })
  expect Curve.of([early, late]) is not none
  expect Curve.of([late, early]) is none and Curve.of([early, early]) is none
  expect Curve.of([]) is none
}

expect length(Map.of_pairs([("wing", keys([(0, 0), (9, 0)])), ("neck", keys([(4, 0)]))])) == 10
