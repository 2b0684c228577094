const wing = Joint { name: "wing", min: 0, max: 30, max_speed: 10, park: 0 }

fn found(joint: Joint, lane: [Int]) -> List<(Fault, Int, Int, Int)> {
  violations(joint, lane).map(run => (run.fault, run.first_tick, run.last_tick, run.worst_excess))
}

test "a lane may touch its limits" {
  expect allows([wing], [[0, 10, 20, 30, 20, 10]])
  expect allows([wing], [[30]])
}

test "neighboring ticks with the same fault are one run, with its worst excess" {
  expect found(wing, [30, 31, 35, 32, 30, 31]) == [(:above_max, 1, 3, 5), (:above_max, 5, 5, 1)]
  expect found(wing, [0, -1, 11, 1]) == [(:below_min, 1, 1, 1), (:too_fast, 2, 2, 2)]
}

test "the step from the end back to the start counts" {
  expect found(wing, [0, 10, 20]) == [(:too_fast, 0, 0, 10)]
}

test "a joint that's out of service has to be parked, and not just still" {
  broken = Joint { ..wing, in_service: false }
  expect found(broken, [0, 0]).is_empty()
  expect found(broken, [3, 3]) == [(:not_parked, 0, 1, 3)]
}

test "only the earliest runs of a fault are listed" {
  noisy = found(wing, List.filled_by(100, tick => 30 + tick % 2))
  expect noisy.size == 20 and noisy[19] == (:above_max, 39, 39, 1)
}

test "a track needs one lane for each joint, all of one length" {
  expect not allows([wing, wing], [[0]])
  expect not allows([wing, wing], [[0], [0, 0]])
  expect not allows([wing], [[]])
}
