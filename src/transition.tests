const wing = Joint { name: "wing", min: -1_000_000, max: 1_000_000, max_speed: 10, park: 0 }

fn crossing(leave_at: Tick, bridge_ticks: Tick, enter_at: Tick) -> Crossing {
  Crossing { leave_at, bridge_ticks, enter_at }
}

test "a cut is safe where the tracks are close, and elsewhere it takes a bridge" {
  expect moments([wing], [[0, 10, 20, 30, 20, 10]], [[-1, 0]], :from_the_top)
      .map(it => Int(it.bridge_ticks))
    == [0, 1, 2, 3, 2, 1]
}

test "in step, the bridge aims for where the new track will be, even past its end" {
  (from, to): (List<List<Int>>, List<List<Int>>) = ([[0, 0, 0, 0]], [[30, 40, 30, 20]])
  expect moments([wing], from, to, :in_step)
    == [crossing(0, 2, 3), crossing(1, 1, 3), crossing(2, 3, 2), crossing(3, 2, 2)]
}

test "the slowest joint sets the length of the bridge" {
  slow = Joint { ..wing, max_speed: 1 }
  expect moments([wing, slow], [[0], [0]], [[20], [4]], :from_the_top) == [crossing(0, 3, 0)]
}

test "a bridge can be as long as the longest show, and no longer" {
  expect moments([wing], [[0]], [[300_000]], :from_the_top) == [crossing(0, 29_999, 0)]
  expect moments([wing], [[0]], [[300_001]], :from_the_top).is_empty()
}

test "the supervisor's tick is taken, or else the earliest that has the shortest bridge" {
  found = [crossing(0, 2, 3), crossing(1, 1, 3), crossing(2, 3, 2), crossing(3, 1, 1)]
  expect choose(found, none) == crossing(1, 1, 3)
  expect choose(found, 2) == crossing(2, 3, 2)
  expect choose(found, 4) is none and choose([], none) is none
}

test "a bridge moves at an even speed" {
  expect even_bridge(wing, 0, -30, 2) == [-10, -20]
  expect even_bridge(wing, 5, 15, 3) == [8, 10, 13]
  expect even_bridge(wing, 5, 15, 0).is_empty()
}

test "an eased bridge starts and ends softly" {
  expect eased_bridge(wing, 0, 10, 4) == [1, 4, 6, 9]
  expect eased_bridge(wing, 16, 0, 3) == [14, 8, 3]
  expect eased_bridge(wing, 7, 7, 2) == [7, 7]
}

test "an eased bridge is too fast where an even one of its length isn't" {
  expect can_cross([wing], [[0]], [[60]], crossing(0, 5, 0), :even)
  expect not can_cross([wing], [[0]], [[60]], crossing(0, 5, 0), :eased)
  expect can_cross([wing], [[0]], [[60]], crossing(0, 8, 0), :eased)
}

test "an eased bridge is judged by its rounded positions, with the steps onto it and off it" {
  // Before rounding, the middle step is over 10 in both. After it, they're 6, 16 and 6, 17.
  expect can_cross([wing], [[0]], [[22]], crossing(0, 2, 0), :eased)
  expect not can_cross([wing], [[0]], [[23]], crossing(0, 2, 0), :eased)

  // Halves go up, so only the first step is too fast on the way up, and the last on the way down.
  expect not can_cross([wing], [[0]], [[21]], crossing(0, 1, 0), :eased)
  expect not can_cross([wing], [[21]], [[0]], crossing(0, 1, 0), :eased)
}

type Step = Int where -3 <= it <= 3
type Steps = List<(Step, Step)> where it.size <= 8

// Returns a safe track for two joints of speed 3, which takes these steps and then retraces them.
fn there_and_back(start: i8, steps: Steps) -> List<List<Int>> {
  var first: List<Int> = [start], second: List<Int> = [0]
  for at, (a, b) in steps {
    first.push(first[at] + a)
    second.push(second[at] + b)
  }

  [first + first.reversed(), second + second.reversed()]
}

test "the search finds what trying every length would" (
  start: i8,
  old_steps: Steps,
  new_steps: Steps,
  entry: Entry,
) {
  joint = Joint { ..wing, max_speed: 3 }
  (from, to) = (there_and_back(start, old_steps), there_and_back(0, new_steps))
  var expected = List<Crossing>()
  for leave_at in 0..from[0].size {
    for steps in 1..200 {
      enter_at = if entry is :in_step { (leave_at + steps) % to[0].size } else { 0 }
      if [0, 1].all(at => (to[at][enter_at] - from[at][leave_at]).abs() <= 3 * steps) {
        expected.push(crossing(leave_at, steps - 1, enter_at))
        break
      }
    }
  }

  expect moments([joint, joint], from, to, entry) == expected
}
