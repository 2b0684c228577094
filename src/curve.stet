// Timed joint positions, and the straight or eased motion between them.
import json { Json }
import ./joint { Position }
import ./names { Name }

// The longest show, which is ten minutes at 50 ticks a second.
pub const max_ticks = 30_000

pub type Tick = Int where 0 <= it < max_ticks

pub data Key { tick: Tick, position: Position }

pub type Curve = List<Key>
  where it.size > 0 and every at in 1..it.size { it[at - 1].tick < it[at].tick },
    "must be one or more keys in rising order of tick"

// A curve for each joint that moves, by the joint's name.
pub type Curves = Map<Name, Curve> where it.size <= 64, "must have at most 64 joints"

pub Key is Json

// A joint moves at one speed, or starts and ends softly and is faster in between.
pub type Pace = even | eased

// The whole number that's nearest to the straight line, `step` of `steps` along it. Halves go up.
pub spec fn on_line(from: Int, to: Int, step: Int, steps: Int) -> Int {
  claim if steps > 0 {
    -steps < 2 * (result * steps - (from * (steps - step) + to * step)) <= steps
  }

  if steps <= 0 { return from }
  (2 * (from * (steps - step) + to * step) + steps).floor_div(2 * steps)
}

// The same, when the share of the way that's done is 3u² − 2u³, where u is `step` / `steps`.
pub spec fn on_ease(from: Int, to: Int, step: Int, steps: Int) -> Int {
  on_line(from, to, eased_share(step, steps), steps * steps * steps)
}

// 3u² − 2u³, times `steps` cubed.
pub spec fn eased_share(step: Int, steps: Int) -> Int {
  3 * step * step * steps - 2 * step * step * step
}

pub proof fn ease_joins_its_ends(from: Int, to: Int, steps: Int) {
  require steps > 0
  claim on_ease(from, to, 0, steps) == from and on_ease(from, to, steps, steps) == to
}

pub proof fn ease_goes_one_way(from: Int, to: Int, step: Int, steps: Int) {
  require 0 <= step < steps

  spec now = on_ease(from, to, step, steps)
  spec next = on_ease(from, to, step + 1, steps)
  claim if from <= to { from <= now <= next <= to } else { from >= now >= next >= to }

  share_grows(step, steps)
}

proof fn share_grows(step: Int, steps: Int) {
  require 0 <= step < steps
  claim 0 <= eased_share(step, steps) <= eased_share(step + 1, steps) <= steps * steps * steps

  // Each step adds a sum of terms that can't be negative.
  spec left = steps - step - 1
  prove eased_share(step + 1, steps) - eased_share(step, steps)
    == 6 * step * left + 3 * step + 3 * left + 1
}

// Where a curve is at any tick.
pub spec fn position_at(keys: [Key], tick: Int) -> Int {
  next = keys.find_where(key => key.tick > tick) else return (keys.last()?.position else 0)
  if next == 0 { return keys[0].position }
  (from, to) = (keys[next - 1], keys[next])
  on_line(from.position, to.position, tick - from.tick, to.tick - from.tick)
}

// The harm: a pose that the animator keyed is reached early, late or not at all.
pub proof fn every_key_is_hit(curve: Curve, at: Int) {
  require 0 <= at < curve.size
  claim position_at(curve, curve[at].tick) == curve[at].position
}

// Returns the position after `step` of `steps` equal steps, to the nearest whole number.
pub fn between(from: Int, to: Int, step: Int, steps: Int) -> Int {
  require steps > 0
  claim result == on_line(from, to, step, steps)

  from + ((to - from) * step + steps / 2).floor_div(steps)
}

// Like `between`, but it starts and ends softly. It works in exact fractions, so that halves go up.
// Over a joint's whole travel, those fit in an Int for up to 16,000 steps.
pub fn eased(from: Int, to: Int, step: Int, steps: Int) -> Int {
  require steps > 0
  claim result == on_ease(from, to, step, steps)

  between(from, to, step * step * (3 * steps - 2 * step), steps * steps * steps)
}

// Returns the position at each tick. It holds still before the first key and after the last.
pub fn sample(curve: Curve, ticks: Size) -> List<Int> {
  claim result.size == ticks
  claim every tick in 0..ticks { result[tick] == position_at(curve, tick) }

  var positions = List<Int>(), next = 0
  for tick in 0..ticks {
    invariant every passed in 0..next { curve[passed].tick <= tick }

    while next < curve.size and curve[next].tick <= tick { next += 1 }
    positions.push(
      if next == 0 {
        curve[0].position
      } else if next == curve.size {
        curve[next - 1].position
      } else {
        (from, to) = (curve[next - 1], curve[next])
        between(from.position, to.position, tick - from.tick, to.tick - from.tick)
      }
    )
  }

  positions
}

// Returns the number of ticks up to and including the last key.
pub fn length(curves: Curves) -> Size {
  claim every _, curve in curves { curve[curve.size - 1].tick < result }
  claim result == 0 or any _, curve in curves { curve[curve.size - 1].tick == result - 1 }

  var ticks: Size = 0
  for _, curve in curves { ticks = max(ticks, curve[curve.size - 1].tick + 1) }
  ticks
}
