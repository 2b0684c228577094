// What "safe" means, in SPEC.md's words. Only claims use this module. The code has its own tests of
// the same limits, and they're kept apart so that one slip can't change both.
import ./curve { on_ease, Pace }
import ./joint { Joint }

pub spec fn may_stand(joint: Joint, position: Int) -> Bool {
  joint.min <= position <= joint.max and (joint.in_service or position == joint.park)
}

pub spec fn may_step(joint: Joint, from: Int, to: Int) -> Bool {
  to - from <= joint.max_speed and from - to <= joint.max_speed
}

// A path is a joint's position at each tick.
pub spec fn is_safe_path(joint: Joint, path: [Int]) -> Bool {
  (every tick in 0..path.size { may_stand(joint, path[tick]) })
    and (every tick in 1..path.size { may_step(joint, path[tick - 1], path[tick]) })
}

pub spec fn is_safe_loop(joint: Joint, path: [Int]) -> Bool {
  path.size > 0 and is_safe_path(joint, path) and may_step(joint, path[path.size - 1], path[0])
}

// Every joint has a safe loop, and they're all the same length.
pub spec fn is_safe_track(joints: [Joint], lanes: [List<Int>]) -> Bool {
  lanes.size == joints.size and every at in 0..joints.size {
    lanes[at].size == lanes[0].size and is_safe_loop(joints[at], lanes[at])
  }
}

// Going from the first limits to the second doesn't lower `min`, raise `max` or `max_speed`, move
// `park`, or return the joint to service.
pub spec fn only_restricts(was: Joint, now: Joint) -> Bool {
  now.min >= was.min
    and now.max <= was.max
    and now.max_speed <= was.max_speed
    and now.park == was.park
    and (was.in_service or not now.in_service)
}

// The joint goes from `start`, through the bridge's positions, to `end`.
pub spec fn is_safe_switch(joint: Joint, start: Int, bridge: [Int], end: Int) -> Bool {
  is_safe_path(joint, bridge)
    and if bridge.is_empty() {
      may_step(joint, start, end)
    } else {
      may_step(joint, start, bridge[0]) and may_step(joint, bridge[bridge.size - 1], end)
    }
}

// The bridge never turns back, and never goes past its end.
pub spec fn goes_one_way(start: Int, bridge: [Int], end: Int) -> Bool {
  every at in 0..bridge.size {
    was = if at == 0 { start } else { bridge[at - 1] }
    start <= was <= bridge[at] <= end or start >= was >= bridge[at] >= end
  }
}

pub spec fn can_reach(joint: Joint, start: Int, end: Int, steps: Int) -> Bool {
  end - start <= joint.max_speed * steps and start - end <= joint.max_speed * steps
}

// The joint isn't too fast at any step, if it goes from `start` to `end` at this pace.
pub spec fn can_move(joint: Joint, start: Int, end: Int, steps: Int, pace: Pace) -> Bool {
  match pace {
    :even => can_reach(joint, start, end, steps)
    :eased => every step in 0..steps {
      may_step(joint, on_ease(start, end, step, steps), on_ease(start, end, step + 1, steps))
    }
  }
}

// Where a joint can't reach its end in time, no bridge of that length is safe, whatever its shape.
pub proof fn safe_switch_has_time(joint: Joint, start: Int, bridge: [Int], end: Int) {
  require is_safe_switch(joint, start, bridge, end)
  claim can_reach(joint, start, end, bridge.size + 1)

  if bridge.last() is some(last) {
    safe_switch_has_time(joint, start, bridge[..bridge.size - 1], last)
  }
}

// Where a joint is, `time` ticks after it leaves the old show. Before that it was looping through
// the old show, and after the bridge it loops through the new one for ever.
spec fn played(
  from: [Int],
  leave_at: Int,
  bridge: [Int],
  to: [Int],
  enter_at: Int,
  time: Int,
) -> Int {
  if from.is_empty() or to.is_empty() { return 0 }
  if time <= 0 { return from[(leave_at + time).floor_mod(from.size)] }
  if time <= bridge.size { return bridge[time - 1] }
  to[(enter_at + time - bridge.size - 1).floor_mod(to.size)]
}

// The harm that the definitions above are meant to rule out: a tick, at any time before, during or
// after a switch, at which the figure itself is out of range or moves too fast.
pub proof fn every_played_tick_is_safe(
  joint: Joint,
  from: [Int],
  leave_at: Int,
  bridge: [Int],
  to: [Int],
  enter_at: Int,
  time: Int,
) {
  require 0 <= leave_at < from.size and 0 <= enter_at < to.size
  require is_safe_loop(joint, from) and is_safe_loop(joint, to)
  require is_safe_switch(joint, from[leave_at], bridge, to[enter_at])

  spec now = played(from, leave_at, bridge, to, enter_at, time)
  spec next = played(from, leave_at, bridge, to, enter_at, time + 1)
  claim joint.min <= now <= joint.max and (next - now).abs() <= joint.max_speed
  claim if not joint.in_service { now == joint.park }
}
