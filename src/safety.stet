// What "safe" means, in SPEC.md's words. Only claims use this module. The code has its own tests of
// the same limits, and they're kept apart so that one slip can't change both.
import ./joint { Joint }

pub spec fn may_stand(joint: Joint, position: Int) -> Bool {
  joint.min <= position <= joint.max and (joint.in_service or position == joint.park)
}

pub spec fn may_step(joint: Joint, from: Int, to: Int) -> Bool {
  to - from <= joint.max_speed and from - to <= joint.max_speed
}

// A path is a joint's position at each tick.
pub spec fn is_safe_path(joint: Joint, path: [Int]) -> Bool {
  (every tick in 0..path.size { may_stand(joint, path[tick]) })
    and (every tick in 1..path.size { may_step(joint, path[tick - 1], path[tick]) })
}

pub spec fn is_safe_loop(joint: Joint, path: [Int]) -> Bool {
  path.size > 0 and is_safe_path(joint, path) and may_step(joint, path[path.size - 1], path[0])
}

// Every joint has a safe loop, and they're all the same length.
pub spec fn is_safe_track(joints: [Joint], lanes: [List<Int>]) -> Bool {
  lanes.size == joints.size and every at in 0..joints.size {
    lanes[at].size == lanes[0].size and is_safe_loop(joints[at], lanes[at])
  }
}
