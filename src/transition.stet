// Finds safe moments to switch from one track to another, and the motion that joins them.
import json { Json }
import ./curve { Tick, max_ticks }
import ./joint { Joint }
import ./safety { is_safe_switch, is_safe_track }

// The figure plays tick `leave_at` of the old track, then a bridge of `bridge_ticks` positions, and
// then tick `enter_at` of the new track. With no bridge, it's a straight cut.
pub data Crossing { leave_at: Tick, bridge_ticks: Tick, enter_at: Tick }
pub Crossing is Json

// The new track either starts at its first tick, or keeps time with a soundtrack that plays on.
pub type Entry = from_the_top | in_step

// Returns whether every joint has time to get from the old track to the new one.
pub fn can_cross(joints: [Joint], from: [List<Int>], to: [List<Int>], crossing: Crossing) -> Bool {
  claim result == has_time(joints, from, to, crossing)

  if from.size != joints.size or to.size != joints.size { return false }
  for at, joint in joints {
    start = from[at].get(crossing.leave_at) else return false
    end = to[at].get(crossing.enter_at) else return false
    if (end - start).abs() > joint.max_speed * (crossing.bridge_ticks + 1) { return false }
  }

  true
}

pub spec fn has_time(
  joints: [Joint],
  from: [List<Int>],
  to: [List<Int>],
  crossing: Crossing,
) -> Bool {
  from.size == joints.size and to.size == joints.size and every at in 0..joints.size {
    crossing.leave_at < from[at].size
      and crossing.enter_at < to[at].size
      and (to[at][crossing.enter_at] - from[at][crossing.leave_at]).abs()
        <= joints[at].max_speed * (crossing.bridge_ticks + 1)
  }
}

// Returns the crossing with the shortest bridge that leaves at this tick, or none if even the
// longest would be too fast. Both tracks have to be safe.
pub fn shortest(
  joints: [Joint],
  from: [List<Int>],
  to: [List<Int>],
  entry: Entry,
  leave_at: Tick,
) -> Crossing? {
  claim if result is some(crossing) {
    has_time(joints, from, to, crossing) and crossing.leave_at == leave_at
  }

  claim if result is some(crossing) and entry is :in_step {
    crossing.enter_at == (leave_at + crossing.bridge_ticks + 1) % to[0].size
  }

  // The new track can't outrun a joint, so if one bridge is long enough, every longer one is.
  var best: Crossing? = none, low = 0, high = max_ticks
  while low < high {
    bridge_ticks = (low + high) / 2
    enter_at = match entry {
      :from_the_top => 0
      :in_step => (leave_at + bridge_ticks + 1) % to[0].size
    }

    crossing = Crossing { leave_at, bridge_ticks, enter_at }
    if can_cross(joints, from, to, crossing) {
      best = crossing
      high = bridge_ticks
    } else {
      low = bridge_ticks + 1
    }
  }

  best
}

// Returns the shortest crossing from each tick of the old track that has one, in order.
pub fn moments(
  joints: [Joint],
  from: [List<Int>],
  to: [List<Int>],
  entry: Entry,
) -> List<Crossing> {
  var found = List<Crossing>()
  for leave_at in 0..from[0].size {
    if shortest(joints, from, to, entry, leave_at) is some(crossing) { found.push(crossing) }
  }

  found
}

// Returns each joint's positions on the bridge.
pub fn bridges(
  joints: [Joint],
  from: [List<Int>],
  to: [List<Int>],
  crossing: Crossing,
) -> List<List<Int>> {
  proved require is_safe_track(joints, from) and is_safe_track(joints, to)
  proved require has_time(joints, from, to, crossing)
  claim result.size == joints.size
  claim every at in 0..joints.size {
    result[at].size == crossing.bridge_ticks
      and is_safe_switch(
        joints[at],
        from[at][crossing.leave_at],
        result[at],
        to[at][crossing.enter_at],
      )
  }

  // So a joint that both editions leave out stays parked, even if it's in service.
  claim every at in 0..joints.size {
    start = from[at][crossing.leave_at]
    if start == to[at][crossing.enter_at] {
      every position in result[at] { position == start }
    }
  }

  List.filled_by(joints.size, at => {
    bridge(
      joints[at],
      from[at][crossing.leave_at],
      to[at][crossing.enter_at],
      crossing.bridge_ticks,
    )
  })
}

// Moves at an even speed, and returns the positions strictly between `start` and `end` in time.
fn bridge(joint: Joint, start: Int, end: Int, ticks: Tick) -> List<Int> {
  require (end - start).abs() <= joint.max_speed * (ticks + 1)
  claim result.size == ticks
  claim if safety.may_stand(joint, start) and safety.may_stand(joint, end) {
    is_safe_switch(joint, start, result, end)
  }

  claim if start == end {
    every position in result { position == start }
  }

  List.filled_by(ticks, at => curve.between(start, end, at + 1, ticks + 1))
}
