// Finds safe moments to switch from one track to another, and the motion that joins them.
import json { Json }
import ./curve { Pace, Tick, max_ticks }
import ./joint { Joint }
import ./safety { is_safe_switch, is_safe_track }

// The figure plays tick `leave_at` of the old track, then a bridge of `bridge_ticks` positions, and
// then tick `enter_at` of the new track. With no bridge, it's a straight cut.
pub data Crossing { leave_at: Tick, bridge_ticks: Tick, enter_at: Tick }
pub Crossing is Json

// How many ticks a supervisor may ask an eased bridge to take.
pub type Ease = Int where 1 <= it <= 1_000

// The new track either starts at its first tick, or keeps time with a soundtrack that plays on.
pub type Entry = from_the_top | in_step

// Returns whether every joint has time to get from the old track to the new one, at this pace.
pub fn can_cross(
  joints: [Joint],
  from: [List<Int>],
  to: [List<Int>],
  crossing: Crossing,
  pace: Pace,
) -> Bool {
  claim result == has_time(joints, from, to, crossing, pace)

  if from.size != joints.size or to.size != joints.size { return false }
  for at, joint in joints {
    start = from[at].get(crossing.leave_at) else return false
    end = to[at].get(crossing.enter_at) else return false
    is_slow_enough = match pace {
      :even => (end - start).abs() <= joint.max_speed * (crossing.bridge_ticks + 1)
      :eased => can_ease(joint, start, end, crossing.bridge_ticks + 1)
    }

    if not is_slow_enough { return false }
  }

  true
}

// Rounding decides which step is the largest, so this looks at them all.
fn can_ease(joint: Joint, start: Int, end: Int, steps: Int) -> Bool {
  claim result == safety.can_move(joint, start, end, steps, :eased)

  for step in 0..steps {
    moved = curve.eased(start, end, step + 1, steps) - curve.eased(start, end, step, steps)
    if moved.abs() > joint.max_speed { return false }
  }

  true
}

pub spec fn has_time(
  joints: [Joint],
  from: [List<Int>],
  to: [List<Int>],
  crossing: Crossing,
  pace: Pace,
) -> Bool {
  from.size == joints.size and to.size == joints.size and every at in 0..joints.size {
    crossing.leave_at < from[at].size
      and crossing.enter_at < to[at].size
      and safety.can_move(
        joints[at],
        from[at][crossing.leave_at],
        to[at][crossing.enter_at],
        crossing.bridge_ticks + 1,
        pace,
      )
  }
}

// The tick of the new track that comes after a bridge of this length.
pub spec fn tick_after(to: [List<Int>], entry: Entry, leave_at: Int, bridge_ticks: Int) -> Int {
  if entry is :from_the_top or to.is_empty() or to[0].is_empty() { return 0 }
  (leave_at + 1 + bridge_ticks).floor_mod(to[0].size)
}

pub spec fn is_long_enough(
  joints: [Joint],
  from: [List<Int>],
  to: [List<Int>],
  entry: Entry,
  leave_at: Int,
  bridge_ticks: Int,
) -> Bool {
  from.size == joints.size and to.size == joints.size and every at in 0..joints.size {
    from[at].get(leave_at) is some(start)
      and to[at].get(tick_after(to, entry, leave_at, bridge_ticks)) is some(end)
      and safety.can_reach(joints[at], start, end, bridge_ticks + 1)
  }
}

pub spec fn is_shortest(
  joints: [Joint],
  from: [List<Int>],
  to: [List<Int>],
  entry: Entry,
  crossing: Crossing,
) -> Bool {
  crossing.enter_at == tick_after(to, entry, crossing.leave_at, crossing.bridge_ticks)
    and has_time(joints, from, to, crossing, :even)
    and every ticks in 0..crossing.bridge_ticks {
      not is_long_enough(joints, from, to, entry, crossing.leave_at, ticks)
    }
}

fn crossing_from(to: [List<Int>], entry: Entry, leave_at: Tick, bridge_ticks: Tick) -> Crossing {
  enter_at = match entry {
    :from_the_top => 0
    :in_step => (leave_at + bridge_ticks + 1) % to[0].size
  }

  Crossing { leave_at, bridge_ticks, enter_at }
}

// Returns the crossing that leaves at this tick by an eased bridge of just this length, or none if
// there's no such tick or a joint would be too fast.
pub fn eased(
  joints: [Joint],
  from: [List<Int>],
  to: [List<Int>],
  entry: Entry,
  leave_at: Tick,
  ticks: Ease,
) -> Crossing? {
  claim if result is some(crossing) {
    crossing.leave_at == leave_at
      and crossing.bridge_ticks == ticks
      and crossing.enter_at == tick_after(to, entry, leave_at, ticks)
      and has_time(joints, from, to, crossing, :eased)
  }

  crossing = crossing_from(to, entry, leave_at, ticks)
  if can_cross(joints, from, to, crossing, :eased) { crossing } else { none }
}

// Returns the crossing with the shortest bridge that leaves at this tick, or none if even the
// longest would be too fast.
pub fn shortest(
  joints: [Joint],
  from: [List<Int>],
  to: [List<Int>],
  entry: Entry,
  leave_at: Tick,
) -> Crossing? {
  proved require is_safe_track(joints, to)
  claim if result is some(crossing) {
    has_time(joints, from, to, crossing, :even) and crossing.leave_at == leave_at
  }

  claim if result is some(crossing) and entry is :in_step {
    crossing.enter_at == (leave_at + crossing.bridge_ticks + 1) % to[0].size
  }

  claim match result {
    some(crossing) => is_shortest(joints, from, to, entry, crossing)
    none => every ticks in 0..max_ticks {
      not is_long_enough(joints, from, to, entry, leave_at, ticks)
    }
  }

  var best: Crossing? = none, low = 0, high = max_ticks
  while low < high {
    invariant every ticks in 0..low { not is_long_enough(joints, from, to, entry, leave_at, ticks) }
    invariant high == (best?.bridge_ticks else max_ticks)
    invariant if best is some(found) {
      found.leave_at == leave_at
        and found.enter_at == tick_after(to, entry, leave_at, high)
        and has_time(joints, from, to, found, :even)
    }

    bridge_ticks = (low + high) / 2
    crossing = crossing_from(to, entry, leave_at, bridge_ticks)
    if can_cross(joints, from, to, crossing, :even) {
      best = crossing
      high = bridge_ticks
    } else {
      prove every ticks in 0..=bridge_ticks {
        not is_long_enough(joints, from, to, entry, leave_at, ticks)
      } by {
        if is_long_enough(joints, from, to, entry, leave_at, ticks) {
          longer_is_long_enough(joints, from, to, entry, leave_at, ticks, bridge_ticks)
        }
      }

      low = bridge_ticks + 1
    }
  }

  best
}

// Returns the shortest crossing from each tick of the old track that has one, in order.
pub fn moments(
  joints: [Joint],
  from: [List<Int>],
  to: [List<Int>],
  entry: Entry,
) -> List<Crossing> {
  proved require is_safe_track(joints, to)
  claim every crossing in result { is_shortest(joints, from, to, entry, crossing) }
  claim every at in 1..result.size { result[at - 1].leave_at < result[at].leave_at }
  claim every leave_at in 0..from[0].size {
    every ticks in 0..max_ticks {
      if is_long_enough(joints, from, to, entry, leave_at, ticks) {
        any crossing in result { crossing.leave_at == leave_at }
      }
    }
  }

  var found = List<Crossing>()
  for leave_at in 0..from[0].size {
    if shortest(joints, from, to, entry, leave_at) is some(crossing) { found.push(crossing) }
  }

  found
}

// Returns the moment at `leave_at`, or else the first of those that have the shortest bridge.
pub fn choose(moments: [Crossing], leave_at: Tick?) -> Crossing? {
  claim (result is not none) == any moment in moments { is_wanted(moment, leave_at) }
  claim if result is some(chosen) {
    is_wanted(chosen, leave_at) and moments.has(chosen) and every moment in moments {
      if is_wanted(moment, leave_at) { chosen.bridge_ticks <= moment.bridge_ticks }
    }
  }

  moments
    .filter(moment => leave_at is none or leave_at == moment.leave_at)
    .min_by(moment => moment.bridge_ticks)
}

spec fn is_wanted(moment: Crossing, leave_at: Tick?) -> Bool {
  if leave_at is some(tick) { moment.leave_at == tick } else { true }
}

// Returns each joint's positions on the bridge.
pub fn bridges(
  joints: [Joint],
  from: [List<Int>],
  to: [List<Int>],
  crossing: Crossing,
  pace: Pace,
) -> List<List<Int>> {
  proved require is_safe_track(joints, from) and is_safe_track(joints, to)
  proved require has_time(joints, from, to, crossing, pace)
  claim result.size == joints.size
  claim every at in 0..joints.size {
    result[at].size == crossing.bridge_ticks
      and is_safe_switch(
        joints[at],
        from[at][crossing.leave_at],
        result[at],
        to[at][crossing.enter_at],
      )
  }

  // The limits don't come into its shape.
  claim every at in 0..joints.size {
    has_pace(from[at][crossing.leave_at], result[at], to[at][crossing.enter_at], pace)
  }

  claim if pace is :eased {
    every at in 0..joints.size {
      safety.goes_one_way(from[at][crossing.leave_at], result[at], to[at][crossing.enter_at])
    }
  }

  // So a joint that both editions leave out stays parked, even if it's in service.
  claim every at in 0..joints.size {
    start = from[at][crossing.leave_at]
    if start == to[at][crossing.enter_at] {
      every position in result[at] { position == start }
    }
  }

  List.filled_by(joints.size, at => {
    (start, end) = (from[at][crossing.leave_at], to[at][crossing.enter_at])
    match pace {
      :even => even_bridge(joints[at], start, end, crossing.bridge_ticks)
      :eased => eased_bridge(joints[at], start, end, crossing.bridge_ticks)
    }
  })
}

pub spec fn has_pace(start: Int, bridge: [Int], end: Int, pace: Pace) -> Bool {
  every at in 0..bridge.size {
    bridge[at] == match pace {
      :even => curve.on_line(start, end, at + 1, bridge.size + 1)
      :eased => curve.on_ease(start, end, at + 1, bridge.size + 1)
    }
  }
}

// Moves at an even speed, and returns the positions strictly between `start` and `end` in time.
fn even_bridge(joint: Joint, start: Int, end: Int, ticks: Tick) -> List<Int> {
  require (end - start).abs() <= joint.max_speed * (ticks + 1)
  claim result.size == ticks and has_pace(start, result, end, :even)
  claim if safety.may_stand(joint, start) and safety.may_stand(joint, end) {
    is_safe_switch(joint, start, result, end)
  }

  claim if start == end {
    every position in result { position == start }
  }

  List.filled_by(ticks, at => curve.between(start, end, at + 1, ticks + 1))
}

// The same, but it starts and ends softly.
fn eased_bridge(joint: Joint, start: Int, end: Int, ticks: Tick) -> List<Int> {
  proved require safety.can_move(joint, start, end, ticks + 1, :eased)
  claim result.size == ticks and has_pace(start, result, end, :eased)
  claim safety.goes_one_way(start, result, end)
  claim if safety.may_stand(joint, start) and safety.may_stand(joint, end) {
    is_safe_switch(joint, start, result, end)
  }

  positions = List.filled_by(ticks, at => curve.eased(start, end, at + 1, ticks + 1))
  proof eased_steps_are_the_bridges(joint, start, positions, end)
  positions
}

// The new track can't outrun a joint, so if one bridge is long enough, every longer one is.
proof fn longer_is_long_enough(
  joints: [Joint],
  from: [List<Int>],
  to: [List<Int>],
  entry: Entry,
  leave_at: Int,
  short: Int,
  long: Int,
) {
  require is_safe_track(joints, to) and 0 <= leave_at and 0 <= short <= long
  require is_long_enough(joints, from, to, entry, leave_at, short)
  claim is_long_enough(joints, from, to, entry, leave_at, long)
  decreases long

  if short < long {
    longer_is_long_enough(joints, from, to, entry, leave_at, short, long - 1)

    // One more tick moves the target by one safe step of the new track, and gives the joint one
    // too.
    spec was = tick_after(to, entry, leave_at, long - 1)
    spec now = tick_after(to, entry, leave_at, long)
    prove every at in 0..joints.size { safety.may_step(joints[at], to[at][was], to[at][now]) }
  }
}

// The harm: some motion, of any shape, would have got there safely, and the supervisor is told to
// wait longer or that it can't be done.
pub proof fn no_safe_bridge_is_missed(
  joints: [Joint],
  from: [List<Int>],
  to: [List<Int>],
  entry: Entry,
  leave_at: Tick,
  ticks: Tick,
  motion: [List<Int>],
) {
  require is_safe_track(joints, from) and is_safe_track(joints, to)
  require motion.size == joints.size > 0
  require every at in 0..joints.size {
    motion[at].size == ticks
      and from[at].get(leave_at) is some(start)
      and to[at].get(tick_after(to, entry, leave_at, ticks)) is some(end)
      and is_safe_switch(joints[at], start, motion[at], end)
  }

  claim if shortest(joints, from, to, entry, leave_at) returns found {
    found is some(crossing) and crossing.bridge_ticks <= ticks
  }

  spec enter_at = tick_after(to, entry, leave_at, ticks)
  prove every at in 0..joints.size {
    safety.can_reach(joints[at], from[at][leave_at], to[at][enter_at], ticks + 1)
  } by {
    safety.safe_switch_has_time(joints[at], from[at][leave_at], motion[at], to[at][enter_at])
  }
}

proof fn eased_steps_are_the_bridges(joint: Joint, start: Int, bridge: [Int], end: Int) {
  require has_pace(start, bridge, end, :eased)
  claim if is_safe_switch(joint, start, bridge, end) {
    safety.can_move(joint, start, end, bridge.size + 1, :eased)
  }

  claim if safety.can_move(joint, start, end, bridge.size + 1, :eased)
      and safety.may_stand(joint, start)
      and safety.may_stand(joint, end) {
    is_safe_switch(joint, start, bridge, end)
  }

  claim safety.goes_one_way(start, bridge, end)

  spec steps = bridge.size + 1
  curve.ease_joins_its_ends(start, end, steps)

  // It stays between two positions that the joint may stand at, so only its speed can be unsafe.
  prove safety.goes_one_way(start, bridge, end) by {
    prove every at in 0..bridge.size {
      was = if at == 0 { start } else { bridge[at - 1] }
      start <= was <= bridge[at] <= end or start >= was >= bridge[at] >= end
    } by {
      curve.ease_goes_one_way(start, end, at, steps)
    }
  }
}

// The harm: the eased motion that the supervisor asked for would have been safe, and is refused.
pub proof fn no_safe_ease_is_refused(
  joints: [Joint],
  from: [List<Int>],
  to: [List<Int>],
  entry: Entry,
  leave_at: Tick,
  ticks: Ease,
  motion: [List<Int>],
) {
  require is_safe_track(joints, from) and is_safe_track(joints, to)
  require motion.size == joints.size > 0
  require every at in 0..joints.size {
    motion[at].size == ticks
      and from[at].get(leave_at) is some(start)
      and to[at].get(tick_after(to, entry, leave_at, ticks)) is some(end)
      and has_pace(start, motion[at], end, :eased)
      and is_safe_switch(joints[at], start, motion[at], end)
  }

  claim if eased(joints, from, to, entry, leave_at, ticks) returns found { found is not none }

  spec enter_at = tick_after(to, entry, leave_at, ticks)
  prove every at in 0..joints.size {
    safety.can_move(joints[at], from[at][leave_at], to[at][enter_at], ticks + 1, :eased)
  } by {
    eased_steps_are_the_bridges(joints[at], from[at][leave_at], motion[at], to[at][enter_at])
  }
}
