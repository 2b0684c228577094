// Checks motion against joints' limits. A lane is one joint's position at each tick of a show, and
// a track has a lane for each of a figure's joints, in the figure's order.
import json { Json }
import ./joint { Joint }
import ./safety { is_safe_loop, is_safe_track, may_step }

pub type Fault = below_min | above_max | too_fast | not_parked

// A run of ticks at which a joint has the same fault. A step that's too fast counts at the tick
// that it arrives at, so tick 0 stands for the step from the end of the show back to its start.
pub data Violation is Json {
  joint: Text,
  fault: Fault,
  first_tick: Int,
  last_tick: Int,
  worst_excess: Int,
}

// A noisy lane could have a run at every other tick, which nobody would read.
const max_runs = 20

spec fn is_free_of(joint: Joint, lane: [Int], tick: Int, fault: Fault) -> Bool {
  if not 0 <= tick < lane.size { return true }
  match fault {
    :below_min => lane[tick] >= joint.min
    :above_max => lane[tick] <= joint.max
    :too_fast => may_step(joint, lane[if tick == 0 { lane.size - 1 } else { tick - 1 }], lane[tick])
    :not_parked => joint.in_service or lane[tick] == joint.park
  }
}

// Returns how far past the limit the lane is at this tick. It's within the limit at 0 or less.
fn excess(joint: Joint, lane: [Int], tick: Int, fault: Fault) -> Int {
  require 0 <= tick < lane.size
  claim (result <= 0) == is_free_of(joint, lane, tick, fault)

  position = lane[tick]
  match fault {
    :below_min => joint.min - position
    :above_max => position - joint.max
    :too_fast =>
      (position - lane[if tick == 0 { lane.size - 1 } else { tick - 1 }]).abs() - joint.max_speed
    :not_parked => if joint.in_service { 0 } else { (position - joint.park).abs() }
  }
}

fn runs(joint: Joint, lane: [Int], fault: Fault) -> List<Violation> {
  claim result.is_empty() == every tick in 0..lane.size { is_free_of(joint, lane, tick, fault) }

  var found = List<Violation>()
  for tick in 0..lane.size {
    over = excess(joint, lane, tick, fault)
    if over <= 0 { continue }
    if found.size > 0 and found[found.size - 1].last_tick == tick - 1 {
      edit run = found[found.size - 1]
      run.last_tick = tick
      run.worst_excess = max(run.worst_excess, over)
    } else if found.size < max_runs {
      found.push(Violation {
        joint: joint.name,
        fault,
        first_tick: tick,
        last_tick: tick,
        worst_excess: over,
      })
    }
  }

  found
}

// Returns the earliest runs of each fault.
pub fn violations(joint: Joint, lane: [Int]) -> List<Violation> {
  require lane.size > 0
  claim result.is_empty() == is_safe_loop(joint, lane)

  runs(joint, lane, :below_min)
    + runs(joint, lane, :above_max)
    + runs(joint, lane, :too_fast)
    + runs(joint, lane, :not_parked)
}

pub fn allows(joints: [Joint], lanes: [List<Int>]) -> Bool {
  claim result == is_safe_track(joints, lanes)

  if lanes.size != joints.size { return false }
  for at, lane in lanes {
    if lane.is_empty() or lane.size != lanes[0].size { return false }
    if not violations(joints[at], lane).is_empty() { return false }
  }

  true
}
