// What a figure's stage tells it to do, and when that's safe. Only claims use this module. It reads
// the stored rows alone, and is kept apart from `State.is_stage_safe`, which decides on a halt, so
// that one slip can't change both.
import ./joint { Joint }
import ./safety { can_move }
import ./stage { Act, Phase, Switch }
import ./state { State }
import ./transition { has_pace }

// The positions that the figure's joint at this index loops through in an act.
pub spec fn lane_of(state: State, figure: Str, act: Act, at: Int) -> [Int] {
  match act {
    :parked(pose) => if 0 <= at < pose.size { [pose[at]] } else { [] }
    :release(id) => {
      release = state.releases.row((figure, id)) else return []
      if 0 <= at < release.lanes().size { release.lanes()[at] } else { [] }
    }
  }
}

pub spec fn may_perform(state: State, figure: Str, joints: [Joint], act: Act) -> Bool {
  match act {
    :parked(pose) => pose.size == joints.size
      and every at in 0..joints.size { pose[at] == joints[at].park }
    :release(id) => state.releases.row((figure, id)) is some(release) and release.obeys(joints)
  }
}

pub spec fn may_switch(state: State, figure: Str, joints: [Joint], switch: Switch) -> Bool {
  may_perform(state, figure, joints, switch.from)
    and may_perform(state, figure, joints, switch.to)
    and every at in 0..joints.size {
      lane_of(state, figure, switch.from, at).get(switch.crossing.leave_at) is some(start)
        and lane_of(state, figure, switch.to, at).get(switch.crossing.enter_at) is some(end)
        and can_move(joints[at], start, end, switch.crossing.bridge_ticks + 1, switch.pace)
    }
}

pub spec fn may_be_in(state: State, figure: Str, joints: [Joint], phase: Phase) -> Bool {
  match phase {
    :performing(act) => may_perform(state, figure, joints, act)
    :switching(switch) => may_switch(state, figure, joints, switch)
    :halted => true
  }
}

pub spec fn are_safe(state: State, figure: Str) -> Bool {
  state.figures.row(figure) is some(limits)
    and state.stages.row(figure) is some(stage)
    and may_be_in(state, figure, limits.joints, stage.phase)
}

pub spec fn are_all_safe(state: State) -> Bool {
  every figure: Text {
    if state.figures.row(figure) is not none or state.stages.row(figure) is not none {
      are_safe(state, figure)
    }
  }
}

pub spec fn leaves_out(state: State, figure: Str, act: Act, joint: Joint) -> Bool {
  match act {
    :parked(_) => true
    :release(id) => state.releases.row((figure, id)) is some(release)
      and release.about.edition.without.has(joint.name)
  }
}

// A joint that neither act uses stays parked on the bridge, even if it's still in service.
pub spec fn spares_unused(
  state: State,
  figure: Str,
  switch: Switch,
  joint: Joint,
  bridge: [Int],
) -> Bool {
  if leaves_out(state, figure, switch.from, joint) and leaves_out(state, figure, switch.to, joint) {
    every position in bridge { position == joint.park }
  } else {
    true
  }
}

// The bridge of the joint at this index has the switch's pace, and an eased one goes only one way.
pub spec fn keeps_pace(state: State, figure: Str, switch: Switch, at: Int, bridge: [Int]) -> Bool {
  lane_of(state, figure, switch.from, at).get(switch.crossing.leave_at) is some(start)
    and lane_of(state, figure, switch.to, at).get(switch.crossing.enter_at) is some(end)
    and has_pace(start, bridge, end, switch.pace)
    and (switch.pace is :even or safety.goes_one_way(start, bridge, end))
}

// The joint at this index plays the old act, this bridge and the new act, and is never past its
// limits. `safety.every_played_tick_is_safe` spells that out tick by tick.
pub spec fn crosses_safely(
  state: State,
  figure: Str,
  switch: Switch,
  at: Int,
  joint: Joint,
  bridge: [Int],
) -> Bool {
  (from, to) = (lane_of(state, figure, switch.from, at), lane_of(state, figure, switch.to, at))
  safety.is_safe_loop(joint, from)
    and safety.is_safe_loop(joint, to)
    and bridge.size == switch.crossing.bridge_ticks
    and from.get(switch.crossing.leave_at) is some(start)
    and to.get(switch.crossing.enter_at) is some(end)
    and safety.is_safe_switch(joint, start, bridge, end)
}
