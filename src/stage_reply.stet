// How a stage is shown to those who read it or change it.
import error
import json { Json }
import server/http { Response }
import ./orders
import ./stage { HoldKind, name_of, Phase, Switch }
import ./state { Lanes, State }
import ./transition { Crossing }

type Status = parked | playing | switching | halted
data SwitchReply { from: Text, to: Text, crossing: Crossing, bridge: Lanes }

data StageReply is Json {
  version: Int,
  status: Status,
  release: Text?,
  switch: SwitchReply?,
  holds: List<HoldKind>,
  held_by: List<Text>,
}

pub fn describe(state: State, figure: Str) -> Response {
  stage = error.found(state.stages.get(figure))
  http.json_of(200, StageReply {
    version: stage.version,
    status: status_of(stage.phase),
    release: if stage.phase is :performing(:release(id)) { id } else { none },
    switch: if stage.phase is :switching(it) { describe_switch(state, figure, it) } else { none },
    holds: HoldKind.all.filter(kind => stage.has_hold(kind)),
    held_by: stage.holders().map(holder => holder.name).sorted(),
  })
}

fn status_of(phase: Phase) -> Status {
  match phase {
    :performing(:parked(_)) => :parked
    :performing(:release(_)) => :playing
    :switching(_) => :switching
    :halted => :halted
  }
}

fn describe_switch(state: State, name: Str, switch: Switch) -> SwitchReply {
  claim if succeeds { result.crossing == switch.crossing }

  // The harm: a joint looks up its own name in the reply, and is sent past its limits.
  claim if succeeds {
    state.figures.row(name) is some(figure)
      and result.bridge.size == figure.joints.size
      and every at, joint in figure.joints {
        result.bridge.get(joint.name) is some(bridge)
          and orders.crosses_safely(state, name, switch, at, joint, bridge)
          and orders.spares_unused(state, name, switch, joint, bridge)
          and orders.keeps_pace(state, name, switch, at, bridge)
      }
  }

  figure = error.found(state.figures.get(name))
  bridges = state.bridges_of(name, figure.joints, switch) else panic("what's on stage is safe")
  SwitchReply {
    from: name_of(switch.from),
    to: name_of(switch.to),
    crossing: switch.crossing,
    bridge: figure.name_lanes(bridges),
  }
}
