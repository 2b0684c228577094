// An edition is a show with some of its layers, and perhaps without some of the figure's joints.
import codec
import json { Json }
import sha256
import ./joint { Joint }
import ./limits { Violation }
import ./mix { Gestures, Placed }
import ./names { Name }
import ./safety { is_safe_loop }
import ./score
import ./show { Show }

pub type NameList = List<Name>
  where it.size <= 64 and names.are_distinct(it), "must be at most 64 different names"

pub data Edition { layers: NameList, without: NameList = [] }
pub Edition is Json

pub data Rendering { cues: List<Placed>, lanes: List<List<Int>> }

pub fn render(show: Show, gestures: Gestures, joints: [Joint], edition: Edition) -> Rendering {
  claim succeeds
    == ((every name in edition.layers { show.layers.has(name) }) and every name in edition.without {
      any joint in joints { joint.name == name }
    })

  // Each joint is where the draft says at every tick, so a pinned cue's motion starts on its tick.
  claim if succeeds {
    result.lanes.size == joints.size
      and every at, joint in joints { is_lane_of(result.lanes[at], show, gestures, joint, edition) }
  }

  // It lists the cues of these layers, each with the ticks at which it's mixed in, and no others.
  claim if succeeds {
    every name in edition.layers { lists_layer(result.cues, show, name, gestures) }
  }

  claim if succeeds {
    every cue in result.cues {
      edition.layers.has(cue.layer) and is_in_draft(cue, show, gestures)
    }
  }

  for name in edition.without {
    if not joints.any(joint => joint.name == name) { fail names.unknown("joint", name) }
  }

  var cues = List<Placed>()
  for done, name in edition.layers {
    invariant every cue in cues { mix.has_its_length(cue, gestures) }
    invariant every earlier in 0..done {
      lists_layer(cues, show, edition.layers[earlier], gestures)
    }

    invariant every cue in cues {
      edition.layers.has(cue.layer) and is_in_draft(cue, show, gestures)
    }

    invariant every joint in joints {
      every tick in 0..show.ticks {
        mix.total_offset(cues, gestures, joint.name, tick) == edition.layers[..done].sum(
          each => score.layer_offset(show, each, gestures, joint.name, tick)
        )
      }
    }

    layer = show.layers.get(name) else fail names.unknown("layer", name)
    cues.append(mix.place(name, layer, gestures))
  }

  lanes = joints.map(joint => {
    if edition.without.has(joint.name) { return List.filled(show.ticks, Int(joint.park)) }
    mix.lane(show, cues, gestures, joint)
  })

  Rendering { cues, lanes }
}

pub spec fn is_lane_of(
  lane: [Int],
  show: Show,
  gestures: Gestures,
  joint: Joint,
  edition: Edition,
) -> Bool {
  lane.size == show.ticks and every tick in 0..lane.size {
    lane[tick]
      == if edition.without.has(joint.name) {
        joint.park
      } else {
        score.position(show, edition.layers, gestures, joint, tick)
      }
  }
}

spec fn lists_layer(listed: [Placed], show: Show, layer: Str, gestures: Gestures) -> Bool {
  show.layers.get(layer) is some(cues) and every at in 0..cues.size {
    any cue in listed { mix.describes(cue, layer, cues, at, gestures) }
  }
}

spec fn is_in_draft(cue: Placed, show: Show, gestures: Gestures) -> Bool {
  show.layers.get(cue.layer) is some(cues)
    and any at in 0..cues.size { mix.describes(cue, cue.layer, cues, at, gestures) }
}

// Changes whenever the motion or its soundtrack does, so a supervisor can publish exactly what they
// previewed.
pub fn fingerprint(show: Show, rendering: Rendering) -> Text {
  var hash = sha256.Sha256.new()
  hash.add("{show.figure} {show.soundtrack}")
  for lane in rendering.lanes { hash.add(json.encode(lane)) }
  codec.hex(hash.digest())
}

// Everything that stops an edition from being published.
pub data Problems {
  violations: List<Violation>,
  overruns: List<Placed>,      // cues that go on after the show's last tick
  missing_joints: List<Text>,  // joints that a gesture moves, and the figure doesn't have
}

pub Problems is Json

pub fn Problems.is_empty(self) -> Bool {
  @violations.is_empty() and @overruns.is_empty() and @missing_joints.is_empty()
}

// Every joint is safe, and no part of any cue is left out of the track.
pub spec fn is_publishable(
  show: Show,
  gestures: Gestures,
  joints: [Joint],
  rendering: Rendering,
) -> Bool {
  (every at, joint in joints {
    rendering.lanes.get(at) is some(lane) and is_safe_loop(joint, lane)
  })
    and (every cue in rendering.cues { cue.first_tick + cue.ticks <= show.ticks })
    and every cue in rendering.cues {
      every name: Text {
        if score.moves(gestures, cue.gesture, name) {
          any joint in joints { joint.name == name }
        }
      }
    }
}

pub fn problems(show: Show, gestures: Gestures, joints: [Joint], rendering: Rendering) -> Problems {
  claim result.is_empty() == is_publishable(show, gestures, joints, rendering)

  var violations = List<Violation>()
  for at, joint in joints {
    violations.append(limits.violations(joint, rendering.lanes[at]))
  }

  moved = moved_joints(rendering.cues, gestures)
  Problems {
    violations,
    overruns: rendering.cues.filter(cue => cue.end() > show.ticks),
    missing_joints: moved.difference(Set.of(joints.map<Text>(joint => joint.name))).keys(),
  }
}

fn moved_joints(cues: [Placed], gestures: Gestures) -> Set<Text> {
  claim every name: Text {
    result.has(name) == any cue in cues { score.moves(gestures, cue.gesture, name) }
  }

  var moved = Set<Text>()
  for cue in cues {
    for name, _ in mix.gesture_of(gestures, cue.gesture).offsets.value { moved.add(name) }
  }

  moved
}
