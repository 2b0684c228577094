// An edition is a show with some of its layers, and perhaps without some of the figure's joints.
import codec
import json { Json }
import sha256
import ./joint { Joint }
import ./limits { Violation }
import ./mix { Gestures, Placed }
import ./names { Name }
import ./score
import ./show { Show }

pub type NameList = List<Name>
  where it.size <= 64 and names.are_distinct(it), "must be at most 64 different names"

pub data Edition { layers: NameList, without: NameList = [] }
pub Edition is Json

pub data Rendering { cues: List<Placed>, lanes: List<List<Int>> }

pub fn render(show: Show, gestures: Gestures, joints: [Joint], edition: Edition) -> Rendering {
  claim succeeds
    == ((every name in edition.layers { show.layers.has(name) }) and every name in edition.without {
      any joint in joints { joint.name == name }
    })

  // Each joint is where the draft says at every tick, so a pinned cue's motion starts on its tick.
  claim if succeeds {
    result.lanes.size == joints.size
      and every at, joint in joints { is_lane_of(result.lanes[at], show, gestures, joint, edition) }
  }

  for name in edition.without {
    if not joints.any(joint => joint.name == name) { fail names.unknown("joint", name) }
  }

  var cues = List<Placed>()
  for done, name in edition.layers {
    invariant every cue in cues { mix.has_its_length(cue, gestures) }
    invariant every joint in joints {
      every tick in 0..show.ticks {
        mix.total_offset(cues, gestures, joint.name, tick) == edition.layers[..done].sum(
          each => score.layer_offset(show, each, gestures, joint.name, tick)
        )
      }
    }

    layer = show.layers.get(name) else fail names.unknown("layer", name)
    cues.append(mix.place(name, layer, gestures))
  }

  lanes = joints.map(joint => {
    if edition.without.has(joint.name) { return List.filled(show.ticks, Int(joint.park)) }
    mix.lane(show, cues, gestures, joint)
  })

  Rendering { cues, lanes }
}

pub spec fn is_lane_of(
  lane: [Int],
  show: Show,
  gestures: Gestures,
  joint: Joint,
  edition: Edition,
) -> Bool {
  lane.size == show.ticks and every tick in 0..lane.size {
    lane[tick]
      == if edition.without.has(joint.name) {
        joint.park
      } else {
        score.position(show, edition.layers, gestures, joint, tick)
      }
  }
}

// Changes whenever the motion or its soundtrack does, so a supervisor can publish exactly what they
// previewed.
pub fn fingerprint(show: Show, rendering: Rendering) -> Text {
  var hash = sha256.Sha256.new()
  hash.add("{show.figure} {show.soundtrack}")
  for lane in rendering.lanes { hash.add(json.encode(lane)) }
  codec.hex(hash.digest())
}

// Everything that stops an edition from being published.
pub data Problems {
  violations: List<Violation>,
  overruns: List<Placed>,      // cues that go on after the show's last tick
  missing_joints: List<Text>,  // joints that a gesture moves, and the figure doesn't have
}

pub Problems is Json

pub fn Problems.is_empty(self) -> Bool {
  @violations.is_empty() and @overruns.is_empty() and @missing_joints.is_empty()
}

pub fn problems(show: Show, gestures: Gestures, joints: [Joint], rendering: Rendering) -> Problems {
  var violations = List<Violation>(), moved = Set<Text>()
  for at, joint in joints {
    violations.append(limits.violations(joint, rendering.lanes[at]))
  }

  for cue in rendering.cues {
    for name, _ in mix.gesture_of(gestures, cue.gesture).offsets.value { moved.add(name) }
  }

  Problems {
    violations,
    overruns: rendering.cues.filter(cue => cue.end() > show.ticks),
    missing_joints: moved.difference(Set.of(joints.map<Text>(joint => joint.name))).keys(),
  }
}
