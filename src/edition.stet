// An edition is a show with some of its layers, and perhaps without some of the figure's joints.
import codec
import json { Json }
import sha256
import ./joint { Joint }
import ./limits { Violation }
import ./mix { Gestures, Placed }
import ./names { Name }
import ./show { Show }

pub type NameList = List<Name>
  where it.size <= 64 and names.are_distinct(it), "must be at most 64 different names"

pub data Edition { layers: NameList, without: NameList = [] }
pub Edition is Json

pub data Rendering { cues: List<Placed>, lanes: List<List<Int>> }

pub fn render(show: Show, gestures: Gestures, joints: [Joint], edition: Edition) -> Rendering {
  for name in edition.without {
    if not joints.any(joint => joint.name == name) { fail names.unknown("joint", name) }
  }

  var cues = List<Placed>()
  for name in edition.layers {
    layer = show.layers.get(name) else fail names.unknown("layer", name)
    cues.append(mix.place(name, layer, gestures))
  }

  lanes = joints.map(joint => {
    if edition.without.has(joint.name) { return List.filled(show.ticks, Int(joint.park)) }
    mix.lane(show, cues, gestures, joint)
  })

  Rendering { cues, lanes }
}

// Changes whenever the motion or its soundtrack does, so a supervisor can publish exactly what they
// previewed.
pub fn fingerprint(show: Show, rendering: Rendering) -> Text {
  var hash = sha256.Sha256.new()
  hash.add("{show.figure} {show.soundtrack}")
  for lane in rendering.lanes { hash.add(json.encode(lane)) }
  codec.hex(hash.digest())
}

// Everything that stops an edition from being published.
pub data Problems {
  violations: List<Violation>,
  overruns: List<Placed>,      // cues that go on after the show's last tick
  missing_joints: List<Text>,  // joints that a gesture moves, and the figure doesn't have
}

pub Problems is Json

pub fn Problems.is_empty(self) -> Bool {
  @violations.is_empty() and @overruns.is_empty() and @missing_joints.is_empty()
}

pub fn problems(show: Show, gestures: Gestures, joints: [Joint], rendering: Rendering) -> Problems {
  var violations = List<Violation>(), moved = Set<Text>()
  for at, joint in joints {
    violations.append(limits.violations(joint, rendering.lanes[at]))
  }

  for cue in rendering.cues {
    for name, _ in mix.gesture_of(gestures, cue.gesture).offsets.value { moved.add(name) }
  }

  Problems {
    violations,
    overruns: rendering.cues.filter(cue => cue.end() > show.ticks),
    missing_joints: moved.difference(Set.of(joints.map<Text>(joint => joint.name))).keys(),
  }
}
