// What a draft means: where each joint is to be at each tick. Only claims use this module. It reads
// the draft alone, and is kept apart from mix.stet so that one slip can't change both.
import ./curve { position_at }
import ./joint { Joint }
import ./mix { Gestures }
import ./names { Name }
import ./show { Cue, Show }

pub spec fn ticks_of(gestures: Gestures, name: Str) -> Int {
  if gestures.get(name) is some(gesture) { gesture.length() } else { 0 }
}

// The tick at which a layer's cue starts. For a pinned cue, the gestures don't come into it.
pub spec fn start_of(cues: [Cue], at: Int, gestures: Gestures) -> Int {
  decreases at

  if not 0 <= at < cues.size { return 0 }
  match cues[at].start {
    :pinned(tick) => tick
    :after(gap) => if at == 0 {
      gap
    } else {
      start_of(cues, at - 1, gestures) + ticks_of(gestures, cues[at - 1].gesture) + gap
    }
  }
}

// What a gesture adds to a joint, `elapsed` ticks after it starts.
pub spec fn gesture_offset(gestures: Gestures, name: Str, joint: Str, elapsed: Int) -> Int {
  gesture = gestures.get(name) else return 0
  keys = gesture.offsets.value.get(joint) else return 0
  if 0 <= elapsed < ticks_of(gestures, name) { position_at(keys, elapsed) } else { 0 }
}

pub spec fn cue_offset(cues: [Cue], at: Int, gestures: Gestures, joint: Str, tick: Int) -> Int {
  cue = cues.get(at) else return 0
  gesture_offset(gestures, cue.gesture, joint, tick - start_of(cues, at, gestures))
}

pub spec fn layer_offset(show: Show, layer: Str, gestures: Gestures, joint: Str, tick: Int) -> Int {
  cues = show.layers.get(layer) else return 0
  range_list(0, cues.size).sum(at => cue_offset(cues, at, gestures, joint, tick))
}

// Where the joint is with no layers.
pub spec fn own_position(show: Show, joint: Joint, tick: Int) -> Int {
  if show.positions.get(joint.name) is some(keys) { position_at(keys, tick) } else { joint.park }
}

pub spec fn position(
  show: Show,
  layers: [Name],
  gestures: Gestures,
  joint: Joint,
  tick: Int,
) -> Int {
  own_position(show, joint, tick)
    + layers.sum(layer => layer_offset(show, layer, gestures, joint.name, tick))
}

// The harm: a pose in a pinned cue misses its moment in the soundtrack, whatever the other gestures
// are and wherever the cue is in its layer.
pub proof fn pinned_key_is_on_time(cues: [Cue], at: Int, gestures: Gestures, joint: Str, key: Int) {
  claim if cues.get(at) is some(cue)
      and cue.start is :pinned(pin)
      and gestures.get(cue.gesture) is some(gesture)
      and gesture.offsets.value.get(joint) is some(keys)
      and 0 <= key < keys.size {
    cue_offset(cues, at, gestures, joint, pin + keys[key].tick) == keys[key].position
  }

  if cues.get(at) is some(cue)
      and gestures.get(cue.gesture) is some(gesture)
      and gesture.offsets.value.get(joint) is some(keys)
      and 0 <= key < keys.size {
    curve.every_key_is_hit(keys, key)
  }
}

pub spec fn moves(gestures: Gestures, name: Str, joint: Str) -> Bool {
  gestures.get(name) is some(gesture) and gesture.offsets.value.has(joint)
}

// The harm: an animator adjusts the wave, and a beak whose cues are all pinned falls out of time
// with the song.
pub proof fn adjusting_leaves_pinned_motion(
  show: Show,
  layers: [Name],
  before: Gestures,
  after: Gestures,
  joint: Joint,
  tick: Int,
) {
  require every _, cues in show.layers {
    every cue in cues {
      if moves(before, cue.gesture, joint.name) or moves(after, cue.gesture, joint.name) {
        cue.start is :pinned(_) and identical(before.get(cue.gesture), after.get(cue.gesture))
      }
    }
  }

  claim position(show, layers, before, joint, tick) == position(show, layers, after, joint, tick)
}
