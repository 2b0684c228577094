// Combines a show's positions and gestures into one track. It doesn't look at any limit.
import json { Json }
import ./curve
import ./gesture { Gesture }
import ./joint { Joint }
import ./score
import ./show { Cue, Show }

// It has every gesture that the show uses.
pub type Gestures = Map<Text, Gesture>

// A cue, with the ticks that it takes up.
pub data Placed { layer: Text, gesture: Text, first_tick: Size, ticks: Size, pinned: Bool }
pub Placed is Json

pub fn Placed.end(self) -> Int { @first_tick + @ticks }

// Works out when each of a layer's cues plays. A pinned cue doesn't wait for the one before it, so
// the two may overlap.
pub fn place(layer: Str, cues: [Cue], gestures: Gestures) -> List<Placed> {
  claim result.size == cues.size
  claim every at in 0..cues.size { is_in_place(result, at, cues[at]) }
  claim every at in 0..cues.size { describes(result[at], layer, cues, at, gestures) }

  var placed = List<Placed>()
  for cue in cues {
    first_tick = match cue.start {
      :pinned(tick) => tick
      :after(gap) => gap + (placed.last()?.end() else 0)
    }

    ticks = gesture_of(gestures, cue.gesture).length()
    placed.push(Placed {
      layer,
      gesture: cue.gesture,
      first_tick,
      ticks,
      pinned: cue.start is :pinned(_),
    })
  }

  placed
}

// A pinned cue starts at its own tick, whatever the gestures are.
spec fn is_in_place(placed: [Placed], at: Int, cue: Cue) -> Bool {
  0 <= at < placed.size and placed[at].gesture == cue.gesture and match cue.start {
    :pinned(tick) => placed[at].first_tick == tick
    :after(gap) => placed[at].first_tick
      == gap + if at == 0 { 0 } else { placed[at - 1].first_tick + placed[at - 1].ticks }
  }
}

pub spec fn describes(
  placed: Placed,
  layer: Str,
  cues: [Cue],
  at: Int,
  gestures: Gestures,
) -> Bool {
  cues.get(at) is some(cue)
    and placed.layer == layer
    and placed.gesture == cue.gesture
    and placed.pinned == (cue.start is :pinned(_))
    and placed.first_tick == score.start_of(cues, at, gestures)
    and has_its_length(placed, gestures)
}

pub fn gesture_of(gestures: Gestures, name: Str) -> Gesture {
  gestures.get(name) else panic("a show's gestures exist")
}

pub spec fn has_its_length(cue: Placed, gestures: Gestures) -> Bool {
  cue.ticks == score.ticks_of(gestures, cue.gesture)
}

pub spec fn offset_of(cue: Placed, gestures: Gestures, joint: Str, tick: Int) -> Int {
  score.gesture_offset(gestures, cue.gesture, joint, tick - cue.first_tick)
}

// What these cues add to a joint at this tick.
pub spec fn total_offset(cues: [Placed], gestures: Gestures, joint: Str, tick: Int) -> Int {
  cues.sum(cue => offset_of(cue, gestures, joint, tick))
}

// Returns the joint's position at each tick of the show.
pub fn lane(show: Show, cues: [Placed], gestures: Gestures, joint: Joint) -> List<Int> {
  proved require every cue in cues { has_its_length(cue, gestures) }
  claim result.size == show.ticks
  claim every tick in 0..show.ticks {
    result[tick]
      == score.own_position(show, joint, tick) + total_offset(cues, gestures, joint.name, tick)
  }

  var positions = match show.positions.get(joint.name) {
    some(keys) => curve.sample(keys, show.ticks)
    none => List.filled(show.ticks, Int(joint.park))
  }

  for at, cue in cues {
    invariant every tick in 0..show.ticks {
      positions[tick]
        == score.own_position(show, joint, tick)
          + total_offset(cues[..at], gestures, joint.name, tick)
    }

    gesture = gesture_of(gestures, cue.gesture)
    if gesture.offsets.value.get(joint.name) is some(keys) {
      add_from(edit positions, cue.first_tick, curve.sample(keys, cue.ticks))
    }
  }

  positions
}

// Offsets past the end of the show are left out. A draft that has any can't be published.
fn add_from(edit positions: [Int], start: Size, offsets: [Int]) {
  claim every tick in 0..positions.size {
    positions[tick] == (old positions)[tick] + (offsets.get(tick - start) else 0)
  }

  for tick in start..min(start + offsets.size, positions.size) {
    positions[tick] += offsets[tick - start]
  }
}
