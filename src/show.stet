// A show as animators draft it: its own joint positions, and layers of gestures on top of them.
import json { Json }
import ./curve { Curves, Tick, max_ticks }
import ./names { Name }

// A cue is either pinned to a tick of the soundtrack, or starts some ticks after the cue before it
// in its layer has ended. If it's the first, that counts from the start of the show.
pub type Start = pinned(Tick) | after(Tick)

pub data Cue { gesture: Name, start: Start }

pub type Layers = Map<Name, List<Cue>>
  where it.size <= 64 and it.values().sum(cues => cues.size) <= 1_000,
    "must have at most 64 layers and 1000 cues"

pub type ShowTicks = Int where 1 <= it <= max_ticks

// A joint that has no curve in `positions` rests at its parked position.
pub data Show {
  figure: Name,
  soundtrack: Name,
  ticks: ShowTicks,
  positions: Curves = Map(),
  layers: Layers = Map(),
} where curve.length(positions) <= ticks, "has a position after its last tick"

pub Show is Json

pub fn Show.gesture_names(self) -> Set<Text> {
  claim every _, cues in @layers {
    every cue in cues { result.has(cue.gesture) }
  }

  claim every name in result {
    any _, cues in @layers {
      any cue in cues { cue.gesture == name }
    }
  }

  var used = Set<Text>()
  for _, cues in @layers {
    for cue in cues { used.add(cue.gesture) }
  }

  used
}
