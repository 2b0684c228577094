// A gesture is a clip that any show may use, on any figure that has its joints.
import ./curve { Curves }

pub const max_gesture_ticks = 3_000

// A gesture's positions are offsets, which are added to whatever else the joint is doing.
pub type Offsets = Curves
  where 1 <= curve.length(it) <= max_gesture_ticks, "must have keys, all before tick 3000"

// `offsets` is shared, since a show reads it for each of its cues.
pub data Gesture { revision: Int, offsets: Frozen<Offsets> }

// The store reads a long list with up to twice the room that it needs, and doesn't trim one that's
// in a Frozen. This stand-in copies the offsets as they're read, which leaves no room to spare, so
// a restart needs no more memory than saving did.
pub data SavedGesture { revision: Int, offsets: Frozen<Offsets> }

pub Gesture is StandIn {
  fn stand_in(self) -> SavedGesture { SavedGesture { revision: @revision, offsets: @offsets } }

  fn from_stand_in(take saved: SavedGesture) -> Gesture? {
    Gesture { revision: saved.revision, offsets: Frozen.of(copy saved.offsets.value) }
  }
}

pub proof fn a_gesture_reads_back(gesture: Gesture) {
  claim Gesture.from_stand_in(gesture.stand_in()) == gesture
}

pub fn Gesture.length(self) -> Size {
  // It ends with its last key's tick. Both score.stet and the mixing rely on that.
  claim every _, keys in @offsets.value { keys[keys.size - 1].tick < result }
  claim any _, keys in @offsets.value { keys[keys.size - 1].tick == result - 1 }

  curve.length(@offsets.value)
}
