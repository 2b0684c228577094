// A figure's joints, and the limits that technicians set on them.
import json { Json }
import ./names { Name }

// Positions are whole numbers in the figure's own unit, such as tenths of a degree.
pub type Position = Int where -1_000_000 <= it <= 1_000_000

// The furthest that a joint may move from one tick to the next.
pub type Speed = Int where 1 <= it <= 2_000_000

pub data Joint {
  name: Name,
  min: Position,
  max: Position,
  max_speed: Speed,
  park: Position,
  in_service: Bool = true,
  revision: Int = 1,  // Each accepted change adds 1, even if no value differs.
} where min <= park <= max, "park must be between min and max"

pub Joint is Json

pub type Joints = List<Joint>
  where 1 <= it.size <= 64 and names.are_distinct(it.map(joint => joint.name)),
    "must be 1 to 64 joints with different names"
