// A published edition. Its track is private, and this module only gives it out against limits that
// it obeys, so no route can send one that a technician's later change has made unsafe.
import server/store
import ./edition { Edition }
import ./joint { Joint }
import ./limits
import ./mix { Placed }
import ./safety { is_safe_track }

pub type Track = Frozen<List<List<Int>>>

pub data About {
  show: Text,
  soundtrack: Text,
  ticks: Int,
  edition: Edition,
  fingerprint: Text,
  published_by: Text,
  published_at: Moment,
}

pub type Release { pub readonly about: About, pub readonly cues: List<Placed>, track: Track }
pub Release is store.Row

pub fn Release.new(take about: About, take cues: List<Placed>, take track: Track) -> Release {
  Release { about, cues, track }
}

// What was published. Only a claim can read it without the check below.
pub spec fn Release.lanes(self) -> [List<Int>] { @track.value }

pub spec fn Release.obeys(self, joints: [Joint]) -> Bool {
  is_safe_track(joints, @track.value) and parks(joints, @track.value, @about.edition)
}

// Returns none if the release is suspended, because it doesn't obey these limits.
pub fn Release.track_for(self, joints: [Joint]) -> Track? {
  claim (result is not none) == @obeys(joints)
  claim if result is some(track) { track == @track }

  // The harm: a joint that's broken, or that the supervisor left out, is told to move.
  claim if result is some(track) {
    every at in 0..joints.size {
      if not joints[at].in_service or @about.edition.without.has(joints[at].name) {
        every position in track.value[at] { position == joints[at].park }
      }
    }
  }

  if not limits.allows(joints, @track.value) { return none }
  for at, joint in joints {
    is_left_out = @about.edition.without.has(joint.name)
    if is_left_out and @track.value[at].any(position => position != joint.park) { return none }
  }

  @track
}

spec fn parks(joints: [Joint], lanes: [List<Int>], edition: Edition) -> Bool {
  every at in 0..min(joints.size, lanes.size) {
    if edition.without.has(joints[at].name) {
      every position in lanes[at] { position == joints[at].park }
    }
  }
}
