// What a figure is doing, as far as the service knows.
import json { Json }
import server/store
import ./curve { Pace }
import ./transition { Crossing }

// Standing parked is a track of one tick. It keeps its pose, since the figure doesn't move just
// because a technician chooses another parked position.
pub type Act = parked(List<Int>) | release(Text)

// Requests, replies and seasons name an act by its release's id, or by this.
pub const parked_name = "parked"

pub fn name_of(act: Act) -> Text {
  match act {
    :parked(_) => parked_name
    :release(id) => id
  }
}

// A switch can't be called off or replaced, since the operator may have begun it. It ends when they
// confirm it.
pub data Switch { from: Act, to: Act, crossing: Crossing, pace: Pace = :even }

// A figure is halted when what it was doing is no longer safe. Its pose is then unknown.
pub type Phase = performing(Act) | switching(Switch) | halted

// A technician who has placed a hold. A name can be given to someone new once its owner is removed,
// but a member's id can't.
pub data Holder { id: Text, name: Text }

// A hold keeps the calendar from undoing a supervisor's choice, or anyone from starting a figure
// that a technician has their hands in. An `unnamed` one is a technician's from before they had
// names.
pub type Hold = supervisor | named(Holder) | unnamed
pub Hold is store.Row { unnamed as "technician" }

// Requests and replies call a hold by its kind. Replies list them in this order, which is
// alphabetical.
pub type HoldKind = supervisor | technician
pub HoldKind is Json

pub fn Hold.kind(self) -> HoldKind {
  // The routes and the rules both ask this, so they'd agree on a wrong answer.
  claim (result is :supervisor) == (self is :supervisor)

  match self {
    :supervisor => :supervisor
    :named(_) | :unnamed => :technician
  }
}

// A request that changes the phase or the holds names the version that it saw.
pub data Stage { version: Int, phase: Phase, holds: Set<Hold> = Set() }

pub fn Stage.enter(edit self, take phase: Phase) {
  @version += 1
  @phase = phase
}

pub fn Stage.has_hold(self, kind: HoldKind) -> Bool {
  // The same goes for this.
  claim result == any hold in @holds { hold.kind() == kind }

  @holds.any(hold => hold.kind() == kind)
}

// The technicians who have a hold, in the order that they placed them.
pub fn Stage.holders(self) -> List<Holder> {
  @holds.filter_map(hold => if hold is :named(holder) { holder } else { none })
}
