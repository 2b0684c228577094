// Chooses the hold that a `resume` lifts.
import json { Json }
import ./stage { Hold, HoldKind, Stage }

// `person` is optional twice over so that a null can be refused.
pub data Lift { version: Int, hold: HoldKind, person: Text?? }
  where person is none or (person is some(some(_)) and hold is :technician),
    "person must be text, and come with the technician hold"

pub Lift is Json

spec fn may_lift(stage: Stage, lift: Lift, caller_id: Str, hold: Hold) -> Bool {
  hold.kind() == lift.hold and match (hold, lift.person) {
    (:supervisor, _) => true
    (:named(owner), some(name)) => owner.name == name
    (:named(owner), none) => owner.id == caller_id
    (:unnamed, some(_)) => false
    (:unnamed, none) => not any other in stage.holds {
      other is :named(owner) and owner.id == caller_id
    }
  }
}

// Returns none if no such hold stands.
pub fn hold_to_lift(stage: Stage, lift: Lift, caller_id: Str) -> Hold? {
  claim (result is not none) == any hold in stage.holds { may_lift(stage, lift, caller_id, hold) }
  claim if result is some(hold) {
    stage.holds.has(hold) and may_lift(stage, lift, caller_id, hold)
  }

  holders = stage.holders()
  hold: Hold = match (lift.hold, lift.person) {
    (:supervisor, _) => :supervisor
    (:technician, some(name)) => :named(try holders.first_where(holder => holder.name == name))
    (:technician, none) => match holders.first_where(holder => holder.id == caller_id) {
      some(caller) => :named(caller)
      none => :unnamed
    }
  }

  if stage.holds.has(hold) { hold } else { none }
}
