// A show as it's stored, and the index that finds the shows which use a gesture.
import server/store
import ./show { Show }

pub data Draft { revision: Int, show: Frozen<Show> }

// The store reads a long list with up to twice the room that it needs, and doesn't trim one that's
// in a Frozen. This stand-in copies the show as it's read, which leaves no room to spare, so a
// restart needs no more memory than saving did.
pub data SavedDraft { revision: Int, show: Frozen<Show> }

pub Draft is StandIn {
  fn stand_in(self) -> SavedDraft { SavedDraft { revision: @revision, show: @show } }

  fn from_stand_in(take saved: SavedDraft) -> Draft? {
    Draft { revision: saved.revision, show: Frozen.of(copy saved.show.value) }
  }
}

pub proof fn a_draft_reads_back(draft: Draft) {
  claim Draft.from_stand_in(draft.stand_in()) == draft
}

pub data DraftIndexes { gesture: store.Index<Text> }

pub DraftIndexes is store.Indexes<Text, Draft> {
  fn add_keys(edit self, _name: Text, draft: Draft) {
    claim every name: Text {
      if draft.show.gesture_names().has(name) { @gesture.has(name) }
    }

    spec used = draft.show.gesture_names().items()
    spec var done = 0
    for name in draft.show.gesture_names() {
      invariant every at in 0..min(done, used.size) { @gesture.has(used[at].key) }

      @gesture.add(name)
      spec done += 1
    }
  }
}
