// What the routes that replace a draft or a calendar have in common.
import error
import format
import json { Json }
import server/http

// A write names the revision that it replaces, or 0 if it expects none, so that two people can't
// overwrite each other.
pub data Replaces { revision: Int = 0 }
pub Replaces is http.Query
pub const replaces_names = format.names_of<Replaces, http.InQuery>()

// Nothing that's saved has revision 0, so a write that names it either adds a row or is stale. That
// can be told before the row is read.
pub fn Replaces.is_for_new(self) -> Bool { @revision == 0 }

pub fn check_revision(current: Int?, replaces: Replaces) {
  claim succeeds == (current == replaces.revision or (current is none and replaces.revision == 0))

  if replaces.revision != (current else 0) {
    fail error.conflict("the current revision is {current else 0}", code: "stale")
  }
}

// The reply to such a write.
pub data Saved { revision: Int }
pub Saved is Json
