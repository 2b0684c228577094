// The names that people give to figures, joints, gestures, shows, layers and soundtracks.
import error

// A name can go in a URL as it is, and has only one spelling.
pub type Name = Text where is_name(it), "must be 1 to 64 lower-case letters, digits, - or _"

fn is_name(text: Str) -> Bool {
  1 <= text.size <= 64 and text.bytes.all(byte => byte is 'a'..='z' | '0'..='9' | '-' | '_')
}

pub fn are_distinct(names: [Name]) -> Bool { Set.of(names).size == names.size }

// The refusal for a request that refers to something that isn't there.
pub fn unknown(kind: Literal, name: Str) -> error.Error {
  error.with_field(error.new(422, "there's no such {kind}", code: "unknown_{kind}"), name)
}

expect Name.of("left_wing-2") is not none
expect Name.of(each("", "Wing", "left wing", "a/b", "..")) is none
