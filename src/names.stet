// The names that people give to figures, joints, gestures, shows, layers and cues.

// A name can go in a URL as it is, and has only one spelling.
pub type Name = Text where is_name(it), "must be 1 to 64 lower-case letters, digits, - or _"

fn is_name(text: Str) -> Bool {
  1 <= text.size <= 64 and text.bytes.all(byte => byte is 'a'..='z' | '0'..='9' | '-' | '_')
}

pub fn are_distinct(names: [Name]) -> Bool { Set.of(names).size == names.size }

expect Name.of("left_wing-2") is not none
expect Name.of(each("", "Wing", "left wing", "a/b", "..")) is none
