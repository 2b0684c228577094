// A figure's calendar, as a supervisor plans it.
import json { Json }
import time
import ./names { Name }

// Whole seconds since 1970, in the years 0 to 9999. It's read with any offset, and written with Z.
pub type Time = distinct Int where -62_167_219_200 <= it <= 253_402_300_799

pub fn second_of(moment: Moment) -> Time {
  // `follow` and its rule both ask this, so neither would notice a season that began early.
  claim 0 <= moment.micros() - Int(result) * 1_000_000 < 1_000_000

  Time(moment.seconds())
}

pub Time is Shown {
  fn text(self) -> Text { "{time.Timestamp.of(Moment.from_seconds(Int(self)))}" }
}

pub Time is FromText {
  misfit = "must be a time in whole seconds, like 2090-10-01T00:00:00Z"

  fn read(text: Str) -> Time? {
    // This looks at the text, since parsing drops the end of a long fraction.
    if text.cut('.').1 is some(rest) and rest.get(rest.skip(0, "0")) is some('1'..='9') {
      return none
    }

    second_of(try time.parse(text))
  }
}

// Each is a release's id or "parked", and the best is first.
pub type Choices = List<Text>
  where 1 <= it.size <= 8 and Set.of(it).size == it.size, "must be 1 to 8 different releases"

pub data Season { name: Name, begins: Time, ends: Time, releases: Choices }
  where begins < ends, "must end after it begins"

pub Season is Json

// Where seasons overlap, the one that's listed first is tried first.
pub type Seasons = List<Season>
  where it.size <= 500 and names.are_distinct(it.map(season => season.name)),
    "must be at most 500 seasons with different names"

pub data Calendar { revision: Int = 0, seasons: Seasons = [] }
pub Calendar is Json

pub fn Calendar.names(self, release: Str) -> Bool {
  // The route and the rule both ask this, so neither would notice a season that it missed.
  claim result == any season in @seasons {
    any choice in season.releases { choice == release }
  }

  @seasons.any(season => season.releases.has(release))
}
