// What's due, in the supervisor's words. Only claims use this module. It's kept apart from
// src/due.stet, which works that out, so that one slip can't change both.
import ./due { Due }
import ./joint { Joint }
import ./season { Season, Time }
import ./state { State }

pub spec fn seasons_of(state: State, figure: Str) -> [Season] {
  if state.calendars.row(figure) is some(calendar) { calendar.seasons } else { [] }
}

// It's "parked", or a release that isn't suspended under these limits.
pub spec fn can_play(state: State, figure: Str, joints: [Joint], choice: Str) -> Bool {
  choice == "parked"
    or (state.releases.row((figure, choice)) is some(release) and release.obeys(joints))
}

pub spec fn covers(season: Season, time: Time) -> Bool { season.begins <= time < season.ends }

pub spec fn is_passed_over(
  state: State,
  figure: Str,
  joints: [Joint],
  season: Season,
  time: Time,
) -> Bool {
  not covers(season, time)
    or every choice in season.releases { not can_play(state, figure, joints, choice) }
}

pub spec fn is_first_choice(
  state: State,
  figure: Str,
  joints: [Joint],
  season: Season,
  choice: Str,
) -> Bool {
  can_play(state, figure, joints, choice) and any rank in 0..season.releases.size {
    season.releases[rank] == choice
      and every better in 0..rank { not can_play(state, figure, joints, season.releases[better]) }
  }
}

pub spec fn is_due(state: State, figure: Str, joints: [Joint], time: Time, due: Due) -> Bool {
  seasons = seasons_of(state, figure)
  match due.season {
    some(name) => any at in 0..seasons.size {
      seasons[at].name == name
        and covers(seasons[at], time)
        and is_first_choice(state, figure, joints, seasons[at], due.release)
        and every earlier in 0..at {
          is_passed_over(state, figure, joints, seasons[earlier], time)
        }
    }
    none => due.release == "parked"
      and every season in seasons { is_passed_over(state, figure, joints, season, time) }
  }
}

// The harm: the plan promises one thing, and `follow` does another.
pub proof fn only_one_is_due(
  state: State,
  figure: Str,
  joints: [Joint],
  time: Time,
  planned: Due,
  followed: Due,
) {
  require is_due(state, figure, joints, time, planned)
  require is_due(state, figure, joints, time, followed)
  claim planned == followed
}
