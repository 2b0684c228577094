// Works out what a figure's calendar says should be on stage.
import ./agenda
import ./joint { Joint }
import ./season { Season, Time }
import ./stage { parked_name }
import ./state { State }

// `release` is an id or "parked". There's no season if none has anything to play.
pub data Due { season: Text?, release: Text }

// Whether each release that's been tried can play. Finding out goes through every tick of its
// track, and hundreds of seasons may name it.
type Tried = Map<Text, Bool>

spec fn is_right(tried: Tried, state: State, figure: Str, joints: [Joint]) -> Bool {
  every id, plays in tried { plays == agenda.can_play(state, figure, joints, id) }
}

fn can_play(state: State, figure: Str, joints: [Joint], choice: Str, edit tried: Tried) -> Bool {
  proved require is_right(tried, state, figure, joints)
  claim is_right(tried, state, figure, joints)
  claim result == agenda.can_play(state, figure, joints, choice)

  if choice == parked_name { return true }
  if tried.get(choice) is some(plays) { return plays }
  plays = state.track_of(figure, joints, :release(choice)) is not none
  tried[choice] = plays
  plays
}

fn find(state: State, figure: Str, joints: [Joint], time: Time, edit tried: Tried) -> Due {
  proved require is_right(tried, state, figure, joints)
  claim is_right(tried, state, figure, joints)
  claim agenda.is_due(state, figure, joints, time, result)

  if state.calendars.get(figure) is some(calendar) {
    for season in calendar.seasons {
      if not season.begins <= time < season.ends { continue }
      for choice in season.releases {
        if can_play(state, figure, joints, choice, edit tried) {
          return Due { season: season.name, release: choice }
        }
      }
    }
  }

  Due { season: none, release: parked_name }
}

pub fn at(state: State, figure: Str, joints: [Joint], time: Time) -> Due {
  claim agenda.is_due(state, figure, joints, time, result)

  var tried = Tried()
  find(state, figure, joints, time, edit tried)
}

// Returns the first time after this one at which a season begins or ends, or else `limit`.
fn next_change(seasons: [Season], time: Time, limit: Time) -> Time {
  require time < limit
  claim time < result <= limit
  claim every season in seasons {
    not time < season.begins < result and not time < season.ends < result
  }

  var next = limit
  for season in seasons {
    if time < season.begins < next { next = season.begins }
    if time < season.ends < next { next = season.ends }
  }

  next
}

pub data Stretch { begins: Time, ends: Time, due: Due }

pub fn plan(state: State, figure: Str, joints: [Joint], begins: Time, ends: Time) -> List<Stretch> {
  require begins < ends

  // The stretches cover exactly the period, in order, and no two neighbors could be merged.
  claim result.first()?.begins == begins and result.last()?.ends == ends
  claim every stretch in result { stretch.begins < stretch.ends }
  claim every next in 1..result.size {
    result[next - 1].ends == result[next].begins and result[next - 1].due != result[next].due
  }

  claim every stretch in result {
    every time: Time {
      if stretch.begins <= time < stretch.ends {
        agenda.is_due(state, figure, joints, time, stretch.due)
      }
    }
  }

  seasons = state.calendar_of(figure).seasons
  var stretches = List<Stretch>(), tried = Tried(), from = begins
  while from < ends {
    due = find(state, figure, joints, from, edit tried)
    until = next_change(seasons, from, ends)
    if stretches.last()?.due == due {
      stretches[stretches.size - 1].ends = until
    } else {
      stretches.push(Stretch { begins: from, ends: until, due })
    }

    from = until
  }

  stretches
}
