// Works out what a figure's calendar says should be on stage.
import ./agenda
import ./joint { Joint }
import ./safety
import ./season { Season, Time }
import ./stage { parked_name }
import ./state { State }

// `release` is an id or "parked". There's no season if none has anything to play.
pub data Due { season: Text?, release: Text }

// Whether each release that's been tried can play. Finding out goes through every tick of its
// track, and hundreds of seasons may name it.
type Tried = Map<Text, Bool>

spec fn is_right(tried: Tried, state: State, figure: Str, joints: [Joint]) -> Bool {
  every id, plays in tried { plays == agenda.can_play(state, figure, joints, id) }
}

fn can_play(state: State, figure: Str, joints: [Joint], choice: Str, edit tried: Tried) -> Bool {
  proved require is_right(tried, state, figure, joints)
  claim is_right(tried, state, figure, joints)
  claim result == agenda.can_play(state, figure, joints, choice)

  if choice == parked_name { return true }
  if tried.get(choice) is some(plays) { return plays }
  plays = state.track_of(figure, joints, :release(choice)) is not none
  tried[choice] = plays
  plays
}

fn find(state: State, figure: Str, joints: [Joint], time: Time, edit tried: Tried) -> Due {
  proved require is_right(tried, state, figure, joints)
  claim is_right(tried, state, figure, joints)
  claim agenda.is_due(state, figure, joints, time, result)

  if state.calendars.get(figure) is some(calendar) {
    for done, season in calendar.seasons {
      invariant every earlier in 0..done {
        agenda.is_passed_over(state, figure, joints, calendar.seasons[earlier], time)
      }

      if not season.begins <= time < season.ends { continue }
      for rank, choice in season.releases {
        invariant every better in 0..rank {
          not agenda.can_play(state, figure, joints, season.releases[better])
        }

        if can_play(state, figure, joints, choice, edit tried) {
          return Due { season: season.name, release: choice }
        }
      }
    }
  }

  Due { season: none, release: parked_name }
}

pub fn at(state: State, figure: Str, joints: [Joint], time: Time) -> Due {
  claim agenda.is_due(state, figure, joints, time, result)

  // The harm: a figure is sent to a track that would break it, or stands idle without being told to
  // while a season has something that it could play.
  claim result.release == parked_name
    or (state.releases.row((figure, result.release)) is some(release)
      and safety.is_safe_track(joints, release.lanes()))

  claim if result.release == parked_name {
    every season in agenda.seasons_of(state, figure) {
      if agenda.covers(season, time)
          and season.releases.any(id => agenda.can_play(state, figure, joints, id)) {
        any closure in agenda.seasons_of(state, figure) {
          agenda.covers(closure, time) and closure.releases.has(parked_name)
        }
      }
    }
  }

  var tried = Tried()
  find(state, figure, joints, time, edit tried)
}

// Returns the first time after this one at which a season begins or ends, or else `limit`.
fn next_change(seasons: [Season], time: Time, limit: Time) -> Time {
  require time < limit
  claim time < result <= limit
  claim every season in seasons {
    not time < season.begins < result and not time < season.ends < result
  }

  var next = limit
  for season in seasons {
    if time < season.begins < next { next = season.begins }
    if time < season.ends < next { next = season.ends }
  }

  next
}

pub data Stretch { begins: Time, ends: Time, due: Due }

spec fn are_in_order(stretches: [Stretch]) -> Bool {
  (every stretch in stretches { stretch.begins < stretch.ends })
    and every next in 1..stretches.size {
      stretches[next - 1].ends == stretches[next].begins
        and stretches[next - 1].due != stretches[next].due
    }
}

spec fn is_due_throughout(state: State, figure: Str, joints: [Joint], stretch: Stretch) -> Bool {
  every time: Time {
    if stretch.begins <= time < stretch.ends {
      agenda.is_due(state, figure, joints, time, stretch.due)
    }
  }
}

pub fn plan(state: State, figure: Str, joints: [Joint], begins: Time, ends: Time) -> List<Stretch> {
  require begins < ends

  // The stretches cover exactly the period, in order, and no two neighbors could be merged.
  claim result.first()?.begins == begins and result.last()?.ends == ends
  claim are_in_order(result)
  claim every stretch in result { is_due_throughout(state, figure, joints, stretch) }

  seasons = state.calendar_of(figure).seasons
  var stretches = List<Stretch>(), tried = Tried(), from = begins
  while from < ends {
    invariant from <= ends and from == (stretches.last()?.ends else begins)
    invariant (stretches.first()?.begins else begins) == begins and are_in_order(stretches)

    due = find(state, figure, joints, from, edit tried)
    until = next_change(seasons, from, ends)

    // The same seasons cover every time until then, so the same thing is due.
    prove is_due_throughout(state, figure, joints, Stretch { begins: from, ends: until, due })
    if stretches.last()?.due == due {
      stretches[stretches.size - 1].ends = until
    } else {
      stretches.push(Stretch { begins: from, ends: until, due })
    }

    from = until
  }

  stretches
}
