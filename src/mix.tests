import ./curve { Curve, Key }

const wing = Joint { name: "wing", min: -99, max: 99, max_speed: 99, park: 7 }

// A curve with a key at every tick, so that these tests don't depend on interpolation.
fn each_tick(positions: [i8]) -> Curve {
  List.filled_by(positions.size, tick => Key { tick, position: positions[tick] })
}

fn moves(joint: Text, offsets: [i8]) -> Gesture {
  Gesture { revision: 1, offsets: Frozen.of(Map.of_pairs([(joint, each_tick(offsets))])) }
}

fn empty_show(ticks: Int) -> Show { Show { figure: "parrot", soundtrack: "hello", ticks } }

test "a longer gesture moves the cues that follow it, as far as the next pinned one" {
  cues = [
    Cue { gesture: "wave", start: :after(1) },
    Cue { gesture: "bow", start: :after(2) },
    Cue { gesture: "bow", start: :pinned(10) },
    Cue { gesture: "bow", start: :after(0) },
  ]

  length = each(1, 5, 20)
  gestures: Gestures = Map.of_pairs([
    ("wave", moves("wing", List.filled(length, i8(1)))),
    ("bow", moves("neck", [1, 1])),
  ])

  expect place("main", cues, gestures).map(cue => Int(cue.first_tick)) == [1, 3 + length, 10, 12]
}

test "gestures add to the show's positions, or to the parked one, and to each other" {
  gestures: Gestures =
    Map.of_pairs([("wave", moves("wing", [1, 2, 3])), ("bow", moves("neck", [9]))])
  cues = place(
    "main",
    [
      Cue { gesture: "wave", start: :pinned(1) },
      Cue { gesture: "wave", start: :pinned(2) },
      Cue { gesture: "bow", start: :pinned(0) },
    ],
    gestures,
  )

  var show = empty_show(6)
  expect lane(show, cues, gestures, wing) == [7, 8, 10, 12, 10, 7]
  show.positions = Map.of_pairs([("wing", each_tick([10, 20]))])
  expect lane(show, cues, gestures, wing) == [10, 21, 23, 25, 23, 20]
}

type Clip = List<i8> where 1 <= it.size <= 6
type Few = Int where 0 <= it <= 20
data Entry { clip: Clip, is_pinned: Bool, ticks: Few }

test "a lane agrees with a tick-by-tick model" (entries: List<Entry>) {
  var gestures = Gestures(), cues = List<Cue>(), expected = List.filled(25, 7), cursor = 0
  for at, entry in entries {
    gestures["g{at}"] = moves("wing", entry.clip)
    cues.push(Cue {
      gesture: "g{at}",
      start: if entry.is_pinned { :pinned(entry.ticks) } else { :after(entry.ticks) },
    })

    cursor = if entry.is_pinned { entry.ticks } else { cursor + entry.ticks }
    for offset in entry.clip {
      if cursor < 25 { expected[cursor] += offset }
      cursor += 1
    }
  }

  expect lane(empty_show(25), place("main", cues, gestures), gestures, wing) == expected
}
