import random
import ./leave { Absence, BusyTime, Leave }
import ./samples { away, busy_time, by_hand, cover, hour, hours, naming, quiet }

fn writes_for(
  schedule: Schedule,
  take absences: List<Absence>,
  take busy: List<BusyTime> = [],
  cap: Duration? = none,
) -> List<Write> {
  writes(schedule, Leave { absences, busy }, hours(0, 144), 0s, cap.map(limit => Cap { limit }))
}

test "new cover is one override, however many slots it fills" {
  expect writes_for(quiet(), [away("ann", 0, 72), away("eve", 24, 48)])
    == [:add(cover(:primary, "cat", 0, 72))]
}

test "cover for canceled leave is removed, apart from what has been served" {
  expect writes_for(quiet([cover(:primary, "cat", 0, 72)]), []) == [:remove(0)]
  expect writes_for(quiet([cover(:primary, "cat", -5, 72)]), []) == [:cut(0, hours(-5, 0))]
  expect writes_for(quiet([cover(:primary, "cat", -5, 0)]), []).is_empty()
}

test "the end of a cover is copied before its middle is cut out" {
  expect writes_for(quiet([cover(:primary, "cat", 0, 72)]), [
    away("ann", 0, 24),
    away("ann", 48, 72),
  ]) == [:add(cover(:primary, "cat", 48, 72)), :cut(0, hours(0, 24))]
}

test "a replacement goes in before the old cover comes out" {
  expect writes_for(quiet([cover(:primary, "cat", 0, 72)]), [
    away("ann", 0, 72),
    away("cat", 0, 72),
  ]) == [:add(cover(:primary, "dan", 0, 72)), :remove(0)]
}

test "cover is cut away from under an override entered by hand" {
  schedule = quiet([cover(:primary, "cat", 0, 72), by_hand(:primary, "eve", 48, 99)])
  expect writes_for(schedule, [away("ann", 0, 72)]) == [:cut(0, hours(0, 48))]
}

test "hidden cover is removed before the cover that hides it" {
  schedule = quiet([cover(:primary, "bob", 0, 24), cover(:primary, "cat", 0, 24)])
  expect writes_for(schedule, []) == [:remove(0), :remove(0)]
}

test "whoever is moving to the other role leaves their own first" {
  ann_is_backup = quiet([cover(:primary, "cat", 0, 24), cover(:backup, "ann", 0, 24)])
  expect writes_for(ann_is_backup, []) == [:remove(1), :remove(0)]
  bob_is_primary = quiet([cover(:backup, "cat", 0, 24), cover(:primary, "bob", 0, 24)])
  expect writes_for(bob_is_primary, []) == [:remove(1), :remove(0)]
}

test "two people swap roles by way of a third, or not at all" {
  swapped = quiet([cover(:primary, "bob", 0, 24), cover(:backup, "ann", 0, 24)])
  expect writes_for(swapped, [away("cat", 0, 24)])
    == [:add(cover(:backup, "dan", 0, 24)), :remove(0), :remove(0), :remove(0)]
  expect writes_for(swapped, ["cat", "dan", "eve"].map(name => away(name, 0, 24))).is_empty()
}

test "someone who is busy doesn't stand in" {
  swapped = quiet([cover(:primary, "bob", 0, 24), cover(:backup, "ann", 0, 24)])
  expect writes_for(swapped, [], busy: [busy_time("cat", 0, 24)])[0]
    == :add(cover(:backup, "dan", 0, 24))
  expect writes_for(swapped, [], busy: ["cat", "dan", "eve"].map(name => busy_time(name, 0, 24)))
    .is_empty()
}

test "cover that stays with someone who is busy still counts toward their hours" {
  busy = ["cat", "dan", "eve"].map(name => busy_time(name, 48, 72))
  expect writes_for(
    quiet([cover(:primary, "cat", 48, 72)]),
    [away("ann", 0, 24), away("ann", 48, 72)],
    busy,
  ) == [:add(cover(:primary, "dan", 0, 24))]
}

// ## Under a cap

test "cover that's no longer needed leaves room, and cover that has to stay doesn't" {
  schedule = quiet([cover(:primary, "cat", 48, 72)])
  leave = [away("ann", 0, 24), away("dan", 0, 99), away("eve", 0, 99)]
  expect writes_for(schedule, copy leave, cap: 24h)
    == [:remove(0), :add(cover(:primary, "cat", 0, 24))]
  expect writes_for(schedule, leave + [away("ann", 48, 72)], [busy_time("cat", 48, 72)], 24h)
    .is_empty()
}

test "room that's left by passing cover on is used before the pager falls back" {
  schedule = quiet([cover(:primary, "eve", 0, 24), cover(:primary, "cat", 48, 72)])
  leave = [away("ann", 0, 24), away("ann", 48, 72), away("dan", 0, 24), away("eve", 0, 99)]
  expect writes_for(schedule, copy leave, [busy_time("cat", 48, 72)], 24h) == [
    :add(cover(:primary, "dan", 48, 72)),
    :add(cover(:primary, "cat", 0, 24)),
    :remove(0),
    :remove(0),
  ]
}

test "stand-ins share a swap that's longer than the cap, and those at the cap don't stand in" {
  swapped = [cover(:primary, "bob", 0, 24), cover(:backup, "ann", 0, 24)]
  served = [
    cover(:primary, "cat", -12, 0),
    cover(:primary, "dan", -24, -12),
    cover(:backup, "eve", -12, 0),
  ]
  expect writes_for(quiet(swapped + served[..1]), [], cap: 12h)[..2]
    == [:add(cover(:backup, "dan", 0, 12)), :add(cover(:backup, "eve", 12, 24))]
  expect writes_for(quiet(swapped[..] + served), [], cap: 12h).is_empty()
}

// ## Named substitutes

test "cover that has begun passes to the named person from this minute" {
  expect writes_for(quiet([cover(:primary, "cat", -5, 24)]), [naming("eve", away("ann", -5, 24))])
    == [:add(cover(:primary, "eve", 0, 24)), :cut(0, hours(-5, 0))]
}

test "two people who are named for each other's role swap by way of a third, or not at all" {
  schedule = quiet([cover(:primary, "dan", 0, 24), cover(:backup, "eve", 0, 24)])
  leave = [naming("eve", away("ann", 0, 24)), naming("dan", away("bob", 0, 24))]
  cap = each<Duration?>(none, 24h)
  expect writes_for(schedule, copy leave, [], cap).filter(write => write is :add(_)) == [
    :add(cover(:backup, "cat", 0, 24)),
    :add(cover(:primary, "eve", 0, 24)),
    :add(cover(:backup, "dan", 0, 24)),
  ]
  expect writes_for(schedule, copy leave, [busy_time("cat", 0, 24)], cap).is_empty()
}

test "the named person takes only what the cap allows, and the holder keeps the rest" {
  schedule = quiet([cover(:primary, "cat", 0, 24), cover(:backup, "eve", 48, 62)])
  expect writes_for(schedule, [naming("eve", away("ann", 0, 24)), away("bob", 48, 62)], cap: 20h)
    == [:add(cover(:primary, "eve", 0, 6)), :cut(0, hours(6, 24))]
}

test "room goes to named cover before other new cover" {
  others = [away("bob", 0, 24), away("dan", 0, 99), away("eve", 0, 99)]
  expect writes_for(quiet(), others + [naming("cat", away("bob", 48, 72))], cap: 24h)
    == [:add(cover(:backup, "cat", 48, 72))]
}

test "two people at the cap trade the hours that each is named for" {
  schedule = quiet([cover(:primary, "cat", 0, 24), cover(:primary, "dan", 48, 72)])
  leave = [naming("dan", away("ann", 0, 24)), naming("cat", away("ann", 48, 72))]
  expect writes_for(schedule, copy leave, cap: 24h) == [
    :add(cover(:primary, "dan", 0, 24)),
    :add(cover(:primary, "cat", 48, 72)),
    :remove(0),
    :remove(0),
  ]
}

test "the only free person goes to the primary, even if the backup names them" {
  leave = [away("ann", 0, 24), naming("eve", away("bob", 0, 48)), away("dan", 0, 48)]
  adds: List<Write> = [:add(cover(:primary, "eve", 0, 24)), :add(cover(:backup, "eve", 24, 48))]
  busy = [busy_time("cat", 0, 48)]
  expect writes_for(quiet(), copy leave, copy busy) == adds
  expect writes_for(quiet([cover(:primary, "cat", 0, 24)]), copy leave, copy busy)
    == [adds[0], :remove(0), adds[1]]
}

test "the backup's named person moves to the primary when the others reach the cap" {
  leave = [away("ann", 0, 30), naming("eve", away("bob", 20, 30)), away("dan", 0, 48)]
  expect writes_for(quiet(), copy leave, cap: 24h) == [
    :add(cover(:primary, "cat", 0, 24)),
    :add(cover(:primary, "eve", 24, 30)),
    :add(cover(:backup, "eve", 20, 24)),
  ]
}

test "a backup who is over the cap stays, if the primary needs the person who'd relieve them" {
  leave = [away("ann", 0, 10), naming("eve", away("bob", 0, 30)), away("dan", 0, 48)]
  expect writes_for(quiet([cover(:backup, "cat", 0, 30)]), copy leave, cap: 10h)
    == [:add(cover(:primary, "eve", 0, 10))]
}

test "a busy backup who has to stay isn't moved to the primary, whoever is named" {
  leave = [away("ann", 0, 24), naming(each("cat", "eve"), away("bob", 0, 24))]
  busy = ["cat", "dan", "eve"].map(name => busy_time(name, 0, 24))
  expect writes_for(quiet([cover(:backup, "cat", 0, 24)]), copy leave, busy).is_empty()
}

// ## Trades

// Each person has the same time to cover, in one or two stretches. The next person is named for
// each stretch, or else is the only one who isn't busy then.
test "however little room there is, a ring of people trades with two writes for each stretch" (
  seed: u64,
) {
  var rng = random.new(seed), schedule = quiet(), leave = Leave {}, expected = List<Override>()
  schedule.rotations.primary.people.push("fay")
  people = ["cat", "dan", "eve", "fay"]
  (size, parts) = (2 + rng.below(3), 1 + rng.below(2))
  length = (24h - [0s, 1s, 2m, 1m * rng.below(600)][rng.below(4)]) / parts
  var start = hour(0)
  for i in 0..size * parts {
    (person, next) = (people[i % size], people[(i + 1) % size])
    (role, span) = (Role.all[rng.below(2)], Span { start, end: start + length })
    schedule.overrides.push(Override { role, person, span, is_cover: true })
    expected.push(Override { role, person: next, span, is_cover: true })
    start = span.end + 1m * rng.below(3) * rng.below(100)

    absence = Absence { person: if role is :primary { "ann" } else { "bob" }, span }
    if rng.below(2) == 0 {
      leave.absences.push(naming(next, absence))
    } else {
      leave.absences.push(absence)
      leave.busy += people.filter(each => each != next).map(each => BusyTime { person: each, span })
    }
  }

  planned = writes(schedule, leave, hours(0, 144), 0s, Cap { limit: 24h })
  expect planned.size == 2 * expected.size
  for write in planned { schedule.apply(write) }
  expect schedule.overrides.sorted_by(each => each.span.start) == expected
}

// Returns the overrides after a run with a cap of 24 hours, in order of time. Eve is never free.
fn after_trading(
  take overrides: List<Override>,
  take absences: List<Absence>,
  take busy: List<BusyTime> = [],
) -> List<Override> {
  var schedule = quiet(overrides)
  planned = writes_for(schedule, absences + [away("eve", 0, 144)], busy, 24h)
  for write in planned { schedule.apply(write) }
  schedule.overrides.sorted_by(each => each.span.start)
}

test "a trade goes as far as the cap allows" {
  other = cover(:backup, "dan", 100, 104)
  expect after_trading(
    [cover(:primary, "cat", 0, 24), cover(:primary, "dan", 48, 68), other],
    [naming("dan", away("ann", 0, 24)), naming("cat", away("ann", 48, 68)), away("bob", 100, 104)],
  )
    == [
      cover(:primary, "dan", 0, 20),
      cover(:primary, "cat", 20, 24),
      cover(:primary, "cat", 48, 68),
      other,
    ]
}

test "other cover doesn't get a trade's room, even if the trade was stopped halfway" {
  held = [cover(:primary, each("cat", "dan"), 48, 72), cover(:primary, "dan", 96, 120)]
  gap = each(away("ann", 0, 24), naming("cat", away("ann", 0, 24)))
  expect after_trading(
    copy held,
    [gap, away("ann", 48, 72), away("ann", 96, 120)],
    [busy_time("cat", 48, 72), busy_time("dan", 96, 120)],
  ) == [cover(:primary, "dan", 48, 72), cover(:primary, "cat", 96, 120)]
}

test "a trade begins with its earliest part, and ends whole even if the middle is a swap" {
  held = [cover(:backup, "cat", 0, 24), cover(:primary, "dan", 12, 36)]
  var schedule = quiet(copy held)
  planned = writes_for(
    schedule,
    [naming("dan", away("bob", 0, 24)), naming("cat", away("ann", 12, 36))],
    cap: 24h,
  )
  expect planned[0] == :add(cover(:backup, "dan", 0, 12)) and planned.size == 8
  for write in planned { schedule.apply(write) }
  expect schedule.overrides == [cover(:primary, "cat", 12, 36), cover(:backup, "dan", 0, 24)]
}

test "a trade that's over the cap by a hair isn't made" {
  hair = Override {
    ..cover(:backup, "dan", -2, -1),
    span: Span { start: hour(-2), end: hour(-2) + each(1us, 1m) },
  }

  held: List<Override> = [hair, cover(:primary, "cat", 0, 24), cover(:primary, "dan", 48, 72)]
  expect after_trading(copy held, [
    naming("dan", away("ann", 0, 24)),
    naming("cat", away("ann", 48, 72)),
  ]) == held
}

test "other cover only gets the minutes that a trade has to spare" {
  short = [(48, "cat"), (96, "dan")].map(((start, person)) => Override {
    ..cover(:primary, person, 0, 1),
    span: Span { start: hour(start), end: hour(start + 24) - 1m },
  })

  leave = short.map(each => Absence { person: "ann", span: each.span }) + [away("ann", 120, 144)]
  after = after_trading(copy short, leave, short.map(each => BusyTime {
    person: each.person,
    span: each.span,
  }))

  expect after.map(each => (each.person, each.span.length()))
    == [("dan", 24h - 1m), ("cat", 24h - 1m), ("cat", 1m), ("dan", 1m)]
}
