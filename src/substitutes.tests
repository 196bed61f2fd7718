import ./leave { Absence }
import ./samples { away, by_hand, cover, daily, hour, hours, naming, quiet }

// Lists the cover that's planned for the first six days, as in "primary cat 0-24".
fn planned_cover(schedule: Schedule, take absences: List<Absence>, rest: Duration = 12h) -> Text {
  assignments = assign(schedule, Leave { absences }, hours(0, 144), rest)
  var lines = List<Text>()
  for role in Role.all {
    for run in assignments.chunks_by(each => each.planned.of(role)) {
      duty = run[0].planned.of(role)
      if duty.source is not :cover { continue }
      start = (run[0].slot.span.start - hour(0)) / 1h
      end = (run[run.size - 1].slot.span.end - hour(0)) / 1h
      lines.push("{role.name} {duty.person} {start}-{end}")
    }
  }

  lines.join(", ")
}

// ## Where cover is needed

test "only the leave of someone who is really on call is covered" {
  expect planned_cover(quiet(), [away("cat", 0, 48)]) == ""
  expect planned_cover(quiet(), [away("bob", 24, 48)]) == "backup cat 24-48"
  expect planned_cover(quiet([by_hand(:primary, "eve", 0, 30)]), [away("ann", 0, 48)], rest: 0s)
    == "primary cat 30-48"
}

test "an override entered by hand isn't covered, even during leave" {
  expect planned_cover(quiet([by_hand(:primary, "eve", 0, 30)]), [away("eve", 0, 48)]) == ""
}

test "someone who has both roles gives up the one that wasn't entered by hand" {
  expect planned_cover(quiet([by_hand(:primary, "bob", 2, 5)]), []) == "backup cat 2-5"
  expect planned_cover(quiet([by_hand(:backup, "ann", 2, 5)]), []) == "primary cat 2-5"
  expect planned_cover(daily("ann bob", "ann ann bob bob ann ann"), [])
    .starts_with("backup bob 0-24")
}

// ## Who is chosen

test "whoever has covered least is chosen, counting the past and what's planned" {
  past = cover(:primary, "cat", -100, -90)
  expect planned_cover(quiet([past]), [away("ann", 0, 24)]) == "primary dan 0-24"
  expect planned_cover(quiet([past, cover(:backup, "dan", 96, 120)]), [
    away("ann", 0, 24),
    away("ann", 48, 72),
    away("bob", 96, 120),
  ]) == "primary eve 0-24, primary cat 48-72, backup dan 96-120"
}

test "cover from more than 90 days ago is forgotten" {
  expect planned_cover(quiet([cover(:primary, "cat", -2200, -2160)]), [away("ann", 0, 24)])
    == "primary cat 0-24"
}

test "rest before or after comes ahead of hours covered" {
  busy = [cover(:primary, "dan", -100, -90), cover(:primary, "eve", -200, -180)]
  tiring = each(by_hand(:backup, "cat", -20, -11), by_hand(:backup, "cat", 155, 160))
  expect planned_cover(quiet(busy + [tiring]), [away("ann", 0, 144)]) == "primary dan 0-144"
  expect planned_cover(quiet(busy + [tiring]), [away("ann", 0, 144)], rest: 11h)
    == "primary cat 0-144"
}

test "if nobody is rested, the longest break wins" {
  tiring = [
    by_hand(:backup, "cat", -2, -1),
    by_hand(:backup, "dan", 30, 31),
    by_hand(:backup, "eve", -4, -3),
  ]
  expect planned_cover(quiet(copy tiring), [away("ann", 0, 24)]) == "primary dan 0-24"
}

test "a gap goes to one person if it can, and is cut around leave if it can't" {
  expect planned_cover(quiet(), [away("ann", 0, 72), away("cat", 24, 48)]) == "primary dan 0-72"
  expect planned_cover(quiet(), [
    away("ann", 0, 72),
    away("cat", 24, 48),
    away("dan", 48, 72),
    away("eve", 0, 72),
  ]) == "primary dan 0-48, primary cat 48-72"
}

test "long leave is shared, a shift at a time" {
  expect planned_cover(daily("ann", "bob bob bob bob bob bob cat dan"), [away("ann", 0, 96)], 0s)
    == "primary cat 0-24, primary dan 24-48, primary cat 48-72, primary dan 72-96"
}

test "the primary gets the only free person, and the backup is never chosen" {
  others = [away("dan", 0, 99), away("eve", 0, 99)]
  expect planned_cover(quiet(), others + [away("bob", 0, 48), away("ann", 24, 48)])
    == "primary cat 24-48, backup cat 0-24"
  expect planned_cover(quiet(), others + [away("cat", 0, 99), away("ann", 24, 48)]) == ""
}

// ## Cover that's already there

test "cover stays only while it's needed and its substitute can do it" {
  given = cover(:primary, "eve", 0, 72)
  expect planned_cover(quiet([given]), [away("ann", 0, 72)]) == "primary eve 0-72"
  expect planned_cover(quiet([given]), [away("ann", 24, 48)]) == "primary eve 24-48"
  expect planned_cover(quiet([given]), []) == ""
  expect planned_cover(quiet([given]), [away("ann", 0, 72), away("eve", 24, 48)])
    == "primary eve 0-24, primary cat 24-48, primary eve 48-72"
  expect planned_cover(quiet([given, by_hand(:backup, "eve", 0, 24)]), [away("ann", 0, 72)])
    == "primary cat 0-24, primary eve 24-72"
  expect planned_cover(quiet([cover(:primary, "zed", 0, 72)]), [away("ann", 0, 72)])
    == "primary cat 0-72"
}

test "cover that nobody can take over stays if it keeps the roles apart" {
  schedule = daily("ann", "ann", [cover(:primary, "zed", 0, 24)])
  expect planned_cover(schedule, []) == "primary zed 0-24"
}

test "a clash between two covers isn't traded for one between the regulars" {
  schedule = daily("ann", "ann", [cover(:primary, "zed", 0, 24), cover(:backup, "zed", 0, 24)])
  expect planned_cover(schedule, []) == "backup zed 0-24"
}

// ## Named substitutes

test "a name calls for no cover of its own" {
  expect planned_cover(quiet(), [naming("eve", away("cat", 0, 48))]) == ""
  expect planned_cover(quiet([by_hand(:primary, each("ann", "dan"), 0, 24)]), [
    naming("eve", away("ann", 0, 48)),
  ]) == "primary eve 24-48"
}

test "a substitute's own named person doesn't inherit their cover" {
  expect planned_cover(quiet([cover(:primary, "dan", 0, 24)]), [
    away("ann", 0, 24),
    naming("eve", away("dan", 0, 24)),
  ]) == "primary cat 0-24"
}

test "named cover counts toward hours before any other is handed out" {
  expect planned_cover(quiet([cover(:primary, "dan", 48, 72)]), [
    away("ann", 0, 24),
    naming("cat", away("ann", 48, 72)),
  ]) == "primary dan 0-24, primary cat 48-72"
}

test "the backup's named person is kept from the primary, unless that names them too" {
  backup = naming("cat", away("bob", 0, 24))
  expect planned_cover(quiet(), [away("ann", 0, 24), backup]) == "primary dan 0-24, backup cat 0-24"
  expect planned_cover(quiet(), [naming("cat", away("ann", 0, 24)), backup])
    == "primary cat 0-24, backup dan 0-24"
}

test "a named person only leaves the other role if that passes to its own named person" {
  schedule = quiet([cover(:backup, "eve", 0, 24)])
  primary = naming("eve", away("ann", 0, 48))
  expect planned_cover(schedule, [primary, away("bob", 0, 24)])
    == "primary cat 0-24, primary eve 24-48, backup eve 0-24"
  expect planned_cover(schedule, [primary, naming("dan", away("bob", 0, 24))])
    == "primary eve 0-48, backup dan 0-24"
}
