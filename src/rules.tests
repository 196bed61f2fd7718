import random
import ./generated/generators
import ./generated/model
import ./generated/worlds
import ./leave { Absence }
import ./ledger { Cap }
import ./samples { away, busy_time, by_hand, cover, daily, hour, hours }

fn is_allowed(take overrides: List<Override>, write: Write) -> Bool {
  leave = Leave { absences: [away("eve", 10, 11)] }
  before = daily("ann", "bob cat", overrides)
  allows(before, write, goal: before, leave, hour(0))
}

test "a write mustn't give one person both roles, even for a moment" {
  expect is_allowed([], :add(cover(:primary, "cat", 0, 24)))
  longer = Span { start: hour(0), end: hour(24) + 1us }
  expect not is_allowed([], :add(Override { ..cover(:primary, "cat", 0, 24), span: longer }))

  moved = [cover(:primary, "dan", 0, 9), cover(:backup, "ann", 5, 6)]
  expect not is_allowed(copy moved, :remove(0)) and not is_allowed(copy moved, :cut(0, hours(0, 5)))
  expect is_allowed(copy moved, :remove(1)) and is_allowed(copy moved, :cut(0, hours(0, 6)))
}

test "a write mustn't have someone cover during their leave" {
  expect is_allowed([], :add(cover(:primary, "eve", 0, 10)))
  expect not is_allowed([], :add(cover(:primary, "eve", 0, 12)))
  expect not is_allowed([cover(:primary, "eve", 0, 12), cover(:primary, "dan", 0, 12)], :remove(1))
}

test "a write mustn't newly have someone cover while they're busy" {
  leave = Leave { busy: [busy_time("eve", 10, 11)] }
  write = Write.add(cover(:primary, "eve", 0, 12))
  before = daily("ann", "bob cat")
  expect not allows(before, write, goal: before, leave, hour(0))
  expect allows(applied(before, write), write, goal: before, leave, hour(0))
}

// Ann is primary and Bob is backup. Cat is covering for Ann, who is on leave.
fn may_remove_cover(
  take goal: List<Override>,
  take others: List<Absence>,
  take under: List<Override> = [],
) -> Bool {
  before = daily("ann", "bob cat dan", under + [cover(:primary, "cat", 0, 24)])
  leave = Leave { absences: others + [away("ann", 0, 24)] }
  allows(before, :remove(under.size), Schedule { ..before, overrides: goal }, leave, hour(0))
}

test "cover mustn't come out before its replacement goes in" {
  expect not may_remove_cover([cover(:primary, "dan", 0, 24)], [away("cat", 0, 24)])
  expect not may_remove_cover(
    [cover(:primary, "dan", 23, 24)],
    [away("cat", 0, 24), away("dan", 0, 23)],
  )
}

test "the pager only falls back to someone on leave while nobody is free" {
  expect may_remove_cover([], [away("cat", 0, 24), away("dan", 0, 24)])
  expect not may_remove_cover([], [away("cat", 0, 24), away("dan", 0, 23)])
  expect not may_remove_cover([], [])
}

fn is_allowed_by_cap(before: Schedule, write: Write, goal: Schedule) -> Bool {
  leave = Leave { absences: [away("ann", 0, 400)] }
  allows(
    before,
    write,
    goal,
    leave,
    hour(0),
    ledger.around(goal, hours(0, 400), Cap { limit: 24h }),
  )
}

test "a write mustn't give cover that leaves someone over the cap when the plan is finished" {
  before = daily("ann", "bob", [cover(:backup, "cat", 168, 192)])
  for (start, end, is_within) in [
    (0, 24, true),
    (24, 25, false),
    (335, 336, false),
    (336, 360, true),
  ] {
    write = Write.add(cover(:primary, "cat", start, end))
    expect is_allowed_by_cap(before, write, applied(before, write)) == is_within
    expect is_allowed_by_cap(before, write, applied(applied(before, write), :remove(0)))
  }
}

test "under a cap, the pager only falls back until somebody has room" {
  (end, is_allowed_to) = each((168, true), (169, false))
  before = samples.quiet([
    cover(:primary, "cat", 0, 24),
    cover(:primary, "dan", 24, 48),
    cover(:primary, "eve", 48, 72),
    cover(:primary, "zed", 72, end),
  ])
  expect is_allowed_by_cap(before, :remove(3), applied(before, :remove(3))) == is_allowed_to
}

test "an override entered by hand may come back into effect during leave" {
  entered = by_hand(:primary, "ann", 0, 24)
  expect may_remove_cover([entered], [], under: [entered])
}

test "a write mustn't change, hide or imitate an override entered by hand" {
  write = each<Write>(
    :remove(0),
    :cut(0, hours(4, 5)),
    :add(cover(:primary, "eve", 0, 5)),
    :add(by_hand(:primary, "eve", 0, 1)),
  )
  expect not is_allowed([by_hand(:primary, "dan", 4, 6)], write)
}

test "a write mustn't change the past" {
  served = cover(:primary, "dan", -4, 6)
  expect is_allowed([served], :cut(0, hours(-4, 0)))
  expect not is_allowed([served], :cut(0, hours(-4, -1))) and not is_allowed([served], :remove(0))
}

test "a cut mustn't lengthen a cover, and a write has to name one that exists" {
  expect not is_allowed(
    [cover(:primary, "dan", 4, 6)],
    each<Write>(:cut(0, hours(4, 7)), :remove(1)),
  )
}

test "the check allows exactly the writes that the model does" (seed: u64) {
  world = each(generators.random_world(seed), generators.limited_world(seed))
  var rng = random.new(~seed), writes = List<Write>()
  for person in world.schedule.team() {
    span = generators.random_span(edit rng)
    writes.push(:add(Override { role: Role.all[rng.below(2)], person, span, is_cover: true }))
  }

  for at, override in world.schedule.overrides {
    writes.push(:remove(at))
    keep = generators.random_span(edit rng)
    if override.is_cover and override.span.start <= keep.start and keep.end <= override.span.end {
      writes.push(:cut(at, keep))
    }
  }

  for write in writes {
    after = applied(world.schedule, write)
    for goal in [world.schedule, after, world.schedule.without_cover()] {
      expect allows(
        world.schedule,
        write,
        goal,
        world.leave,
        hour(0),
        worlds.ledger_of(world, goal),
      ) == model.keeps_rules(world, world.schedule, after, goal)
    }
  }
}
