import random
import ./samples { away, by_hand, cover, daily, hour, hours }
import ./worlds

fn is_allowed(take overrides: List<Override>, write: Write) -> Bool {
  leave = Leave { absences: [away("eve", 10, 11)] }
  allows(daily("ann", "bob cat", overrides), write, leave, hour(0))
}

test "a write mustn't give one person both roles, even for a moment" {
  expect is_allowed([], :add(cover(:primary, "cat", 0, 24)))
  longer = Span { start: hour(0), end: hour(24) + 1us }
  expect not is_allowed([], :add(Override { ..cover(:primary, "cat", 0, 24), span: longer }))

  moved = [cover(:primary, "dan", 0, 9), cover(:backup, "ann", 5, 6)]
  expect not is_allowed(copy moved, :remove(0)) and not is_allowed(copy moved, :cut(0, hours(0, 5)))
  expect is_allowed(copy moved, :remove(1)) and is_allowed(copy moved, :cut(0, hours(0, 6)))
}

test "a write mustn't have someone cover during their leave" {
  expect is_allowed([], :add(cover(:primary, "eve", 0, 10)))
  expect not is_allowed([], :add(cover(:primary, "eve", 0, 12)))
  expect not is_allowed([cover(:primary, "eve", 0, 12), cover(:primary, "dan", 0, 12)], :remove(1))
}

test "a write mustn't change, hide or imitate an override entered by hand" {
  write = each<Write>(
    :remove(0),
    :cut(0, hours(4, 5)),
    :add(cover(:primary, "eve", 0, 5)),
    :add(by_hand(:primary, "eve", 0, 1)),
  )
  expect not is_allowed([by_hand(:primary, "dan", 4, 6)], write)
}

test "a write mustn't change the past" {
  served = cover(:primary, "dan", -4, 6)
  expect is_allowed([served], :cut(0, hours(-4, 0)))
  expect not is_allowed([served], :cut(0, hours(-4, -1))) and not is_allowed([served], :remove(0))
}

test "a cut mustn't lengthen a cover, and a write has to name one that exists" {
  expect not is_allowed(
    [cover(:primary, "dan", 4, 6)],
    each<Write>(:cut(0, hours(4, 7)), :remove(1)),
  )
}

test "the check allows exactly the writes that the model does" (seed: u64) {
  world = worlds.random_world(seed)
  var rng = random.new(~seed), writes = List<Write>()
  for person in world.schedule.team() {
    span = worlds.random_span(edit rng)
    writes.push(:add(Override { role: Role.all[rng.below(2)], person, span, is_cover: true }))
  }

  for at, override in world.schedule.overrides {
    writes.push(:remove(at))
    keep = worlds.random_span(edit rng)
    if override.is_cover and override.span.start <= keep.start and keep.end <= override.span.end {
      writes.push(:cut(at, keep))
    }
  }

  for write in writes {
    expect allows(world.schedule, write, world.leave, hour(0))
      == worlds.keeps_rules(world, world.schedule, applied(world.schedule, write))
  }
}
