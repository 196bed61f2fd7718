// Makes worlds from seeds.
import random
import ../leave { Absence, BusyTime, Leave }
import ../ledger { Cap }
import ../samples { hour, hours }
import ../schedule { ByRole, Override, Role, Rotation, Schedule, Span }
import ./model { holder }
import ./worlds { World, end_hour, first_hour, names, plan }

// The teams are small and busy, so that clashes, swaps and shortages are all common.
pub fn random_world(seed: u64) -> World {
  var rng = random.new(seed)
  people = names[..2 + rng.below(4)]
  rotations = ByRole {
    primary: random_rotation(edit rng, people),
    backup: random_rotation(edit rng, people),
  }

  overrides = List.filled_by(rng.below(7), _ => Override {
    role: Role.all[rng.below(2)],
    person: people[rng.below(people.size)],
    span: random_span(edit rng),
    is_cover: rng.below(4) > 0,
  })

  absences = List.filled_by(rng.below(5), _ => Absence {
    person: people[rng.below(people.size)],
    span: random_span(edit rng),
  })

  World {
    schedule: Schedule { rotations, overrides },
    leave: Leave { absences },
    rest: 1h * rng.below(4),
  }
}

// Returns the same team, with limits on who can be chosen.
pub fn limited_world(seed: u64) -> World {
  var world = random_world(seed), rng = random.new(seed ^ 0x5555_5555)
  team = world.schedule.team()
  world.leave.busy = List.filled_by(rng.below(5), _ => BusyTime {
    person: team[rng.below(team.size)],
    span: random_span(edit rng),
  })

  // Swaps are where limits are hardest to keep, so some teams get cover that may lead to one.
  if rng.below(3) == 0 {
    (role, span) = (Role.all[rng.below(2)], random_span(edit rng))
    regular = holder(world.schedule, role, (span.start - hour(0)) / 1h, skips_cover: true).person
    world.schedule.overrides += [
      Override { role, person: team[rng.below(team.size)], span, is_cover: true },
      Override { role: role.other(), person: regular, span, is_cover: true },
    ]
  }

  // The period is short, so that several fit in a world.
  period = 3 + rng.below(8)
  if rng.below(4) > 0 {
    world.cap = Cap { limit: 1h * (1 + rng.below(period)), period: 1h * period }
  }

  world
}

// Returns the same team and limits, with more leave, most of which names a substitute.
pub fn named_world(seed: u64) -> World {
  var world = limited_world(seed), rng = random.new(seed ^ 0x3333_3333)
  team = world.schedule.team()
  for _ in 0..rng.below(4) {
    world.leave.absences.push(Absence {
      person: team[rng.below(team.size)],
      span: random_span(edit rng),
    })
  }

  // In half of the teams, the cover has already gone to those who were named before.
  change_names(edit world, edit rng)
  if rng.below(2) == 0 {
    for write in plan(world, world.schedule) { world.schedule.apply(write) }
    change_names(edit world, edit rng)
  }

  world
}

// Returns a team whose substitutes are at or near the cap, just after some of their cover has been
// canceled, or has become due to pass on. Ann is primary and Bob is backup throughout.
pub fn crowded_world(seed: u64) -> World {
  var rng = random.new(seed), schedule = samples.quiet()
  schedule.rotations.primary.people.push("fay")
  others: List<Text> = ["cat", "dan", "eve", "fay"]
  size = 2 + rng.below(3)
  schedule.rotations.primary.people.truncate(1 + size)
  limit = 1 + rng.below(4)
  cap = Cap { limit: 1h * limit, period: 1h * (6 + rng.below(12)) }
  var world = World { schedule, leave: Leave {}, rest: 1h * rng.below(3), cap }
  for _ in 0..2 + rng.below(4) { add_short_leave(edit world, others[..size], limit, edit rng) }
  for write in plan(world, world.schedule) { world.schedule.apply(write) }

  for cover in world.schedule.overrides {
    (person, span) = (cover.person, cover.span)
    match rng.below(8) {
      0 => world.leave.absences.push(Absence { person, span })
      1..=3 => world.leave.busy.push(BusyTime { person, span })
      else => {}
    }
  }

  world.leave.absences.retain(_ => rng.below(8) > 0)
  for edit absence in world.leave.absences {
    absence.substitute = others[..size].get(rng.below(size + 1))
  }

  for _ in 0..rng.below(3) { add_short_leave(edit world, others[..size], limit, edit rng) }
  world
}

fn add_short_leave(edit world: World, others: [Text], longest: Int, edit rng: random.Rng) {
  length = 1 + rng.below(longest)
  start = rng.below(end_hour - length + 1)
  world.leave.absences.push(Absence {
    person: if rng.below(3) == 0 { "bob" } else { "ann" },
    span: hours(start, start + length),
    substitute: others.get(rng.below(others.size + 1)),
  })
}

pub fn change_names(edit world: World, edit rng: random.Rng) {
  team = world.schedule.team()
  for edit absence in world.leave.absences {
    absence.substitute = if rng.below(4) == 0 { none } else { team[rng.below(team.size)] }
  }
}

pub fn random_rotation(edit rng: random.Rng, people: [Text]) -> Rotation {
  Rotation {
    start: hour(rng.below(9) - 4),
    shift: 1h * (2 + rng.below(6)),
    people: List.filled_by(1 + rng.below(4), _ => people[rng.below(people.size)]),
  }
}

pub fn random_span(edit rng: random.Rng) -> Span {
  start = first_hour + rng.below(end_hour - first_hour)
  hours(start, start + 1 + rng.below(end_hour - start))
}
