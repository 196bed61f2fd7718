// Follows generated teams for days. Time passes, leave and the schedule change, runs are killed,
// and each run plans the window that the clock, its `--days` and the existing cover give it.
import random
import ../leave { Absence, BusyTime }
import ../ledger { Cap }
import ../samples { hour, hours }
import ../schedule { Override, Role, Schedule, Span }
import ../timeline
import ./checks { check_run }
import ./generators { change_names, random_rotation, random_world }
import ./worlds { World, names, plan, states }

type Event = approve | cancel | enter_by_hand | edit_by_hand | delete_by_hand | new_rotation

fn happen(edit world: World, event: Event, edit rng: random.Rng) {
  team = world.schedule.team()
  role = Role.all[rng.below(2)]
  edit absences = world.leave.absences
  edit overrides = world.schedule.overrides
  match event {
    :approve => for _ in 0..=rng.below(4) {
      absences.push(Absence { person: team[rng.below(team.size)], span: soon(world.now, edit rng) })
    }
    :cancel => absences.retain(_ => rng.below(2) == 0)
    :enter_by_hand => {
      person = names[rng.below(names.size)]
      overrides.push(Override { role, person, span: soon(world.now, edit rng), is_cover: false })
    }
    // It keeps its place in the order, so it may end up under newer cover.
    :edit_by_hand => if not overrides.is_empty() {
      edit edited = overrides[rng.below(overrides.size)]
      edited = Override { ..edited, span: soon(world.now, edit rng), is_cover: false }
    }
    :delete_by_hand => if not overrides.is_empty() {
      _ = overrides.remove(rng.below(overrides.size))
    }
    :new_rotation => world.schedule.rotations.of(role) = random_rotation(edit rng, names)
  }
}

fn change_limits(edit world: World, edit rng: random.Rng) {
  team = world.schedule.team()
  world.leave.busy.retain(_ => rng.below(3) > 0)
  for _ in 0..rng.below(3) {
    world.leave.busy.push(BusyTime {
      person: team[rng.below(team.size)],
      span: soon(world.now, edit rng),
    })
  }

  if rng.below(2) == 0 {
    world.cap = Cap { limit: 1h * (1 + rng.below(12)), period: 16h }
  }
}

// Returns a span that may have begun, and may reach past any window.
fn soon(now: Int, edit rng: random.Rng) -> Span {
  start = now - 4 + rng.below(60)
  hours(start, start + 1 + rng.below(36))
}

// Returns the hour at which the window ends, by README.md's words for `--days`.
fn window_end(schedule: Schedule, now: Int, days: Size) -> Int {
  rotation = schedule.rotations.primary
  var end = now + 24 * days + 1
  while (hour(end) - rotation.start) / 1h % (rotation.shift / 1h) != 0 { end += 1 }
  while schedule.overrides.any(each => each.is_cover and each.span.end > hour(end)) { end += 1 }
  end
}

fn start_run(edit world: World, days: Size, edit rng: random.Rng) {
  world.end = window_end(world.schedule, world.now, days)
  clock = hour(world.now) + 1s * rng.below(60)
  expect timeline.window(world.schedule, clock, days) == hours(world.now, world.end)
}

fn check_history(seed: u64, has_limits: Bool = false, has_names: Bool = false) {
  var world = random_world(seed), rng = random.new(~seed)

  // A run has finished the hours before this one, and nothing but the clock has changed since.
  var settled_until = 0
  for _ in 0..6 {
    for _ in 0..rng.below(3) {
      happen(edit world, :approve, edit rng)
      happen(edit world, Event.all[rng.below(Event.all.size)], edit rng)
      if has_limits { change_limits(edit world, edit rng) }
      if has_names { change_names(edit world, edit rng) }
      settled_until = 0
    }

    days = 1 + rng.below(3)
    start_run(edit world, days, edit rng)
    schedules = states(world, world.schedule)
    check_run(world, schedules)

    // A later run only adds cover for the hours that have come into view.
    for write in plan(world, world.schedule) {
      if settled_until == 0 { break }
      expect write is :add(added) and added.span.start >= hour(settled_until)
    }

    is_killed = rng.below(3) == 0
    world.schedule =
      schedules[if is_killed { rng.below(schedules.size) } else { schedules.size - 1 }]
    if not is_killed {
      settled_until = max(settled_until, world.end)

      // The writes may have moved the end of the window.
      start_run(edit world, days, edit rng)
      expect plan(world, world.schedule).is_empty()
    }

    world.now += rng.below([2, 8, 50][rng.below(3)])
  }
}

test "runs that come hours or days apart keep the rules" (seed: u64) { check_history(seed) }

test "the rules hold in the same 200 histories every time" {
  set_time_limit(120s)
  for seed in 0..200 { check_history(u64(seed)) }
}

test "runs keep the rules as busy rows and the cap change too" (seed: u64) {
  set_time_limit(120s)
  check_history(seed, has_limits: true)
}

test "runs keep the rules as the named substitutes change too" (seed: u64, has_limits: Bool) {
  set_time_limit(120s)
  check_history(seed, has_limits, has_names: true)
}

test "with limits and names, the rules hold in the same history every time" {
  check_history(1145, has_limits: true, has_names: true)
}
