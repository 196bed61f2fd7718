// A world is a small team with its schedule, its leave and the options of one run. The tests in
// this folder run the planner on worlds from generators.tests, and compare what it does with
// model.tests.
import ../leave { Leave }
import ../ledger { Cap, Ledger }
import ../ordering
import ../resuming { Progress }
import ../samples { hours }
import ../schedule { Schedule, Write }

pub const names: List<Text> = ["ann", "bob", "cat", "dan", "eve"]
pub const first_hour = -4
pub const end_hour = 12

// A run plans the hours from `now` up to `end`.
pub data World {
  schedule: Schedule,
  leave: Leave,
  rest: Duration,
  cap: Cap? = none,
  now: Int = 0,
  end: Int = end_hour,
  resume_from: Progress? = none,
}

pub fn plan(world: World, schedule: Schedule) -> List<Write> {
  ordering.writes(
    schedule,
    world.leave,
    hours(world.now, world.end),
    world.rest,
    world.cap,
    world.resume_from,
  )
}

pub fn ledger_of(world: World, goal: Schedule) -> Ledger? {
  world.cap.map(cap => ledger.around(goal, hours(world.now, world.end), cap))
}

// Returns the schedule before the first write and after each one.
pub fn states(world: World, start: Schedule) -> List<Schedule> {
  var schedule = copy start, schedules: List<Schedule> = [start]
  for write in plan(world, start) {
    schedule.apply(write)
    schedules.push(schedule)
  }

  schedules
}
