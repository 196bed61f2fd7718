// Checks single runs in each kind of generated world.
import ./checks { check_every_stop, check_run }
import ./generators { crowded_world, limited_world, named_world, random_world }
import ./worlds { states }

test "a run keeps the rules, and so does a rerun from wherever it was stopped" (seed: u64) {
  world = random_world(seed)
  for stopped in states(world, world.schedule) { check_run(world, states(world, stopped)) }
}

test "the rules hold in the same 2,000 teams every time" {
  set_time_limit(120s)
  for seed in 0..2000 {
    world = random_world(u64(seed))
    check_run(world, states(world, world.schedule))
  }
}

test "with limits, a run keeps the rules, and so does a rerun from wherever it stopped" (
  seed: u64,
) {
  check_every_stop(limited_world(seed))
}

test "with limits, the rules hold in the same 1,000 teams every time" {
  set_time_limit(120s)
  first = 100 * each(0..10)
  for seed in first..first + 100 { check_every_stop(limited_world(u64(seed))) }
}

test "with names, a run keeps the rules, and so does a rerun from wherever it stopped" (seed: u64) {
  check_every_stop(named_world(seed))
}

test "with names, the rules hold in the same 500 teams every time" {
  set_time_limit(120s)
  first = 100 * each(0..5)
  for seed in first..first + 100 { check_every_stop(named_world(u64(seed))) }
}

test "near the cap, a run keeps the rules, and so does a rerun from wherever it stopped" (
  seed: u64,
) {
  check_every_stop(crowded_world(seed))
}

test "near the cap, the rules hold in the same 500 teams every time" {
  set_time_limit(120s)
  first = 100 * each(0..5)
  for seed in first..first + 100 { check_every_stop(crowded_world(u64(seed))) }
}
