// Checks single runs in each kind of generated world.
import ./checks { check_every_stop, check_run }
import ./generators { crowded_world, limited_world, named_world, random_world }
import ./worlds { states }

test "a run keeps the rules, and so does a rerun from wherever it was stopped" (seed: u64) {
  world = random_world(seed)
  for stopped in states(world, world.schedule) { check_run(world, states(world, stopped)) }
}

test "the rules hold in the same 2,000 teams every time" {
  set_time_limit(120s)
  for seed in 0..2000 {
    world = random_world(u64(seed))
    check_run(world, states(world, world.schedule))
  }
}

test "with limits, a run keeps the rules, and so does a rerun from wherever it stopped" (
  seed: u64,
) {
  check_every_stop(limited_world(seed))
}

test "with limits, the rules hold in the same 1,000 teams every time" {
  set_time_limit(120s)
  first = 100 * each(0..10)
  for seed in first..first + 100 { check_every_stop(limited_world(u64(seed))) }
}

test "with names, a run keeps the rules, and so does a rerun from wherever it stopped" (seed: u64) {
  check_every_stop(named_world(seed))
}

test "with names, the rules hold in the same 500 teams every time" {
  set_time_limit(120s)
  first = 100 * each(0..5)
  for seed in first..first + 100 { check_every_stop(named_world(u64(seed))) }
}

test "near the cap, a run keeps the rules, and so does a rerun from wherever it stopped" (
  seed: u64,
) {
  check_every_stop(crowded_world(seed))
}

test "a trade that canceled cover was in the way of is made in the same run" {
  check_every_stop(crowded_world(each<u64>(16_924, 30_017, 40_922, 60_028)))
}

test "moving to the other role makes no room, so it's no part of a trade" {
  check_every_stop(crowded_world(each<u64>(25_793, 101_198)))
}

test "near the cap, the rules hold in the same 500 teams every time" {
  set_time_limit(120s)
  first = 100 * each(0..5)
  for seed in first..first + 100 { check_every_stop(crowded_world(u64(seed))) }
}

test "a run that plans again finishes its trade, though a fresh plan wouldn't" {
  check_every_stop(crowded_world(each<u64>(611, 2026, 4592, 6186, 237_244)))
}

test "cover that a slow run gave passes on, where it no longer fits" {
  check_every_stop(crowded_world(each<u64>(23_813, 43_588, 58_802)))
}
