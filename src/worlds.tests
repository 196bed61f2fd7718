// Checks the planner against the rules in NOTES.md, hour by hour, in small generated teams. The
// model here works out who is on call for itself, and calls none of the program's helpers. Each
// planned write also has to pass the program's own check, or a real run would stop at it.
import random
import zone
import ./leave { Absence, BusyTime, Leave }
import ./ledger { Cap, Ledger }
import ./ordering
import ./resuming { Progress }
import ./report
import ./rules
import ./samples { hour, hours }
import ./schedule { ByRole, Override, Role, Rotation, Schedule, Write }
import ./tally

pub const names: List<Text> = ["ann", "bob", "cat", "dan", "eve"]
pub const first_hour = -4
const end_hour = 12

// A run plans the hours from `now` up to `end`.
pub data World {
  schedule: Schedule,
  leave: Leave,
  rest: Duration,
  cap: Cap? = none,
  now: Int = 0,
  end: Int = end_hour,
  resume_from: Progress? = none,
}

// The teams are small and busy, so that clashes, swaps and shortages are all common.
pub fn random_world(seed: u64) -> World {
  var rng = random.new(seed)
  people = names[..2 + rng.below(4)]
  rotations = ByRole {
    primary: random_rotation(edit rng, people),
    backup: random_rotation(edit rng, people),
  }

  overrides = List.filled_by(rng.below(7), _ => Override {
    role: Role.all[rng.below(2)],
    person: people[rng.below(people.size)],
    span: random_span(edit rng),
    is_cover: rng.below(4) > 0,
  })

  absences = List.filled_by(rng.below(5), _ => Absence {
    person: people[rng.below(people.size)],
    span: random_span(edit rng),
  })

  World {
    schedule: Schedule { rotations, overrides },
    leave: Leave { absences },
    rest: 1h * rng.below(4),
  }
}

// Returns the same team, with limits on who can be chosen.
pub fn limited_world(seed: u64) -> World {
  var world = random_world(seed), rng = random.new(seed ^ 0x5555_5555)
  team = world.schedule.team()
  world.leave.busy = List.filled_by(rng.below(5), _ => BusyTime {
    person: team[rng.below(team.size)],
    span: random_span(edit rng),
  })

  // Swaps are where limits are hardest to keep, so some teams get cover that may lead to one.
  if rng.below(3) == 0 {
    (role, span) = (Role.all[rng.below(2)], random_span(edit rng))
    regular = holder(world.schedule, role, (span.start - hour(0)) / 1h, skips_cover: true).person
    world.schedule.overrides += [
      Override { role, person: team[rng.below(team.size)], span, is_cover: true },
      Override { role: role.other(), person: regular, span, is_cover: true },
    ]
  }

  // The period is short, so that several fit in a world.
  period = 3 + rng.below(8)
  if rng.below(4) > 0 {
    world.cap = Cap { limit: 1h * (1 + rng.below(period)), period: 1h * period }
  }

  world
}

// Returns the same team and limits, with more leave, most of which names a substitute.
pub fn named_world(seed: u64) -> World {
  var world = limited_world(seed), rng = random.new(seed ^ 0x3333_3333)
  team = world.schedule.team()
  for _ in 0..rng.below(4) {
    world.leave.absences.push(Absence {
      person: team[rng.below(team.size)],
      span: random_span(edit rng),
    })
  }

  // In half of the teams, the cover has already gone to those who were named before.
  change_names(edit world, edit rng)
  if rng.below(2) == 0 {
    for write in plan(world, world.schedule) { world.schedule.apply(write) }
    change_names(edit world, edit rng)
  }

  world
}

// Returns a team whose substitutes are at or near the cap, just after some of their cover has been
// canceled, or has become due to pass on. Ann is primary and Bob is backup throughout.
pub fn crowded_world(seed: u64) -> World {
  var rng = random.new(seed), schedule = samples.quiet()
  schedule.rotations.primary.people.push("fay")
  others: List<Text> = ["cat", "dan", "eve", "fay"]
  size = 2 + rng.below(3)
  schedule.rotations.primary.people.truncate(1 + size)
  limit = 1 + rng.below(4)
  cap = Cap { limit: 1h * limit, period: 1h * (6 + rng.below(12)) }
  var world = World { schedule, leave: Leave {}, rest: 1h * rng.below(3), cap }
  for _ in 0..2 + rng.below(4) { add_short_leave(edit world, others[..size], limit, edit rng) }
  for write in plan(world, world.schedule) { world.schedule.apply(write) }

  for cover in world.schedule.overrides {
    (person, span) = (cover.person, cover.span)
    match rng.below(8) {
      0 => world.leave.absences.push(Absence { person, span })
      1..=3 => world.leave.busy.push(BusyTime { person, span })
      else => {}
    }
  }

  world.leave.absences.retain(_ => rng.below(8) > 0)
  for edit absence in world.leave.absences {
    absence.substitute = others[..size].get(rng.below(size + 1))
  }

  for _ in 0..rng.below(3) { add_short_leave(edit world, others[..size], limit, edit rng) }
  world
}

fn add_short_leave(edit world: World, others: [Text], longest: Int, edit rng: random.Rng) {
  length = 1 + rng.below(longest)
  start = rng.below(end_hour - length + 1)
  world.leave.absences.push(Absence {
    person: if rng.below(3) == 0 { "bob" } else { "ann" },
    span: hours(start, start + length),
    substitute: others.get(rng.below(others.size + 1)),
  })
}

pub fn change_names(edit world: World, edit rng: random.Rng) {
  team = world.schedule.team()
  for edit absence in world.leave.absences {
    absence.substitute = if rng.below(4) == 0 { none } else { team[rng.below(team.size)] }
  }
}

pub fn random_rotation(edit rng: random.Rng, people: [Text]) -> Rotation {
  Rotation {
    start: hour(rng.below(9) - 4),
    shift: 1h * (2 + rng.below(6)),
    people: List.filled_by(1 + rng.below(4), _ => people[rng.below(people.size)]),
  }
}

pub fn random_span(edit rng: random.Rng) -> schedule.Span {
  start = first_hour + rng.below(end_hour - first_hour)
  hours(start, start + 1 + rng.below(end_hour - start))
}

// ## The model

pub data Holder { person: Text, is_cover: Bool = false, is_by_hand: Bool = false }

pub fn holder(schedule: Schedule, role: Role, at: Int, skips_cover: Bool = false) -> Holder {
  rotation = if role is :primary { schedule.rotations.primary } else { schedule.rotations.backup }
  var shift_start = rotation.start - rotation.shift * rotation.people.size * 5, turn = 0
  while shift_start + rotation.shift <= hour(at) {
    shift_start += rotation.shift
    turn = (turn + 1) % rotation.people.size
  }

  var found = Holder { person: rotation.people[turn] }
  for each in schedule.overrides {
    if each.is_cover and skips_cover { continue }
    if each.role == role and each.span.start <= hour(at) < each.span.end {
      found = Holder { person: each.person, is_cover: each.is_cover, is_by_hand: not each.is_cover }
    }
  }

  found
}

fn is_sound(schedule: Schedule, at: Int) -> Bool {
  holder(schedule, :primary, at).person != holder(schedule, :backup, at).person
}

pub fn on_leave(world: World, person: Str, at: Int) -> Bool {
  world.leave.absences.any(
    each => each.person == person and each.span.start <= hour(at) < each.span.end
  )
}

// Returns whoever is named to cover a rotation's turn.
pub fn named_for(world: World, role: Role, at: Int) -> Text? {
  regular = holder(world.schedule, role, at, skips_cover: true)
  var named: Text? = none
  for each in world.leave.absences {
    if each.person == regular.person and each.span.start <= hour(at) < each.span.end {
      named = each.substitute else named
    }
  }

  if regular.is_by_hand { none } else { named }
}

pub fn is_busy(world: World, person: Str, at: Int) -> Bool {
  world.leave.busy.any(
    each => each.person == person and each.span.start <= hour(at) < each.span.end
  )
}

fn is_covering(schedule: Schedule, person: Str, at: Int) -> Bool {
  schedule.overrides.any(
    each => each.span.start <= hour(at) < each.span.end and each.person == person
  ) and hours_covered(schedule, person, at, at + 1) > 0
}

// Whether any of an hour is in a period that's over the cap. One that only touches the hour stands
// for one that's shifted a little to overlap it.
fn is_over_cap(world: World, at: Int, is_cover: fn(Int) -> Bool) -> Bool {
  cap = world.cap else return false
  period = cap.period / 1h
  around = List.filled_by(2 * period + 1, i => is_cover(at - period + i))
  for start in 0..=period + 1 {
    if 1h * around[start..start + period].count(each => each) > cap.limit { return true }
  }

  false
}

fn has_free_person(world: World, schedule: Schedule, at: Int) -> Bool {
  schedule.team().any(person => is_free(world, schedule, person, at))
}

fn is_free(world: World, schedule: Schedule, person: Str, at: Int) -> Bool {
  (schedule.rotations.primary.people + schedule.rotations.backup.people).has(person)
    and not on_leave(world, person, at)
    and not is_busy(world, person, at)
    and Role.all.all(role => holder(schedule, role, at).person != person)
    and not is_over_cap(world, at, other => other == at or is_covering(schedule, person, other))
}

// Whether a person would be free, but for cover that they were just given and aren't named for.
// Cover that they had to take to keep its old holder within the cap, as in a trade, is let off.
fn is_crowded_out(world: World, start: Schedule, end: Schedule, person: Str, at: Int) -> Bool {
  if not is_free(World { ..world, cap: none }, end, person, at) { return false }
  not is_over_cap(
    world,
    at,
    other => other == at or Role.all.any(role => {
      if holder(end, role, other) != Holder { person, is_cover: true } { return false }
      is_covering(start, person, other)
        or Role.all.any(either => named_for(world, either, other) == person)
        or had_to_pass(world, start, end, role, other)
    }),
  )
}

fn had_to_pass(world: World, start: Schedule, end: Schedule, role: Role, at: Int) -> Bool {
  was = holder(start, role, at)
  was.is_cover
    and is_over_cap(
      world,
      at,
      other => is_covering(start, was.person, other) or is_covering(end, was.person, other),
    )
}

// Whether all of some cover should pass to a person, and could if they gave up `theirs` for it.
fn could_take_for(world: World, schedule: Schedule, cover: Override, theirs: Override) -> Bool {
  person = theirs.person
  is_whole_stretch =
    [cover.span.start - 1h, cover.span.end].all(at => schedule.duty(cover.role, at) != cover.duty())
  if not cover.is_cover or cover.span.start < hour(world.now) or not is_whole_stretch {
    return false
  }

  for at in world.now..world.end {
    if not cover.span.has(hour(at)) { continue }
    regular = holder(schedule, cover.role, at, skips_cover: true)
    is_due = on_leave(world, regular.person, at)
      and not regular.is_by_hand
      and (is_busy(world, cover.person, at) or named_for(world, cover.role, at) == person)
    if not is_due or not is_free(World { ..world, cap: none }, schedule, person, at) {
      return false
    }

    is_over = is_over_cap(
      world,
      at,
      other => cover.span.has(hour(other))
        or (is_covering(schedule, person, other) and not theirs.span.has(hour(other))),
    )
    if is_over { return false }
  }

  true
}

// Whether an hour leaves nothing for a person to sort out.
fn is_all_well(world: World, schedule: Schedule, at: Int) -> Bool {
  team = schedule.rotations.primary.people + schedule.rotations.backup.people
  is_sound(schedule, at) and Role.all.all(role => {
    on_call = holder(schedule, role, at)
    regular = holder(schedule, role, at, skips_cover: true)
    other_regular = holder(schedule, role.other(), at, skips_cover: true)
    is_needed = on_leave(world, regular.person, at) or regular.person == other_regular.person
    is_good_cover = is_needed
      and not regular.is_by_hand
      and team.has(on_call.person)
      and not is_busy(world, on_call.person, at)
    not on_leave(world, on_call.person, at)
      and (not on_call.is_cover
        or (is_good_cover
          and not is_over_cap(world, at, other => is_covering(schedule, on_call.person, other))))
  })
}

// Returns what a run has to say, if another substitute covers an hour that someone is named for.
fn passed_over_at(world: World, schedule: Schedule, role: Role, at: Int) -> Text? {
  named = try named_for(world, role, at)
  (on_call, regular) = (holder(schedule, role, at), holder(schedule, role, at, skips_cover: true))
  if not world.now <= at < world.end or not on_call.is_cover or on_call.person == named {
    return none
  }

  "{named} is named for {regular.person}, but {on_call.person} is covering {role.name}"
}

fn passed_over_lines(world: World, schedule: Schedule) -> Text {
  var lines = ""
  for start in world.now..world.end {
    for role in [Role.primary, :backup] {
      words = passed_over_at(world, schedule, role, start) else continue
      if passed_over_at(world, schedule, role, start - 1) == words { continue }
      var end = start
      while passed_over_at(world, schedule, role, end) == words { end += 1 }
      for at in [start, end] {
        lines.add(zone.Zone.new_utc().format("%a %F %H:%M UTC  ", hour(at)))
      }

      lines.add("{words}\n")
    }
  }

  lines
}

pub fn hours_covered(schedule: Schedule, person: Str, start: Int, end: Int) -> Int {
  var covered = 0
  for at in start..end {
    covered += Role.all.count(
      role => holder(schedule, role, at) == Holder { person, is_cover: true }
    )
  }

  covered
}

// Returns an hour from which no override applies.
fn last_hour(schedule: Schedule) -> Int {
  schedule.overrides.map(each => (each.span.end - hour(0)) / 1h).max() else first_hour
}

// Whether one write, which took `before` to `after` on the way to `goal`, kept rules 1 to 3 and
// 5 to 7.
pub fn keeps_rules(world: World, before: Schedule, after: Schedule, goal: Schedule) -> Bool {
  if before.overrides.filter(each => not each.is_cover)
      != after.overrides.filter(each => not each.is_cover) {
    return false
  }

  for at in first_hour..max(last_hour(before), last_hour(after)) {
    if is_sound(before, at) and not is_sound(after, at) { return false }
    for role in Role.all {
      was = holder(before, role, at)
      now = holder(after, role, at)
      if now == was { continue }
      if at < world.now or was.is_by_hand or (now.is_cover and on_leave(world, now.person, at)) {
        return false
      }

      if now.is_cover and is_busy(world, now.person, at) { return false }
      if now.is_cover and is_over_cap(world, at, other => is_covering(goal, now.person, other)) {
        return false
      }

      if not on_leave(world, now.person, at) { continue }
      if now != holder(goal, role, at) { return false }
      if not now.is_by_hand and has_free_person(world, goal, at) { return false }
    }
  }

  true
}

// Whether going from `before` to `after` gives a person cover that has them over the cap.
fn takes_over_cap(world: World, before: Schedule, after: Schedule, person: Str) -> Bool {
  if world.cap is none { return false }
  for at in world.now..world.end {
    if is_covering(after, person, at)
        and not is_covering(before, person, at)
        and is_over_cap(world, at, other => is_covering(after, person, other)) {
      return true
    }
  }

  false
}

// Whether a person's cover passes to someone whose own passes back to them, perhaps through others.
fn is_trading(world: World, all: [Schedule], person: Str) -> Bool {
  (start, end) = (all[0], all[all.size - 1])
  var takers = Set<Text>()
  for _ in start.team() {
    for at in world.now..world.end {
      givers =
        start.team().filter(each => is_covering(start, each, at) and not is_covering(end, each, at))
      if not givers.any(giver => giver == person or takers.has(giver)) { continue }
      for role in Role.all {
        for held in all.map(state => holder(state, role, at)) {
          if held.is_cover and held != holder(start, role, at) { takers.add(held.person) }
        }
      }
    }
  }

  takers.has(person)
}

// ## Running the planner

pub fn plan(world: World, schedule: Schedule) -> List<Write> {
  ordering.writes(
    schedule,
    world.leave,
    hours(world.now, world.end),
    world.rest,
    world.cap,
    world.resume_from,
  )
}

pub fn ledger_of(world: World, goal: Schedule) -> Ledger? {
  world.cap.map(cap => ledger.around(goal, hours(world.now, world.end), cap))
}

// Returns the schedule before the first write and after each one.
pub fn states(world: World, start: Schedule) -> List<Schedule> {
  var schedule = copy start, all: List<Schedule> = [start]
  for write in plan(world, start) {
    schedule.apply(write)
    all.push(schedule)
  }

  all
}

// Checks a whole run, given its `states`.
pub fn check_run(world: World, all: [Schedule]) {
  (start, end) = (all[0], all[all.size - 1])
  for i, write in plan(world, start) {
    expect keeps_rules(world, all[i], all[i + 1], end)
    expect rules.allows(all[i], write, end, world.leave, hour(world.now), ledger_of(world, end))

    // A run may stop here for any length of time, so only a trade may count on a later write.
    if write is :add(cover) and takes_over_cap(world, all[i], all[i + 1], cover.person) {
      expect is_trading(world, all, cover.person)
    }
  }

  expect plan(world, end).is_empty()
  expect all.all(
    state => state.overrides.all(each => not each.is_cover or each.span.end <= hour(world.end))
  )

  // No two people are left with cover that they could trade.
  for one in end.overrides {
    expect not end.overrides.any(
      other => could_take_for(world, end, one, other) and could_take_for(world, end, other, one)
    )
  }

  for at in world.now..world.end {
    for role in Role.all {
      last = holder(end, role, at)
      regular = holder(end, role, at, skips_cover: true)

      // Nobody on leave is paged on the way, unless they were at the start or are at the end.
      if not on_leave(world, holder(start, role, at).person, at)
          and not on_leave(world, last.person, at) {
        expect all.all(state => not on_leave(world, holder(state, role, at).person, at))
      }

      // Being busy never hands the pager back to someone on leave.
      first = holder(start, role, at)
      if first.is_cover
          and not last.is_cover
          and not last.is_by_hand
          and on_leave(world, last.person, at) {
        expect on_leave(world, first.person, at)
          or not start.team().has(first.person)
          or holder(end, role.other(), at).person == first.person
      }

      // A stand-in is within the cap, along with the cover that they hold then and go on to keep.
      for state in all {
        if world.cap is none or role is :primary { break }
        held = holder(state, role, at)
        if not held.is_cover or held == first or held == last { continue }
        expect not is_over_cap(
          world,
          at,
          other => other == at
            or (is_covering(state, held.person, other) and is_covering(end, held.person, other)),
        )
      }

      // No cover is left duplicated or hidden.
      copies = end.overrides.count(
        each => each.is_cover and each.role == role and each.span.start <= hour(at) < each.span.end
      )
      expect copies == if last.is_cover { 1 } else { 0 }

      // Under a cap, a stretch of new cover is one override.
      is_new = last.is_cover and last != first
      if world.cap is not none
          and is_new
          and holder(end, role, at + 1) == last
          and holder(start, role, at + 1) != last {
        expect not end.overrides.any(
          each => each.is_cover and each.role == role and each.span.end == hour(at + 1)
        )
      }

      // A named person isn't left free, and nobody ends up with new cover that isn't needed.
      if named_for(world, role, at) is some(person) {
        expect not is_free(world, end, person, at)

        // A run that's finishing a trade shared out the room when it began.
        if world.resume_from is none { expect not is_crowded_out(world, start, end, person, at) }
      }

      other_regular = holder(end, role.other(), at, skips_cover: true)
      is_needed = on_leave(world, regular.person, at) or regular.person == other_regular.person
      if is_new { expect is_needed and not regular.is_by_hand }

      // While anyone is free, everything that can be mended is, and no other cover is left.
      if not has_free_person(world, end, at) { continue }
      if regular.is_by_hand and other_regular.is_by_hand and is_needed { continue }
      expect is_sound(end, at)
      expect last.is_by_hand or not on_leave(world, last.person, at)
      expect not last.is_cover or (is_needed and not regular.is_by_hand)
    }
  }

  var needs_attention = false
  for at in world.now..world.end {
    if not is_all_well(world, end, at) { needs_attention = true }
  }

  shown =
    report.summary(end, world.leave, hours(world.now, world.end), zone.Zone.new_utc(), world.cap)
  expect shown.needs_attention == needs_attention

  lines = passed_over_lines(world, end)
  section = shown.text.cut_text("\nNeeds attention").0.cut_text("\nNamed, but not covering\n").1
  expect if lines.is_empty() { section is none } else { section == lines }

  total = tally.within(end, hours(first_hour, world.end))
  for person in names {
    expect total.of(person) == 1h * hours_covered(end, person, first_hour, world.end)
  }
}

test "a run keeps the rules, and so does a rerun from wherever it was stopped" (seed: u64) {
  world = random_world(seed)
  for stopped in states(world, world.schedule) { check_run(world, states(world, stopped)) }
}

test "the rules hold in the same 2,000 teams every time" {
  set_time_limit(120s)
  for seed in 0..2000 {
    world = random_world(u64(seed))
    check_run(world, states(world, world.schedule))
  }
}

fn check_limited(seed: u64) { check_every_stop(limited_world(seed)) }

fn check_every_stop(world: World) {
  all = states(world, world.schedule)
  for stopped in all {
    rerun = states(world, stopped)
    check_run(world, rerun)

    // The two plans together have to keep the cap, unless the first stopped halfway through a
    // trade.
    end = rerun[rerun.size - 1]
    is_halfway =
      stopped.team().any(person => takes_over_cap(world, world.schedule, stopped, person))
    if is_halfway {
      check_going_on(world, stopped, all[all.size - 1])
    } else {
      expect keeps_rules(world, world.schedule, end, end)
    }
  }
}

// A run that plans again in a trade, as it does after a lost reply or once the clock has moved on,
// still has to keep the cap.
fn check_going_on(world: World, halfway: Schedule, goal: Schedule) {
  start = world.schedule
  given = goal.overrides.filter(
    each => start.duty(each.role, each.span.start) != each.duty()
      and each.is_cover
      and each.span.start >= hour(world.now)
  )
  for now in world.now..=world.now + 1 {
    later = World { ..world, now, resume_from: Progress { goal, given } }
    resumed = states(later, halfway)
    check_run(later, resumed)
    end = resumed[resumed.size - 1]
    for person in start.team().filter(each => takes_over_cap(world, start, end, each)) {
      // It can't if the clock came between two changes to the first hour, and nobody can take any
      // of what the person was given.
      at_first = [start, halfway, goal].map(state => state.duties(hour(world.now)))
      expect now > world.now and at_first[0] != at_first[1] and at_first[1] != at_first[2]
      for at in now..world.end {
        if is_covering(end, person, at) and not is_covering(start, person, at) {
          expect not has_free_person(world, end, at)
        }
      }
    }
  }
}

test "with limits, a run keeps the rules, and so does a rerun from wherever it stopped" (
  seed: u64,
) {
  check_limited(seed)
}

test "with limits, the rules hold in the same 1,000 teams every time" {
  set_time_limit(120s)
  first = 100 * each(0..10)
  for seed in first..first + 100 { check_limited(u64(seed)) }
}

// In these, a stand-in only has room because other cover of theirs is about to be removed.
test "room that's left by a swap is used in the same run" {
  check_limited(each<u64>(6584, 11930, 20763, 21326))
}

test "a stand-in's room can be used again once the swap is over" { check_limited(103_612) }

test "one swap doesn't wait for the room of another's stand-in" { check_limited(265_650) }

test "with names, a run keeps the rules, and so does a rerun from wherever it stopped" (seed: u64) {
  check_every_stop(named_world(seed))
}

test "with names, the rules hold in the same 500 teams every time" {
  set_time_limit(120s)
  first = 100 * each(0..5)
  for seed in first..first + 100 { check_every_stop(named_world(u64(seed))) }
}

test "near the cap, a run keeps the rules, and so does a rerun from wherever it stopped" (
  seed: u64,
) {
  check_every_stop(crowded_world(seed))
}

test "room goes to named cover even if a first try didn't free it" {
  check_every_stop(crowded_world(6055))
}

test "room goes to named cover even if the tries go in circles" {
  check_every_stop(
    crowded_world(each<u64>(1819, 5681, 20_764, 62_074, 78_538, 128_389, 151_452, 175_853))
  )
}

test "a trade that canceled cover was in the way of is made in the same run" {
  check_every_stop(crowded_world(each<u64>(16_924, 30_017, 40_922, 60_028)))
}

test "moving to the other role makes no room, so it's no part of a trade" {
  check_every_stop(crowded_world(each<u64>(25_793, 101_198)))
}

test "near the cap, the rules hold in the same 500 teams every time" {
  set_time_limit(120s)
  first = 100 * each(0..5)
  for seed in first..first + 100 { check_every_stop(crowded_world(u64(seed))) }
}

test "a run that plans again finishes its trade, though a fresh plan wouldn't" {
  check_every_stop(crowded_world(each<u64>(611, 2026, 4592, 6186, 237_244)))
}

test "cover that a slow run gave passes on, where it no longer fits" {
  check_every_stop(crowded_world(each<u64>(23_813, 43_588, 58_802)))
}
