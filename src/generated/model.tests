// A slow model of the rules in NOTES.md, which goes hour by hour. It uses the program's types, but
// calls none of its functions, so that a slip in one of those can't be in both.
import zone
import ../samples { hour }
import ../schedule { Override, Role, Schedule, Span }
import ./worlds { World, first_hour }

pub data Holder { person: Text, is_cover: Bool = false, is_by_hand: Bool = false }

pub fn holder(schedule: Schedule, role: Role, at: Int, skips_cover: Bool = false) -> Holder {
  holder_at(schedule, role, hour(at), skips_cover)
}

fn holder_at(schedule: Schedule, role: Role, time: Moment, skips_cover: Bool = false) -> Holder {
  rotation = if role is :primary { schedule.rotations.primary } else { schedule.rotations.backup }
  var shift_start = rotation.start - rotation.shift * rotation.people.size * 5, turn = 0
  while shift_start + rotation.shift <= time {
    shift_start += rotation.shift
    turn = (turn + 1) % rotation.people.size
  }

  var found = Holder { person: rotation.people[turn] }
  for each in schedule.overrides {
    if each.is_cover and skips_cover { continue }
    if each.role == role and each.span.start <= time < each.span.end {
      found = Holder { person: each.person, is_cover: each.is_cover, is_by_hand: not each.is_cover }
    }
  }

  found
}

fn includes(span: Span, at: Int) -> Bool { span.start <= hour(at) < span.end }

// Returns everyone who is in a rotation, once each.
pub fn team_of(schedule: Schedule) -> List<Text> {
  var team = List<Text>()
  for person in schedule.rotations.primary.people + schedule.rotations.backup.people {
    _ = team.push_unique(person)
  }

  team
}

pub fn is_sound(schedule: Schedule, at: Int) -> Bool {
  holder(schedule, :primary, at).person != holder(schedule, :backup, at).person
}

pub fn on_leave(world: World, person: Str, at: Int) -> Bool {
  world.leave.absences.any(each => each.person == person and includes(each.span, at))
}

// Whether a role's regular is on leave or has both roles.
pub fn calls_for_cover(world: World, role: Role, at: Int) -> Bool {
  regular = holder(world.schedule, role, at, skips_cover: true).person
  other: Role = if role is :primary { :backup } else { :primary }
  on_leave(world, regular, at)
    or holder(world.schedule, other, at, skips_cover: true).person == regular
}

// Returns whoever is named to cover a rotation's turn.
pub fn named_for(world: World, role: Role, at: Int) -> Text? {
  regular = holder(world.schedule, role, at, skips_cover: true)
  var named: Text? = none
  for each in world.leave.absences {
    if each.person == regular.person and includes(each.span, at) {
      named = each.substitute else named
    }
  }

  if regular.is_by_hand { none } else { named }
}

pub fn is_busy(world: World, person: Str, at: Int) -> Bool {
  world.leave.busy.any(each => each.person == person and includes(each.span, at))
}

pub fn is_covering(schedule: Schedule, person: Str, at: Int) -> Bool {
  schedule.overrides.any(each => includes(each.span, at) and each.person == person)
    and hours_covered(schedule, person, at, at + 1) > 0
}

// Whether any of an hour is in a period that's over the cap. One that only touches the hour stands
// for one that's shifted a little to overlap it.
pub fn is_over_cap(world: World, at: Int, is_cover: fn(Int) -> Bool) -> Bool {
  cap = world.cap else return false
  period = cap.period / 1h
  around = List.filled_by(2 * period + 1, i => is_cover(at - period + i))
  for start in 0..=period + 1 {
    if 1h * around[start..start + period].count(each => each) > cap.limit { return true }
  }

  false
}

pub fn has_free_person(world: World, schedule: Schedule, at: Int) -> Bool {
  team_of(schedule).any(person => is_free(world, schedule, person, at))
}

pub fn is_free(world: World, schedule: Schedule, person: Str, at: Int) -> Bool {
  team_of(schedule).has(person)
    and not on_leave(world, person, at)
    and not is_busy(world, person, at)
    and Role.all.all(role => holder(schedule, role, at).person != person)
    and not is_over_cap(world, at, other => other == at or is_covering(schedule, person, other))
}

// Whether a person would be free, but for cover that they were just given and aren't named for.
// Cover that they had to take to keep its old holder within the cap, as in a trade, is let off.
pub fn is_crowded_out(world: World, start: Schedule, end: Schedule, person: Str, at: Int) -> Bool {
  if not is_free(World { ..world, cap: none }, end, person, at) { return false }
  not is_over_cap(
    world,
    at,
    other => other == at or Role.all.any(role => {
      if holder(end, role, other) != Holder { person, is_cover: true } { return false }
      is_covering(start, person, other)
        or Role.all.any(either => named_for(world, either, other) == person)
        or had_to_pass(world, start, end, role, other)
    }),
  )
}

fn had_to_pass(world: World, start: Schedule, end: Schedule, role: Role, at: Int) -> Bool {
  was = holder(start, role, at)
  was.is_cover
    and is_over_cap(
      world,
      at,
      other => is_covering(start, was.person, other) or is_covering(end, was.person, other),
    )
}

// Whether all of some cover should pass to a person, and could if they gave up `theirs` for it.
pub fn could_take_for(world: World, schedule: Schedule, cover: Override, theirs: Override) -> Bool {
  person = theirs.person
  if not cover.is_cover or cover.span.start < hour(world.now) { return false }
  is_whole_stretch = [cover.span.start - 1h, cover.span.end].all(
    time => holder_at(schedule, cover.role, time) != Holder { person: cover.person, is_cover: true }
  )
  if not is_whole_stretch { return false }

  for at in world.now..world.end {
    if not includes(cover.span, at) { continue }
    regular = holder(schedule, cover.role, at, skips_cover: true)
    is_due = on_leave(world, regular.person, at)
      and not regular.is_by_hand
      and (is_busy(world, cover.person, at) or named_for(world, cover.role, at) == person)
    if not is_due or not is_free(World { ..world, cap: none }, schedule, person, at) {
      return false
    }

    is_over = is_over_cap(
      world,
      at,
      other => includes(cover.span, other)
        or (is_covering(schedule, person, other) and not includes(theirs.span, other)),
    )
    if is_over { return false }
  }

  true
}

// Whether an hour leaves nothing for a person to sort out.
pub fn is_all_well(world: World, schedule: Schedule, at: Int) -> Bool {
  team = team_of(schedule)
  is_sound(schedule, at) and Role.all.all(role => {
    on_call = holder(schedule, role, at)
    regular = holder(schedule, role, at, skips_cover: true)
    is_good_cover = calls_for_cover(world, role, at)
      and not regular.is_by_hand
      and team.has(on_call.person)
      and not is_busy(world, on_call.person, at)
    not on_leave(world, on_call.person, at)
      and (not on_call.is_cover
        or (is_good_cover
          and not is_over_cap(world, at, other => is_covering(schedule, on_call.person, other))))
  })
}

// Returns what a run has to say, if another substitute covers an hour that someone is named for.
fn passed_over_at(world: World, schedule: Schedule, role: Role, at: Int) -> Text? {
  named = try named_for(world, role, at)
  (on_call, regular) = (holder(schedule, role, at), holder(schedule, role, at, skips_cover: true))
  if not world.now <= at < world.end or not on_call.is_cover or on_call.person == named {
    return none
  }

  "{named} is named for {regular.person}, but {on_call.person} is covering {role.name}"
}

pub fn passed_over_lines(world: World, schedule: Schedule) -> Text {
  var lines = ""
  for start in world.now..world.end {
    for role in [Role.primary, :backup] {
      words = passed_over_at(world, schedule, role, start) else continue
      if passed_over_at(world, schedule, role, start - 1) == words { continue }
      var end = start
      while passed_over_at(world, schedule, role, end) == words { end += 1 }
      for at in [start, end] {
        lines.add(zone.Zone.new_utc().format("%a %F %H:%M UTC  ", hour(at)))
      }

      lines.add("{words}\n")
    }
  }

  lines
}

pub fn hours_covered(schedule: Schedule, person: Str, start: Int, end: Int) -> Int {
  var covered = 0
  for at in start..end {
    covered += Role.all.count(
      role => holder(schedule, role, at) == Holder { person, is_cover: true }
    )
  }

  covered
}

// Returns an hour from which no override applies.
fn last_hour(schedule: Schedule) -> Int {
  schedule.overrides.map(each => (each.span.end - hour(0)) / 1h).max() else first_hour
}

// Whether one write, which took `before` to `after` on the way to `goal`, kept rules 1 to 3 and
// 5 to 7.
pub fn keeps_rules(world: World, before: Schedule, after: Schedule, goal: Schedule) -> Bool {
  if before.overrides.filter(each => not each.is_cover)
      != after.overrides.filter(each => not each.is_cover) {
    return false
  }

  for at in first_hour..max(last_hour(before), last_hour(after)) {
    if is_sound(before, at) and not is_sound(after, at) { return false }
    for role in Role.all {
      was = holder(before, role, at)
      now = holder(after, role, at)
      if now == was { continue }
      if at < world.now or was.is_by_hand or (now.is_cover and on_leave(world, now.person, at)) {
        return false
      }

      if now.is_cover and is_busy(world, now.person, at) { return false }
      if now.is_cover and is_over_cap(world, at, other => is_covering(goal, now.person, other)) {
        return false
      }

      if not on_leave(world, now.person, at) { continue }
      if now != holder(goal, role, at) { return false }
      if not now.is_by_hand and has_free_person(world, goal, at) { return false }
    }
  }

  true
}

// Whether going from `before` to `after` gives a person cover that has them over the cap.
pub fn takes_over_cap(world: World, before: Schedule, after: Schedule, person: Str) -> Bool {
  if world.cap is none { return false }
  for at in world.now..world.end {
    if is_covering(after, person, at)
        and not is_covering(before, person, at)
        and is_over_cap(world, at, other => is_covering(after, person, other)) {
      return true
    }
  }

  false
}

// Whether a person's cover passes to someone whose own passes back to them, perhaps through others.
pub fn is_trading(world: World, schedules: [Schedule], person: Str) -> Bool {
  (start, end) = (schedules[0], schedules[schedules.size - 1])
  var takers = Set<Text>()
  for _ in team_of(start) {
    for at in world.now..world.end {
      givers = team_of(start)
        .filter(each => is_covering(start, each, at) and not is_covering(end, each, at))
      if not givers.any(giver => giver == person or takers.has(giver)) { continue }
      for role in Role.all {
        for held in schedules.map(state => holder(state, role, at)) {
          if held.is_cover and held != holder(start, role, at) { takers.add(held.person) }
        }
      }
    }
  }

  takers.has(person)
}
