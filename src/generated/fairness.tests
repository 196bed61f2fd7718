// Checks who is chosen against "Who covers" in README.md, with a model that goes hour by hour.
import ../samples { hour, hours }
import ../schedule { Role }
import ../substitutes
import ./generators { limited_world, named_world, random_world }
import ./model { Holder, holder, is_busy, named_for, on_leave }
import ./worlds { World, first_hour, names }

// Who holds each role in each hour. An hour that still needs a substitute has no entry.
type Roster {
  world: World,
  holders: Map<(Role, Int), Holder> = Map(),
  counted_at_first: Set<(Text, Int)> = Set(),  // cover that a named person has since taken
  relieved: Map<Int, Holder?> = Map(),         // whom a named person took the backup from
}

fn needs_cover(world: World, role: Role, at: Int) -> Bool {
  regular = holder(world.schedule, role, at, skips_cover: true)
  other = holder(world.schedule, role.other(), at, skips_cover: true)
  gives_way = regular.person == other.person and (role is :backup or other.is_by_hand)
  not regular.is_by_hand and (gives_way or on_leave(world, regular.person, at))
}

fn Roster.is_free(self, person: Str, at: Int) -> Bool {
  @could_stay(person, at) and not is_busy(@world, person, at)
}

fn Roster.could_stay(self, person: Str, at: Int) -> Bool {
  Role.all.any(role => @world.schedule.rotations.of(role).people.has(person))
    and not on_leave(@world, person, at)
    and not Role.all.any(role => @holders.get((role, at)) is some(held) and held.person == person)
}

// Enters the duties that need no new substitute.
fn Roster.keep(edit self, at: Int) {
  is_planned = @world.now <= at < @world.end
  for role in Role.all {
    if is_planned and needs_cover(@world, role, at) { continue }
    @holders[(role, at)] = holder(@world.schedule, role, at, skips_cover: is_planned)
  }

  for role in Role.all {
    current = holder(@world.schedule, role, at)
    if not @holders.has((role, at)) and current.is_cover and @is_free(current.person, at) {
      @holders[(role, at)] = current
    }
  }
}

// Returns whoever is named for an hour, if they could take it but for the other role.
fn Roster.first_choice(self, role: Role, at: Int) -> Text? {
  person = try named_for(@world, role, at)
  is_away = on_leave(@world, person, at) or is_busy(@world, person, at)
  if not is_away and @has_room(person, at, at) { person } else { none }
}

// Gives an hour to whoever is named for it.
fn Roster.name(edit self, role: Role, at: Int) {
  person = @first_choice(role, at) else return
  given = Holder { person, is_cover: true }
  is_relieved = @holders.get((role.other(), at)) == given
    and @first_choice(role.other(), at) is some(other)
    and other != person
  if not is_relieved and not @is_free(person, at) { return }
  if role is :backup { @relieved[at] = @holders.get((role, at)) }
  @hand_over(role, at, given)
}

// The old holder's cover counts toward their cap until the write has been made.
fn Roster.hand_over(edit self, role: Role, at: Int, take given: Holder) {
  before = holder(@world.schedule, role, at).person
  if @is_counted(before, at) { @counted_at_first.add((before, at)) }
  @holders[(role, at)] = given
}

// The only free person goes to the primary, even if the backup names them.
fn Roster.put_primary_first(edit self, at: Int) {
  before = copy @relieved.get(at) else return
  if @holders.has((:primary, at)) or names.any(person => @reach(person, :primary, at) > at) {
    return
  }

  @hand_over(:primary, at, @holders.swap_remove((:backup, at)) else panic("it was given"))
  if before is some(held) { @holders[(:backup, at)] = held }
}

// Cover that nobody can take stays with its busy holder.
fn Roster.keep_busy(edit self, role: Role, at: Int) {
  current = holder(@world.schedule, role, at)
  if @holders.has((role, at)) or not current.is_cover or not is_busy(@world, current.person, at) {
    return
  }

  if @could_stay(current.person, at) and names.all(person => @reach(person, role, at) == at) {
    @holders[(role, at)] = current
  }
}

// Whether the cap counts this hour. Cover that a person is busy for counts until it has passed on.
fn Roster.is_counted(self, person: Str, at: Int) -> Bool {
  if @counted_at_first.has(("{person}", at)) { return true }
  at >= first_hour and Role.all.any(role => match @holders.get((role, at)) {
    some(held) => held == Holder { person, is_cover: true }
    none => holder(@world.schedule, role, at) == Holder { person, is_cover: true }
      and @could_stay(person, at)
  })
}

// Whether a person who took the hours from `start` could take the hour `at` as well.
fn Roster.has_room(self, person: Str, start: Int, at: Int) -> Bool {
  cap = @world.cap else return true
  period = cap.period / 1h
  for first in at - period + 1..=at {
    var total = 0s
    for other in first..first + period {
      if start <= other <= at or @is_counted(person, other) { total += 1h }
    }

    if total > cap.limit { return false }
  }

  true
}

// Returns the hour up to which a person could cover, within the shift that `start` is in.
fn Roster.reach(self, person: Str, role: Role, start: Int) -> Int {
  rotation = @world.schedule.rotations.of(role)
  var end = start
  while not @holders.has((role, end)) and @is_free(person, end) and @has_room(person, start, end) {
    end += 1
    if (hour(end) - rotation.start) / 1h % (rotation.shift / 1h) == 0 { break }
  }

  end
}

// The lowest rank is chosen.
fn Roster.rank(self, person: Str, role: Role, start: Int) -> (Int, Int, Int) {
  end = @reach(person, role, start)
  var rest = @world.rest / 1h, covered = 0
  for (_, at), held in @holders {
    if held.person != person { continue }
    rest = min(rest, if at < start { start - at - 1 } else { at - end })
    if held.is_cover { covered += 1 }
  }

  (-rest, -end, covered)
}

fn Roster.fill(edit self, role: Role, start: Int) {
  able = names.filter(person => @reach(person, role, start) > start)
  person = able.min_by(each => (@rank(each, role, start), each[..])) else {
    @put_primary_first(start)
    @keep_busy(role, start)
    return
  }

  end = @reach(person, role, start)
  for at in start..end { @holders[(role, at)] = Holder { person, is_cover: true } }
}

fn check_choices(world: World) {
  var roster = Roster { world }
  for at in first_hour..=world.end + world.rest / 1h { roster.keep(at) }
  for role in Role.all {
    for at in world.now..world.end { roster.name(role, at) }
  }

  for role in Role.all {
    for at in world.now..world.end {
      roster.put_primary_first(at)
      for either in Role.all { roster.keep_busy(either, at) }
    }

    for at in world.now..world.end { roster.fill(role, at) }
  }

  window = hours(world.now, world.end)
  for each in substitutes.assign(world.schedule, world.leave, window, world.rest, world.cap) {
    for (role, at), expected in roster.holders {
      if expected.is_cover and each.slot.span.has(hour(at)) {
        expect each.planned.of(role).person == expected.person
      }
    }
  }
}

// The model doesn't know which cover may have to stay to keep the roles apart, and the cap counts
// that. So a team with a cap starts with none, and runs.tests checks the teams that have some.
fn untangled(take world: World) -> World {
  if world.cap is none { return world }
  for at in world.now..world.end {
    regulars = Role.all.map(role => holder(world.schedule, role, at, skips_cover: true).person)
    world.schedule.overrides.retain(
      each => not (each.is_cover
        and each.span.has(hour(at))
        and (regulars[0] == regulars[1] or regulars.has(each.person)))
    )
  }

  world
}

test "substitutes are chosen in the order of preference" (seed: u64) {
  check_choices(random_world(seed))
  check_choices(untangled(limited_world(seed)))
  check_choices(untangled(named_world(seed)))
}

test "the order of preference holds in the same 2,000 teams every time" {
  set_time_limit(120s)
  for seed in 0..2000 {
    check_choices(random_world(u64(seed)))
    check_choices(untangled(limited_world(u64(seed))))
    check_choices(untangled(named_world(u64(seed))))
  }
}
