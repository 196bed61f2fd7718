// How each slot gets from who is on call now to who should be, and who stands in on the way.
import ./ledger { Ledger }
import ./schedule {
  ByRole, Duty, Override, Role, Schedule, Span, is_clash, is_swap, people_covering,
}
import ./substitutes { Assignment }
import ./timeline { Slot }

// How one slot gets to its plan. `interim_backup` is the backup while the primary changes.
pub data Route { span: Span, current: ByRole<Duty>, interim_backup: Duty, planned: ByRole<Duty> }

pub fn Route.is_swap(self) -> Bool { is_swap(@current, @planned) }

// Puts off giving a role back to its regular, unless a swap or the new cover depends on that.
pub fn Route.only_adding(self) -> Route {
  var added = copy @current
  for role in Role.all {
    if @planned.of(role).source is :cover { added.of(role) = @planned.of(role) }
  }

  cant_wait = @is_swap() or (is_clash(added) and added != @current)
  if cant_wait or added == @planned { return self }
  Route { ..self, interim_backup: @current.backup, planned: added }
}

// Puts off the `waiting` cover, and any change in the other role that depends on it.
pub fn Route.without(self, waiting: [Override]) -> Route {
  var step = copy @planned
  for role in Role.all {
    if step.of(role) != @current.of(role)
        and waiting.any(cover => cover.applies(role, @span.start)) {
      step.of(role) = @current.of(role)
    }
  }

  if step == @planned { return self }
  if is_clash(step) and not is_clash(@current) { step = @current }
  Route { ..self, interim_backup: @current.backup, planned: step }
}

// Leaves what remains of the route once a step along it has been taken.
fn Route.advance(edit self, step: Route) {
  if step.planned.backup != @current.backup { @interim_backup = step.planned.backup }
  @current = step.planned
}

// Cover that uses a stand-in's room again, and so has to wait until their swap is over. `swap` is
// the position of that swap's route.
pub data AfterSwap { swap: Size, cover: Override }

// The way to a goal: routes that fill the window in order, and the cover that waits for any of
// them.
pub data Course { routes: List<Route>, after_swaps: List<AfterSwap> = [] }

// Whether a role's new cover at some moment is waiting for a swap.
pub fn Course.waits_for_swap(self, role: Role, at: Moment) -> Bool {
  @after_swaps.any(each => each.cover.applies(role, at))
}

// Takes a step along each route, and returns the steps.
pub fn Course.advance(edit self, step: fn(Route) -> Route) -> List<Route> {
  steps = @routes.map(step)
  for i, edit each in @routes { each.advance(steps[i]) }
  @after_swaps.retain(each => @routes[each.swap].is_swap())
  steps
}

// Returns the cover that the routes newly give, with one override for each stretch.
pub fn new_cover(routes: [Route]) -> List<Override> {
  Role.all.flat_map(role => stretches(routes, role, each => {
    if each.planned.of(role) == each.current.of(role) { none } else { each.planned.of(role) }
  }))
}

// The parts of a swap aren't joined, since a stand-in may only have room for one at a time.
pub fn stand_in_cover(routes: [Route]) -> List<Override> {
  routes.filter(each => each.is_swap()).map(each => Override {
    role: :backup,
    person: each.interim_backup.person,
    span: each.span,
    is_cover: true,
  })
}

// Returns an override for each stretch, which is an unbroken time in which one person covers a
// role.
fn stretches(routes: [Route], role: Role, duty_of: fn(Route) -> Duty?) -> List<Override> {
  var found = List<Override>()
  for run in routes.chunks_by(duty_of) {
    duty = duty_of(run[0]) else continue
    span = Span { start: run[0].span.start, end: run[run.size - 1].span.end }
    if duty.source is :cover {
      found.push(Override { role, person: duty.person, span, is_cover: true })
    }
  }

  found
}

// Puts the same people on call as following the routes would, with no thought for the writes.
pub fn carry_out(edit schedule: Schedule, routes: [Route]) {
  now = routes[0].span.start
  schedule.overrides.retain(each => not each.is_cover or each.span.start < now)
  for edit each in schedule.overrides {
    if each.is_cover {
      each.span = Span { ..each.span, end: min(each.span.end, now) }
    }
  }

  for role in Role.all {
    schedule.overrides += stretches(routes, role, each => each.planned.of(role))
  }
}

// A stand-in may keep the role if the run stops, so it has to fit with all else that they may hold.
pub fn with_stand_ins(assignments: [Assignment], team: [Text], take held: Ledger) -> List<Route> {
  for each in assignments {
    for person in people_covering(each.planned) { held.add(person, each.slot.span) }
  }

  var routes = List<Route>()
  for assignment in assignments {
    if is_swap(assignment.slot.current, assignment.planned) {
      routes += swap_in_parts(assignment, team, edit held)
    } else {
      routes.push(route(assignment, team))
    }
  }

  routes
}

// Gives each part of a swap to the stand-in whom the cap lets take the most of it.
fn swap_in_parts(assignment: Assignment, team: [Text], edit held: Ledger) -> List<Route> {
  slot = assignment.slot
  able = team.filter(person => can_stand_in(slot, person))
  var parts = List<Route>(), start = slot.span.start
  while start < slot.span.end {
    left = Span { start, end: slot.span.end }
    var stand_ins = able.filter(person => held.reach(person, left) > start)
    stand_ins.sort_by(person => left.end - held.reach(person, left))
    end = match stand_ins.first() {
      some(person) => held.reach(person, left)
      none => held.first_room(able, left)
    }

    var part = copy assignment
    part.slot.span = Span { start, end }
    if stand_ins.first() is some(person) { held.add(person, part.slot.span) }
    parts.push(route(part, stand_ins.first_items(1)))
    start = end
  }

  parts
}

pub fn can_stand_in(slot: Slot, person: Str) -> Bool {
  slot.is_available(person)
    and person != slot.current.primary.person
    and person != slot.current.backup.person
}

pub fn route(assignment: Assignment, team: [Text]) -> Route {
  // It ends at the plan, or stays where it is because nobody can stand in.
  claim result.span == assignment.slot.span
  claim result.planned == assignment.planned
    or (result.planned == assignment.slot.current and every person in team {
      assignment.slot.away.has(person)
        or assignment.slot.busy.has(person)
        or person == result.planned.primary.person
        or person == result.planned.backup.person
    })

  // A stand-in is in the team, and is neither on leave nor busy.
  claim result.interim_backup == assignment.slot.current.backup
    or result.interim_backup == result.planned.backup
    or (team.has(result.interim_backup.person)
      and not assignment.slot.away.has(result.interim_backup.person)
      and not assignment.slot.busy.has(result.interim_backup.person))

  // The interim backup is neither the old primary nor the new one.
  claim if not is_clash(assignment.slot.current) and not is_clash(assignment.planned) {
    result.interim_backup.person != assignment.slot.current.primary.person
      and result.interim_backup.person != result.planned.primary.person
  }

  Assignment { slot, planned } = assignment
  current = slot.current
  direct = Route { span: slot.span, current, interim_backup: current.backup, planned }
  if is_clash(current) or planned.primary.person != current.backup.person { return direct }
  if planned.backup.person != current.primary.person {
    return Route { ..direct, interim_backup: planned.backup }
  }

  // The two are swapping roles, and whichever moved first would have both. A third person has to
  // stand in as backup, and if there's none, the two stay as they are.
  stand_in = team.first_where(person => can_stand_in(slot, person))
  match stand_in {
    some(person) => Route { ..direct, interim_backup: Duty { person, source: :cover } }
    none => Route { ..direct, planned: current }
  }
}
