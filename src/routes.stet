// Works out where each slot should end up, and who stands in while two people swap roles.
import ./leave { Leave }
import ./ledger { Cap, Ledger }
import ./schedule { ByRole, Duty, Role, Schedule, Span, is_clash, is_swap }
import ./substitutes { Assignment }
import ./timeline { Slot }

// How one slot gets to its plan. `interim_backup` is the backup while the primary changes.
pub data Route { span: Span, current: ByRole<Duty>, interim_backup: Duty, planned: ByRole<Duty> }

// Puts off giving a role back to its regular, unless a swap or the new cover depends on that.
pub fn Route.only_adding(self) -> Route {
  var added = copy @current
  for role in Role.all {
    if @planned.of(role).source is :cover { added.of(role) = @planned.of(role) }
  }

  cant_wait = is_swap(@current, @planned) or (is_clash(added) and added != @current)
  if cant_wait or added == @planned { return self }
  Route { ..self, interim_backup: @current.backup, planned: added }
}

pub fn plan(
  schedule: Schedule,
  leave: Leave,
  window: Span,
  rest: Duration,
  cap: Cap?,
) -> List<Route> {
  assignments = substitutes.assign(schedule, leave, window, rest, cap)
  team = schedule.team()
  limit = cap else return assignments.map(assignment => route(assignment, team))

  // A stand-in may keep the role if the run stops, so it has to fit with all else that they may
  // hold.
  var held = ledger.within(schedule, timeline.history(window), limit)
  for assignment in assignments {
    for person in assignment.people_counted(team) { held.add(person, assignment.slot.span) }
  }

  var all = List<Route>()
  for assignment in assignments {
    if is_swap(assignment.slot.current, assignment.planned) {
      all += swap_in_parts(assignment, team, edit held)
    } else {
      all.push(route(assignment, team))
    }
  }

  all
}

// Gives each part of a swap to the stand-in whom the cap lets take the most of it.
fn swap_in_parts(assignment: Assignment, team: [Text], edit held: Ledger) -> List<Route> {
  slot = assignment.slot
  able = team.filter(person => can_stand_in(slot, person))
  var parts = List<Route>(), start = slot.span.start
  while start < slot.span.end {
    left = Span { start, end: slot.span.end }
    var stand_ins = able.filter(person => held.reach(person, left) > start)
    stand_ins.sort_by(person => left.end - held.reach(person, left))
    end = match stand_ins.first() {
      some(person) => held.reach(person, left)
      none => held.first_room(able, left)
    }

    var part = copy assignment
    part.slot.span = Span { start, end }
    if stand_ins.first() is some(person) { held.add(person, part.slot.span) }
    parts.push(route(part, stand_ins.first_items(1)))
    start = end
  }

  parts
}

fn can_stand_in(slot: Slot, person: Str) -> Bool {
  slot.is_available(person)
    and person != slot.current.primary.person
    and person != slot.current.backup.person
}

fn route(assignment: Assignment, team: [Text]) -> Route {
  // It ends at the plan, or stays where it is because nobody can stand in.
  claim result.span == assignment.slot.span
  claim result.planned == assignment.planned
    or (result.planned == assignment.slot.current and every person in team {
      assignment.slot.away.has(person)
        or assignment.slot.busy.has(person)
        or person == result.planned.primary.person
        or person == result.planned.backup.person
    })

  // A stand-in is in the team, and is neither on leave nor busy.
  claim result.interim_backup == assignment.slot.current.backup
    or result.interim_backup == result.planned.backup
    or (team.has(result.interim_backup.person)
      and not assignment.slot.away.has(result.interim_backup.person)
      and not assignment.slot.busy.has(result.interim_backup.person))

  // The interim backup is neither the old primary nor the new one.
  claim if not is_clash(assignment.slot.current) and not is_clash(assignment.planned) {
    result.interim_backup.person != assignment.slot.current.primary.person
      and result.interim_backup.person != result.planned.primary.person
  }

  Assignment { slot, planned } = assignment
  current = slot.current
  direct = Route { span: slot.span, current, interim_backup: current.backup, planned }
  if is_clash(current) or planned.primary.person != current.backup.person { return direct }
  if planned.backup.person != current.primary.person {
    return Route { ..direct, interim_backup: planned.backup }
  }

  // The two are swapping roles, and whichever moved first would have both. A third person has to
  // stand in as backup, and if there's none, the two stay as they are.
  stand_in = team.first_where(person => can_stand_in(slot, person))
  match stand_in {
    some(person) => Route { ..direct, interim_backup: Duty { person, source: :cover } }
    none => Route { ..direct, planned: current }
  }
}
