// Turns a plan into writes, in an order that makes it safe to stop after any of them.
//
// Within a role, new cover goes on top of the old before the old is cut away, so each moment passes
// straight from one person to the next. Between the roles, the backup first makes way wherever
// they're about to become primary. Then the primary changes, and then the rest of the backup.
import ./leave { Leave }
import ./ledger { Cap, Ledger }
import ./schedule { ByRole, Duty, Override, Role, Schedule, Span, Write, is_clash, is_swap }
import ./substitutes { Assignment }
import ./timeline { Slot }

// Plans the cover for `window`, and returns the writes that take `schedule` there.
pub fn writes(
  schedule: Schedule,
  leave: Leave,
  window: Span,
  rest: Duration,
  cap: Cap?,
) -> List<Write> {
  var editor = Editor { schedule, now: window.start }
  var all = routes(schedule, leave, window, rest, cap)

  // Under a cap, cover that passes on leaves its old holder with room for more. So cover is added
  // until nobody can take any more, and only then does the pager go back to anyone on leave.
  while cap is not none {
    made = editor.writes.size
    editor.follow(all.map(each => each.only_adding()), is_last: false)
    if editor.writes.size == made { break }
    all = routes(editor.schedule, leave, window, rest, cap)
  }

  editor.follow(all, is_last: true)
  editor.writes
}

// How one slot gets to its plan. `interim_backup` is the backup while the primary changes.
data Route { span: Span, current: ByRole<Duty>, interim_backup: Duty, planned: ByRole<Duty> }

// Puts off giving a role back to its regular, unless a swap or the new cover depends on that.
fn Route.only_adding(self) -> Route {
  var added = copy @current
  for role in Role.all {
    if @planned.of(role).source is :cover { added.of(role) = @planned.of(role) }
  }

  cant_wait = is_swap(@current, @planned) or (is_clash(added) and added != @current)
  if cant_wait or added == @planned { return self }
  Route { ..self, interim_backup: @current.backup, planned: added }
}

fn routes(
  schedule: Schedule,
  leave: Leave,
  window: Span,
  rest: Duration,
  cap: Cap?,
) -> List<Route> {
  assignments = substitutes.assign(schedule, leave, window, rest, cap)
  team = schedule.team()
  limit = cap else return assignments.map(assignment => route(assignment, team))

  // A stand-in may keep the role if the run stops, so it has to fit with all else that they may
  // hold.
  var held = ledger.within(schedule, timeline.history(window), limit)
  for assignment in assignments {
    for person in assignment.people_counted(team) { held.add(person, assignment.slot.span) }
  }

  var all = List<Route>()
  for assignment in assignments {
    if is_swap(assignment.slot.current, assignment.planned) {
      all += swap_in_parts(assignment, team, edit held)
    } else {
      all.push(route(assignment, team))
    }
  }

  all
}

// Gives each part of a swap to the stand-in whom the cap lets take the most of it.
fn swap_in_parts(assignment: Assignment, team: [Text], edit held: Ledger) -> List<Route> {
  slot = assignment.slot
  able = team.filter(person => can_stand_in(slot, person))
  var parts = List<Route>(), start = slot.span.start
  while start < slot.span.end {
    left = Span { start, end: slot.span.end }
    var stand_ins = able.filter(person => held.reach(person, left) > start)
    stand_ins.sort_by(person => left.end - held.reach(person, left))
    end = match stand_ins.first() {
      some(person) => held.reach(person, left)
      none => held.first_room(able, left)
    }

    var part = copy assignment
    part.slot.span = Span { start, end }
    if stand_ins.first() is some(person) { held.add(person, part.slot.span) }
    parts.push(route(part, stand_ins.first_items(1)))
    start = end
  }

  parts
}

fn can_stand_in(slot: Slot, person: Str) -> Bool {
  slot.is_available(person)
    and person != slot.current.primary.person
    and person != slot.current.backup.person
}

fn route(assignment: Assignment, team: [Text]) -> Route {
  // It ends at the plan, or stays where it is because nobody can stand in.
  claim result.span == assignment.slot.span
  claim result.planned == assignment.planned
    or (result.planned == assignment.slot.current and every person in team {
      assignment.slot.away.has(person)
        or assignment.slot.busy.has(person)
        or person == result.planned.primary.person
        or person == result.planned.backup.person
    })

  // A stand-in is in the team, and is neither on leave nor busy.
  claim result.interim_backup == assignment.slot.current.backup
    or result.interim_backup == result.planned.backup
    or (team.has(result.interim_backup.person)
      and not assignment.slot.away.has(result.interim_backup.person)
      and not assignment.slot.busy.has(result.interim_backup.person))

  // The interim backup is neither the old primary nor the new one.
  claim if not is_clash(assignment.slot.current) and not is_clash(assignment.planned) {
    result.interim_backup.person != assignment.slot.current.primary.person
      and result.interim_backup.person != result.planned.primary.person
  }

  Assignment { slot, planned } = assignment
  current = slot.current
  direct = Route { span: slot.span, current, interim_backup: current.backup, planned }
  if is_clash(current) or planned.primary.person != current.backup.person { return direct }
  if planned.backup.person != current.primary.person {
    return Route { ..direct, interim_backup: planned.backup }
  }

  // The two are swapping roles, and whichever moved first would have both. A third person has to
  // stand in as backup, and if there's none, the two stay as they are.
  stand_in = team.first_where(person => can_stand_in(slot, person))
  match stand_in {
    some(person) => Route { ..direct, interim_backup: Duty { person, source: :cover } }
    none => Route { ..direct, planned: current }
  }
}

// Who should hold one role in one slot.
data Goal { span: Span, duty: Duty }

// Collects writes, and keeps the schedule as they will leave it.
data Editor { schedule: Schedule, now: Moment, writes: List<Write> = [] }

fn Editor.write(edit self, take write: Write) {
  @schedule.apply(write)
  @writes.push(write)
}

// Takes each slot along its route. Cutting away cover that's only hidden is put off until the last
// step, since it may copy cover that's about to be replaced.
fn Editor.follow(edit self, all: [Route], is_last: Bool) {
  @reach(:backup, all.map(each => Goal { span: each.span, duty: each.interim_backup }), false)
  for role in Role.all {
    @reach(role, all.map(each => Goal { span: each.span, duty: each.planned.of(role) }), is_last)
  }
}

fn Editor.reach(edit self, role: Role, goals: [Goal], is_last: Bool) {
  @add_cover(role, goals)
  if is_last or goals.any(goal => not @has_reached(role, goal)) { @cut_cover(role, goals) }
}

fn Editor.has_reached(self, role: Role, goal: Goal) -> Bool {
  @schedule.duty(role, goal.span.start) == goal.duty
}

// Adds the cover that's missing, with one override for each stretch that goes to one person.
fn Editor.add_cover(edit self, role: Role, goals: [Goal]) {
  missing = goals.filter(goal => goal.duty.source is :cover and not @has_reached(role, goal))
  for run in missing.chunks_by(goal => goal.duty.person) {
    for span in joined(run.map(goal => goal.span)) {
      @write(:add(Override { role, person: run[0].duty.person, span, is_cover: true }))
    }
  }
}

// Cuts each cover down to the parts that are wanted and in effect. The oldest goes first, so that
// cutting one never brings back another that it was hiding.
fn Editor.cut_cover(edit self, role: Role, goals: [Goal]) {
  var at = 0
  while at < @schedule.overrides.size {
    cover = @schedule.overrides[at]
    if not cover.is_cover or cover.role != role {
      at += 1
      continue
    }

    parts = @parts_to_keep(at, goals)
    first = parts.first() else {
      @write(:remove(at))
      continue
    }

    // An override can't have a hole, so the later parts are copied while it still holds them.
    for span in parts[1..] { @write(:add(Override { ..cover, span })) }
    if first != cover.span { @write(:cut(at, first)) }
    at += 1
  }
}

fn Editor.parts_to_keep(self, at: Size, goals: [Goal]) -> List<Span> {
  cover = @schedule.overrides[at]
  var parts = List<Span>()
  if cover.span.start < @now {
    parts.push(Span { ..cover.span, end: min(cover.span.end, @now) })
  }

  for goal in goals[goals.partition_point(goal => goal.span.start < cover.span.start)..] {
    if goal.span.start >= cover.span.end { break }
    is_in_effect = @schedule.winner(cover.role, goal.span.start) == at
    if is_in_effect and goal.duty.source is :cover { parts.push(goal.span) }
  }

  joined(parts)
}

// Joins each span to the one before it, if they touch.
fn joined(spans: [Span]) -> List<Span> {
  var result = List<Span>()
  for span in spans {
    if edit result.last() is some(last) and last.end == span.start {
      last = Span { start: last.start, end: span.end }
    } else {
      result.push(span)
    }
  }

  result
}
