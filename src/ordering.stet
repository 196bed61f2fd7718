// Turns a plan into writes, in an order that makes it safe to stop after any of them.
//
// Within a role, new cover goes on top of the old before the old is cut away, so each moment passes
// straight from one person to the next. Between the roles, the backup first makes way wherever
// they're about to become primary. Then the primary changes, and then the rest of the backup.
import ./schedule { ByRole, Duty, Override, Role, Schedule, Span, Write, is_clash }
import ./substitutes { Assignment }

// Returns the writes that take `schedule` to `assignments`, which fill `window`.
pub fn writes(schedule: Schedule, assignments: [Assignment], window: Span) -> List<Write> {
  team = schedule.team()
  routes = assignments.map(assignment => route(assignment, team))
  var editor = Editor { schedule, now: window.start }

  making_way = routes.map(each => Goal { span: each.span, duty: each.interim_backup })
  editor.add_cover(:backup, making_way)

  // This cut is put off if it can be, since it may copy cover that's about to be replaced.
  if making_way.any(goal => not editor.has_reached(:backup, goal)) {
    editor.cut_cover(:backup, making_way)
  }

  for role in Role.all {
    goals = routes.map(each => Goal { span: each.span, duty: each.planned.of(role) })
    editor.add_cover(role, goals)
    editor.cut_cover(role, goals)
  }

  editor.writes
}

// How one slot gets to its plan. `interim_backup` is the backup while the primary changes.
data Route { span: Span, interim_backup: Duty, planned: ByRole<Duty> }

fn route(assignment: Assignment, team: [Text]) -> Route {
  // It ends at the plan, or stays where it is because nobody can stand in.
  claim result.span == assignment.slot.span
  claim result.planned == assignment.planned
    or (result.planned == assignment.slot.current and every person in team {
      assignment.slot.away.has(person)
        or assignment.slot.busy.has(person)
        or person == result.planned.primary.person
        or person == result.planned.backup.person
    })

  // A stand-in is in the team, and is neither on leave nor busy.
  claim result.interim_backup == assignment.slot.current.backup
    or result.interim_backup == result.planned.backup
    or (team.has(result.interim_backup.person)
      and not assignment.slot.away.has(result.interim_backup.person)
      and not assignment.slot.busy.has(result.interim_backup.person))

  // The interim backup is neither the old primary nor the new one.
  claim if not is_clash(assignment.slot.current) and not is_clash(assignment.planned) {
    result.interim_backup.person != assignment.slot.current.primary.person
      and result.interim_backup.person != result.planned.primary.person
  }

  Assignment { slot, planned } = assignment
  current = slot.current
  direct = Route { span: slot.span, interim_backup: current.backup, planned }
  if is_clash(current) or planned.primary.person != current.backup.person { return direct }
  if planned.backup.person != current.primary.person {
    return Route { ..direct, interim_backup: planned.backup }
  }

  // The two are swapping roles, and whichever moved first would have both. A third person has to
  // stand in as backup, and if there's none, the two stay as they are.
  stand_in = team.first_where(
    person => slot.is_available(person)
      and person != current.primary.person
      and person != current.backup.person
  )
  match stand_in {
    some(person) => Route { ..direct, interim_backup: Duty { person, source: :cover } }
    none => Route { ..direct, planned: current }
  }
}

// Who should hold one role in one slot.
data Goal { span: Span, duty: Duty }

// Collects writes, and keeps the schedule as they will leave it.
data Editor { schedule: Schedule, now: Moment, writes: List<Write> = [] }

fn Editor.write(edit self, take write: Write) {
  @schedule.apply(write)
  @writes.push(write)
}

fn Editor.has_reached(self, role: Role, goal: Goal) -> Bool {
  @schedule.duty(role, goal.span.start) == goal.duty
}

// Adds the cover that's missing, with one override for each stretch that goes to one person.
fn Editor.add_cover(edit self, role: Role, goals: [Goal]) {
  missing = goals.filter(goal => goal.duty.source is :cover and not @has_reached(role, goal))
  for run in missing.chunks_by(goal => goal.duty.person) {
    for span in joined(run.map(goal => goal.span)) {
      @write(:add(Override { role, person: run[0].duty.person, span, is_cover: true }))
    }
  }
}

// Cuts each cover down to the parts that are wanted and in effect. The oldest goes first, so that
// cutting one never brings back another that it was hiding.
fn Editor.cut_cover(edit self, role: Role, goals: [Goal]) {
  var at = 0
  while at < @schedule.overrides.size {
    cover = @schedule.overrides[at]
    if not cover.is_cover or cover.role != role {
      at += 1
      continue
    }

    parts = @parts_to_keep(at, goals)
    first = parts.first() else {
      @write(:remove(at))
      continue
    }

    // An override can't have a hole, so the later parts are copied while it still holds them.
    for span in parts[1..] { @write(:add(Override { ..cover, span })) }
    if first != cover.span { @write(:cut(at, first)) }
    at += 1
  }
}

fn Editor.parts_to_keep(self, at: Size, goals: [Goal]) -> List<Span> {
  cover = @schedule.overrides[at]
  var parts = List<Span>()
  if cover.span.start < @now {
    parts.push(Span { ..cover.span, end: min(cover.span.end, @now) })
  }

  for goal in goals[goals.partition_point(goal => goal.span.start < cover.span.start)..] {
    if goal.span.start >= cover.span.end { break }
    is_in_effect = @schedule.winner(cover.role, goal.span.start) == at
    if is_in_effect and goal.duty.source is :cover { parts.push(goal.span) }
  }

  joined(parts)
}

// Joins each span to the one before it, if they touch.
fn joined(spans: [Span]) -> List<Span> {
  var result = List<Span>()
  for span in spans {
    if edit result.last() is some(last) and last.end == span.start {
      last = Span { start: last.start, end: span.end }
    } else {
      result.push(span)
    }
  }

  result
}
