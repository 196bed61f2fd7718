// Turns a plan into writes, in an order that makes it safe to stop after any of them.
//
// Within a role, new cover goes on top of the old before the old is cut away, so each moment passes
// straight from one person to the next. Between the roles, the backup first makes way wherever
// they're about to become primary. Then the primary changes, and then the rest of the backup.
import ./leave { Leave }
import ./ledger { Cap }
import ./planner
import ./resuming { Progress }
import ./routes { Route }
import ./schedule { Duty, Override, Role, Schedule, Span, Write, joined }
import ./stages
import ./timeline

// Plans the cover for `window`, and returns the writes that take `schedule` there.
pub fn writes(
  schedule: Schedule,
  leave: Leave,
  window: Span,
  rest: Duration,
  cap: Cap?,
  resume_from: Progress? = none,
) -> List<Write> {
  var editor = Editor { schedule, now: window.start }
  var all = planner.plan(schedule, leave, window, rest, cap, resume_from)
  if cap is some(limit) {
    editor.stretches = routes.new_cover(all)
    served = ledger.within(schedule, timeline.history(window), limit)
    stages.for_each(edit all, served, stage => editor.follow(stage, is_last: false))
  }

  editor.follow(all, is_last: true)
  editor.writes
}

// Who should hold one role in one slot.
data Goal { span: Span, duty: Duty, is_changing: Bool }

fn Goal.new(route: Route, take duty: Duty) -> Goal {
  Goal { span: route.span, duty, is_changing: route.planned != route.current }
}

// Collects writes, and keeps the schedule as they will leave it.
data Editor {
  schedule: Schedule,
  now: Moment,
  writes: List<Write> = [],
  // new cover that has to end up whole, even if it goes in by parts
  stretches: List<Override> = [],
}

fn Editor.write(edit self, take write: Write) {
  @schedule.apply(write)
  @writes.push(write)
}

// Takes each slot along its route. Cutting away cover that's only hidden is put off until the last
// step, since it may copy cover that's about to be replaced.
fn Editor.follow(edit self, all: [Route], is_last: Bool) {
  @reach(:backup, all.map(each => Goal(each, each.interim_backup)), false)
  for role in Role.all {
    @reach(role, all.map(each => Goal(each, each.planned.of(role))), is_last)
  }
}

fn Editor.reach(edit self, role: Role, goals: [Goal], is_last: Bool) {
  @add_cover(role, goals)
  if is_last or goals.any(goal => not @has_reached(role, goal)) { @cut_cover(role, goals) }
}

fn Editor.has_reached(self, role: Role, goal: Goal) -> Bool {
  not goal.is_changing or @schedule.duty(role, goal.span.start) == goal.duty
}

// Adds the cover that's missing, with one override for each stretch that goes to one person.
fn Editor.add_cover(edit self, role: Role, goals: [Goal]) {
  missing = goals.filter(goal => goal.duty.source is :cover and not @has_reached(role, goal))
  for run in missing.chunks_by(goal => goal.duty.person) {
    for span in joined(run.map(goal => goal.span)) {
      part = Override { role, person: run[0].duty.person, span, is_cover: true }
      if @schedule.duty(role, span.start) != run[0].duty {
        @write(:add(@whole_of(part, goals) else part))
      }
    }
  }
}

// Returns the stretch that a part belongs to, if all of it is now wanted. It goes on top of the
// earlier parts, and they're removed at the end.
fn Editor.whole_of(self, part: Override, goals: [Goal]) -> Override? {
  whole = try @stretches.first_where(
    each => each.applies(part.role, part.span.start) and part.span.end <= each.span.end
  )
  duty = Duty { person: whole.person, source: :cover }
  if goals_in(goals, whole.span).all(goal => goal.duty == duty) { whole } else { none }
}

fn goals_in(goals: [Goal], span: Span) -> [Goal] {
  first = goals.partition_point(goal => goal.span.start < span.start)
  goals[first..goals.partition_point(goal => goal.span.start < span.end)]
}

// Cuts each cover down to the parts that are wanted and in effect. The oldest goes first, so that
// cutting one never brings back another that it was hiding.
fn Editor.cut_cover(edit self, role: Role, goals: [Goal]) {
  var at = 0
  while at < @schedule.overrides.size {
    cover = @schedule.overrides[at]
    if not cover.is_cover or cover.role != role {
      at += 1
      continue
    }

    parts = @parts_to_keep(at, goals)
    first = parts.first() else {
      @write(:remove(at))
      continue
    }

    // An override can't have a hole, so the later parts are copied while it still holds them.
    for span in parts[1..] { @write(:add(Override { ..cover, span })) }
    if first != cover.span { @write(:cut(at, first)) }
    at += 1
  }
}

fn Editor.parts_to_keep(self, at: Size, goals: [Goal]) -> List<Span> {
  cover = @schedule.overrides[at]
  var parts = List<Span>()
  if cover.span.start < @now {
    parts.push(Span { ..cover.span, end: min(cover.span.end, @now) })
  }

  for goal in goals_in(goals, cover.span) {
    is_in_effect = @schedule.winner(cover.role, goal.span.start) == at
    if is_in_effect and goal.duty.source is :cover { parts.push(goal.span) }
  }

  joined(parts)
}
