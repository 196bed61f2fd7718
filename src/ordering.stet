// Turns a plan into writes, in an order that makes it safe to stop after any of them.
//
// Within a role, new cover goes on top of the old before the old is cut away, so each moment passes
// straight from one person to the next. Between the roles, the backup first makes way wherever
// they're about to become primary. Then the primary changes, and then the rest of the backup.
import ./leave { Leave }
import ./ledger { Cap }
import ./planner
import ./resuming { Progress }
import ./routes { Route, new_cover }
import ./schedule { Duty, Override, Role, Schedule, Span, Write, joined }
import ./stages
import ./timeline

// Plans the cover for `window`, and returns the writes that take `schedule` there.
pub fn writes(
  schedule: Schedule,
  leave: Leave,
  window: Span,
  rest: Duration,
  cap: Cap?,
  resume_from: Progress? = none,
) -> List<Write> {
  var editor = Editor { schedule, now: window.start }
  var course = planner.plan(schedule, leave, window, rest, cap, resume_from)
  if cap is some(limit) {
    editor.stretches = new_cover(course.routes)
    served = ledger.within(schedule, timeline.history(window), limit)
    stages.for_each(edit course, served, stage => editor.follow(stage, is_last: false))
  }

  editor.follow(course.routes, is_last: true)
  editor.writes
}

// Who should hold one role in one slot.
data Target { span: Span, duty: Duty, is_changing: Bool }

fn Target.new(route: Route, take duty: Duty) -> Target {
  Target { span: route.span, duty, is_changing: route.planned != route.current }
}

// Collects writes, and keeps the schedule as they will leave it.
data Editor {
  schedule: Schedule,
  now: Moment,
  writes: List<Write> = [],
  // new cover that has to end up whole, even if it goes in by parts
  stretches: List<Override> = [],
}

fn Editor.write(edit self, take write: Write) {
  @schedule.apply(write)
  @writes.push(write)
}

// Takes each slot along its route. Cutting away cover that's only hidden is put off until the last
// step, since it may copy cover that's about to be replaced.
fn Editor.follow(edit self, routes: [Route], is_last: Bool) {
  @meet(:backup, routes.map(each => Target(each, each.interim_backup)), false)
  for role in Role.all {
    @meet(role, routes.map(each => Target(each, each.planned.of(role))), is_last)
  }
}

fn Editor.meet(edit self, role: Role, targets: [Target], is_last: Bool) {
  @add_cover(role, targets)
  if is_last or targets.any(target => not @has_met(role, target)) { @cut_cover(role, targets) }
}

fn Editor.has_met(self, role: Role, target: Target) -> Bool {
  not target.is_changing or @schedule.duty(role, target.span.start) == target.duty
}

// Adds the cover that's missing, with one override for each stretch that goes to one person.
fn Editor.add_cover(edit self, role: Role, targets: [Target]) {
  missing = targets.filter(target => target.duty.source is :cover and not @has_met(role, target))
  for run in missing.chunks_by(target => target.duty.person) {
    for span in joined(run.map(target => target.span)) {
      part = Override { role, person: run[0].duty.person, span, is_cover: true }
      if @schedule.duty(role, span.start) != run[0].duty {
        @write(:add(@whole_of(part, targets) else part))
      }
    }
  }
}

// Returns the stretch that a part belongs to, if all of it is now wanted. It goes on top of the
// earlier parts, and they're removed at the end.
fn Editor.whole_of(self, part: Override, targets: [Target]) -> Override? {
  whole = try @stretches.first_where(
    each => each.applies(part.role, part.span.start) and part.span.end <= each.span.end
  )
  duty = Duty { person: whole.person, source: :cover }
  if targets_in(targets, whole.span).all(target => target.duty == duty) { whole } else { none }
}

fn targets_in(targets: [Target], span: Span) -> [Target] {
  first = targets.partition_point(target => target.span.start < span.start)
  targets[first..targets.partition_point(target => target.span.start < span.end)]
}

// Cuts each cover down to the parts that are wanted and in effect. The oldest goes first, so that
// cutting one never brings back another that it was hiding.
fn Editor.cut_cover(edit self, role: Role, targets: [Target]) {
  var at = 0
  while at < @schedule.overrides.size {
    cover = @schedule.overrides[at]
    if not cover.is_cover or cover.role != role {
      at += 1
      continue
    }

    parts = @parts_to_keep(at, targets)
    first = parts.first() else {
      @write(:remove(at))
      continue
    }

    // An override can't have a hole, so the later parts are copied while it still holds them.
    for span in parts[1..] { @write(:add(Override { ..cover, span })) }
    if first != cover.span { @write(:cut(at, first)) }
    at += 1
  }
}

fn Editor.parts_to_keep(self, at: Size, targets: [Target]) -> List<Span> {
  cover = @schedule.overrides[at]
  var parts = List<Span>()
  if cover.span.start < @now {
    parts.push(Span { ..cover.span, end: min(cover.span.end, @now) })
  }

  for target in targets_in(targets, cover.span) {
    is_on_top = @schedule.winner(cover.role, target.span.start) == at
    if is_on_top and target.duty.source is :cover { parts.push(target.span) }
  }

  joined(parts)
}
