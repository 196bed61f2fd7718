// One run: reads the schedule, plans the cover, and makes or previews the writes.
import error
import io
import tasks
import ./leave { Leave }
import ./ledger { Cap, Ledger }
import ./ordering
import ./pager { Pager, Snapshot }
import ./resuming { Progress }
import ./report { Summary }
import ./rules
import ./schedule { Schedule, Span, Write }
import ./timeline

// What the user asked for.
pub data Job { leave_file: leave.File, days: Size, rest: Duration, cap: Cap? }

pub type Failure =
  | unknown_person(Text)
  | unknown_substitute(Text)
  | stale_leave(io.Error)
  | unreadable(error.Error)
  | refused(error.Error)
  | stalled
  | over_cap(Text)

// Makes writes until the server's schedule needs no more, and returns a summary of it.
//
// No write is taken as made. After any doubt, the schedule is read and planned again, so a write
// whose reply was lost is found there and isn't made twice.
pub fn apply(server: Pager, job: Job) -> Summary {
  var progress: Progress? = none, planned_until: Moment? = none, stalls = Stalls {}
  loop {
    check_leave(job)
    var snapshot = server.read() catch e { fail Failure.unreadable(e) }
    overloaded = resuming.taken_over_cap(progress, snapshot.schedule, job.cap)
    resume_from = if overloaded is none { none } else { copy progress }
    plan = make_plan(snapshot, job, Clock.now(), planned_until, resume_from)
    if plan.writes.is_empty() {
      return finish(snapshot, plan, job, overloaded, is_first_plan: progress is none)
    }

    planned_until = plan.window.end
    progress = resuming.after_plan(progress, snapshot.schedule, plan.writes, plan.goal)
    stalls.count_plan(plan.writes.size)
    send_writes(server, edit snapshot, plan, job, pause: stalls.pause())
  }
}

// Ends a run whose latest plan needs no writes. It fails if the run has left someone `overloaded`.
fn finish(
  snapshot: Snapshot,
  plan: Plan,
  job: Job,
  overloaded: Text?,
  is_first_plan: Bool,
) -> Summary {
  check_leave(job)
  Console.print(if is_first_plan { "No changes needed.\n" } else { "" })
  summary = report.summary(snapshot.schedule, plan.leave, plan.window, snapshot.team_zone, job.cap)
  person = overloaded else return summary
  Console.print(summary.text.trim_end())
  fail Failure.over_cap(person)
}

// A stall is a plan that has no fewer writes than an earlier one.
data Stalls { fewest_writes: Int? = none, in_a_row: Int = 0 }

const max_stalls = 5

// Fails once the run should give up.
fn Stalls.count_plan(edit self, writes: Int) {
  if @fewest_writes is some(fewest) and writes >= fewest {
    @in_a_row += 1
    if @in_a_row == max_stalls { fail Failure.stalled }
  } else {
    @fewest_writes = writes
    @in_a_row = 0
  }
}

fn Stalls.pause(self) -> Duration { 1s * (@in_a_row + 1) }

// Sends a plan's writes in order, and prints those that are made. It stops at one that's too late,
// or after a `pause` at one that isn't confirmed.
fn send_writes(server: Pager, edit snapshot: Snapshot, plan: Plan, job: Job, pause: Duration) {
  for write in plan.writes {
    line = report.change(snapshot.schedule, write, snapshot.team_zone)
    status = checked_write(server, edit snapshot, write, plan, job.leave_file) catch failure {
      match failure {
        io.Error(e) => fail Failure.stale_leave(e)
        error.Error(e) => {
          if pager.is_refusal(e) { fail Failure.refused(e) }
          Log.line(
            "leave-cover: a change wasn't confirmed, so the schedule will be read again: {e}"
          )
        }
      }

      _ = tasks.sleep(pause)
      return
    }

    if status is :too_late { return }
    Console.print(line)
  }
}

// With old leave, a run would take a newer run's cover for canceled, and remove it. It doesn't go
// on with the new leave either, since the file may be only half written.
fn check_leave(job: Job) {
  job.leave_file.check_unchanged() catch e { fail Failure.stale_leave(e) }
}

// A write is too late if it would change a minute that has passed since it was planned.
type WriteStatus = made | too_late

fn checked_write(
  server: Pager,
  edit snapshot: Snapshot,
  write: Write,
  plan: Plan,
  leave_file: leave.File,
) -> WriteStatus {
  // However old the plan is, the past is what the clock says for this write.
  claim before Pager.write(_, seen, sent) {
    last current_minute(plan.window.start) returned now
      and rules.allows(seen.schedule, sent, plan.goal, plan.leave, now, plan.ledger)
  }

  minute = current_minute(plan.window.start)
  if rules.allows(snapshot.schedule, write, plan.goal, plan.leave, minute, plan.ledger) {
    server.write(edit snapshot, write, leave_file)
    return :made
  }

  if not rules.allows(
    snapshot.schedule, write, plan.goal, plan.leave, plan.window.start, plan.ledger,
  ) {
    panic(unsafe_write)
  }

  :too_late
}

// A minute that has passed stays in the past, even if the clock is set back.
fn current_minute(earliest: Moment) -> Moment {
  claim last Clock.now() returned now
    and now - result < 1m
    and earliest <= result <= max(now, earliest)

  max(Clock.now().round_down(1m), earliest)
}

// Prints the writes that are needed, and returns what they'd lead to.
pub fn preview(server: Pager, job: Job) -> Summary {
  snapshot = server.read() catch e { fail Failure.unreadable(e) }
  plan = make_plan(snapshot, job, Clock.now())
  var schedule = copy snapshot.schedule
  for write in plan.writes {
    if not rules.allows(schedule, write, plan.goal, plan.leave, plan.window.start, plan.ledger) {
      panic(unsafe_write)
    }

    Console.print(report.change(schedule, write, snapshot.team_zone))
    schedule.apply(write)
  }

  Console.print("Dry run: {plan.writes.size.with_noun("change", "changes")} needed.\n")
  report.summary(schedule, plan.leave, plan.window, snapshot.team_zone, job.cap)
}

const unsafe_write = "a planned write would break a rule, so it wasn't sent"

// `goal` is the schedule as the last of the writes will leave it, and `ledger` has its cover.
data Plan { leave: Leave, window: Span, writes: List<Write>, goal: Schedule, ledger: Ledger? }

// The window reaches at least to `planned_until`, where this run's last one ended. Removing cover
// would otherwise shorten it, and leave that had just lost its cover could go unreported.
fn make_plan(
  snapshot: Snapshot,
  job: Job,
  now: Moment,
  planned_until: Moment? = none,
  resume_from: Progress? = none,
) -> Plan {
  // The check on each write takes the leave, the cap and the plan's own minute from here.
  claim if succeeds {
    result.leave == leave.from_requests(job.leave_file.requests, snapshot.team_zone)
  }

  claim if succeeds {
    result.window.start <= now and now - result.window.start < 1m
  }

  claim if succeeds {
    match job.cap {
      some(cap) => result.ledger is some(held)
        and identical(held, ledger.around(result.goal, result.window, cap))
      none => result.ledger is none
    }
  }

  schedule = snapshot.schedule
  team_leave = leave.from_requests(job.leave_file.requests, snapshot.team_zone)
  ahead = timeline.window(schedule, now, job.days)
  window = Span { ..ahead, end: max(ahead.end, planned_until else ahead.end) }
  check_names(schedule, team_leave, window.start)
  writes = ordering.writes(schedule, team_leave, window, job.rest, job.cap, resume_from)
  var goal = copy schedule
  for write in writes { goal.apply(write) }
  held = job.cap.map(cap => ledger.around(goal, window, cap))
  Plan { leave: team_leave, window, writes, goal, ledger: held }
}

// Skipping a misspelled name would remove that person's cover, and could choose them while they're
// away. Leave that's over may well belong to someone who has since left the team.
fn check_names(schedule: Schedule, leave: Leave, now: Moment) {
  by_hand = schedule.without_cover().overrides
  team = schedule.team()
  known = Set.of(team + by_hand.map(override => override.person))
  for absence in leave.absences {
    if absence.span.end <= now { continue }
    if not known.has(absence.person) { fail Failure.unknown_person(absence.person) }
    if absence.substitute is some(name) and not team.has(name) {
      fail Failure.unknown_substitute(name)
    }
  }

  for row in leave.busy {
    if row.span.end > now and not known.has(row.person) { fail Failure.unknown_person(row.person) }
  }
}
