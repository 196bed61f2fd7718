// One run: reads the schedule, plans the cover, and shows the result.
import ./leave { Leave, Request }
import ./ordering
import ./pager { Pager, Snapshot }
import ./report { Summary }
import ./rules
import ./schedule { Schedule, Span, Write }
import ./substitutes
import ./timeline

// What the user asked for.
pub data Job { requests: List<Request>, days: Size, rest: Duration }

pub data UnknownPerson { name: Text }

// Prints the writes that are needed, and returns what they'd lead to.
pub fn preview(pager: Pager, job: Job) -> Summary {
  snapshot = pager.read()
  plan = make_plan(snapshot, job, Clock.now())
  var schedule = copy snapshot.schedule
  for write in plan.writes {
    if not rules.allows(schedule, write, plan.leave, plan.window.start) { panic(unsafe_write) }
    Console.print(report.change(schedule, write, snapshot.team_zone))
    schedule.apply(write)
  }

  Console.print("Dry run: {plan.writes.size.with_noun("change", "changes")} needed.\n")
  report.summary(schedule, plan.leave, plan.window, snapshot.team_zone)
}

const unsafe_write = "a planned write would break a rule, so it wasn't sent"

data Plan { leave: Leave, window: Span, writes: List<Write> }

fn make_plan(snapshot: Snapshot, job: Job, now: Moment) -> Plan {
  schedule = snapshot.schedule
  approved = leave.approved(job.requests, snapshot.team_zone)
  window = timeline.window(schedule, now, job.days)
  check_names(schedule, approved, window.start)
  assignments = substitutes.assign(schedule, approved, window, job.rest)
  Plan { leave: approved, window, writes: ordering.writes(schedule, assignments, window) }
}

// Skipping a misspelled name would remove that person's cover, and could choose them while they're
// away. Leave that's over may well belong to someone who has since left the team.
fn check_names(schedule: Schedule, approved: Leave, now: Moment) {
  known = Set.of(schedule.team() + schedule.overrides.map(override => override.person))
  for absence in approved.absences {
    if absence.span.end > now and not known.has(absence.person) {
      fail UnknownPerson { name: absence.person }
    }
  }
}
