// leave-cover LEAVE_FILE [--dry-run] [--days N] [--rest HOURS] [--cap HOURS]
//
// PAGER_URL says where the paging server is, and PAGER_TOKEN is its token.
import cli
import io
import web
import ./leave
import ./ledger { Cap }
import ./pager
import ./report
import ./sync
import ./timeline

// Turns approved leave into on-call cover, on the paging server at PAGER_URL.
data Options {
  file: cli.File,    // a CSV file of person, first_day, last_day, status and perhaps substitute
  dry_run: Bool,     // show what would change, and change nothing
  days: Days = 90,   // plan this many days ahead
  rest: Hours = 12,  // hours off call that a substitute should have before and after
  cap: CapHours?,    // the most hours of cover to give anyone in any 168 hours in a row
}

Options is cli.Cli {
  file as "LEAVE_FILE", rest as "--rest HOURS", cap as "--cap HOURS"
}

type Days = Int where 1 <= it <= 36_600
type CapHours = Int where 1 <= it <= 168

// Rest is measured in the history, so it can't be any longer than that.
type Hours = Int where 0 <= it <= 24 * timeline.history_days

const needs_attention: u8 = 1
const bad_input: u8 = 2
const unfinished: u8 = 3

// Every write goes through the check in rules.stet, and nothing else reaches the server.
claim never uses pager.Pager.write except [sync.checked_write]
claim never uses network except [pager.Pager.read, pager.Pager.write]

// Each time that a write is sent, the leave file has been found unchanged since the last request.
// And the client never sends it again by itself.
claim before web.Http.send(_, _, request) {
  if request.method != "GET" {
    request.effect is :once
      and last leave.File.check_unchanged returned _
      and after web.Http.send returned _ { leave.File.check_unchanged returned _ }
  }
}

pub fn main() -> u8 {
  options = cli.read<Options>("leave-cover") catch e { return cli.report(e) }
  server = pager.from_env() catch e { return io.report(bad_input, "leave-cover: {e}") }
  leave_file = leave.read(options.file.path()) catch e {
    return io.report(bad_input, "leave-cover: can't read the leave: {e}")
  }

  cap = options.cap.map(hours => Cap { limit: 1h * hours })
  job = sync.Job { leave_file, days: options.days, rest: 1h * options.rest, cap }
  summary = run(server, job, options.dry_run) catch failure { return report_failure(failure) }
  Console.print(summary.text.trim_end())
  if summary.needs_attention { needs_attention } else { 0 }
}

fn run(server: pager.Pager, job: sync.Job, is_dry_run: Bool) -> report.Summary {
  claim if is_dry_run { pager.Pager.write never called }

  if is_dry_run { sync.preview(server, job) } else { sync.apply(server, job) }
}

fn report_failure(failure: sync.Failure) -> u8 {
  match failure {
    :unknown_person(name) =>
      io.report(bad_input, "leave-cover: {name} has leave, but isn't on the schedule")
    :unknown_substitute(name) => io.report(
      bad_input,
      "leave-cover: {name} is named as a substitute, but is in neither rotation",
    )
    :stale_leave(e) =>
      io.report(unfinished, "leave-cover: the leave may have changed, so run this again: {e}")
    :unreadable(e) => io.report(unfinished, "leave-cover: can't read the schedule: {e}")
    :refused(e) => io.report(unfinished, "leave-cover: the server refused a change: {e}")
    :over_cap(name) =>
      io.report(unfinished, "leave-cover: a trade was held up, and has left {name} over the cap")
    :stalled => io.report(
      unfinished,
      "leave-cover: the changes aren't getting through. It's safe to run this again.",
    )
  }
}
