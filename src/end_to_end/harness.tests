// Helpers for the tests that run the real main against a fake paging server. A file that uses them
// needs the same two `with` lines.
import tasks
import server/scenarios { CommandResult, Peers, peer_address, run_command, wait, write_file }
import ../main
import ../samples { moment }
import ./fake_pager { FakePager }

with scenarios
with Peers = FakePager {}

// ## The two teams

// It's hour 9, which is 09:00 UTC on Monday 2027-03-01, and shifts last a day. From that day on,
// the primary is Ann, Bob, Cat, Dan, Eve, and the backup is Cat, Dan, Eve, Ann, Bob.
pub fn with_pager(story: fn()) {
  settings: [Str] = ["PAGER_URL={peer_address("pager")}", "PAGER_TOKEN=placeholder-token"]
  scenarios.run(main.main, autostart: false, settings: settings, story)
}

// It's 2027-01-20, and shifts last a week from Monday 09:00 in Berlin. From February 1, Bob is
// primary and Ann is backup. From February 8, Cat is primary and Bob is backup.
pub fn in_berlin(story: fn()) {
  with_pager(() => {
    set_clock("2027-01-20T10:00:00+01:00")
    Peers.time_zone = "Europe/Berlin"
    Peers.first_handoff = moment("2027-01-25T09:00:00+01:00")
    Peers.shift_hours = 168
    Peers.primary = "ann bob cat dan eve fay"
    Peers.backup = "fay ann bob cat dan eve"
    story()
  })
}

pub fn set_clock(rfc_3339: Str) { scenarios.move_clock(moment(rfc_3339) - Clock.now()) }

// ## The leave file

const plain_header = "person,first_day,last_day,status"
pub const named_header = "person,first_day,last_day,status,substitute"

pub fn write_leave(rows: Str, header: Str = plain_header) {
  write_file("leave.csv", "{header}\n{rows}")
}

// A name, and the first and last day of their leave in March.
pub type MarchLeave = (Str, Int, Int)

// Replaces the leave file with one that approves just this leave.
pub fn approve(leave: [MarchLeave]) {
  var rows = ""
  for (person, first, last) in leave {
    rows.add("{person},2027-03-{first.zero_pad(2)},2027-03-{last.zero_pad(2)},approved\n")
  }

  write_leave(rows)
}

// ## Running the command

// What a run did. Its lines leave out the year, the month and the zone.
pub data Outcome {
  exit_code: Int = 0,
  changes: List<Text> = [],
  passed_over: List<Text> = [],
  attention: List<Text> = [],
}

// Runs the command on these rows. A dry run has to show the same, and a rerun has to write nothing.
pub fn outcome_of(rows: Str, options: Str = "", header: Str = plain_header) -> Outcome {
  write_leave(rows, header)
  writes_before = Peers.writes
  preview = run_command("leave.csv --dry-run {options}")
  run = run_command("leave.csv {options}")
  rerun = run_command("leave.csv {options}")
  for other in [preview, rerun] {
    expect other.exit_code == run.exit_code
    expect other.stdout.cut_text("Timeline").1 == run.stdout.cut_text("Timeline").1
  }

  changes = short_lines(run.stdout.cut_text("Timeline").0.trim_prefix("No changes needed."))
  expect short_lines(preview.stdout.cut_text("Dry run").0) == changes
  expect Peers.writes - writes_before == changes.size
  (above, below) = run.stdout.cut_text("Needs attention")
  passed_over = short_lines(above.cut_text("Named, but not covering").1 else "")
  Outcome { exit_code: run.exit_code, changes, passed_over, attention: short_lines(below else "") }
}

pub fn named_outcome(rows: Str, options: Str = "") -> Outcome {
  outcome_of(rows, options, named_header)
}

fn short_lines(text: Str) -> List<Text> {
  text.trim().lines().map(line => line.replace("2027-02-", "").replace(" CET", ""))
}

// How a run ended, when it was overtaken, and how many writes it made after that.
pub data Overtaken { run: CommandResult, at: Moment, later_writes: Int }

// Starts a run, and has `meanwhile` happen after `head_start`.
pub fn run_overtaken(command: Str, head_start: Duration, meanwhile: fn()) -> Overtaken {
  (run, (at, writes)) = tasks.all(
    () => run_command(command),
    () => {
      wait(head_start)
      meanwhile()
      (Clock.now(), Peers.writes)
    },
  )
  Overtaken { run, at, later_writes: Peers.writes - writes }
}
