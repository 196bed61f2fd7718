// What the command accepts: its options and its leave file. The tests of what it then does are in
// end_to_end/.
import server/scenarios { Peers, run_command, write_file }
import ./end_to_end/fake_pager { FakePager }
import ./end_to_end/harness {
  Outcome, approve, in_berlin, named_header, named_outcome, outcome_of, with_pager, write_leave,
}

with scenarios
with Peers = FakePager {}

// ## Options

test "the help lists every option" {
  scenarios.run(main, autostart: false, scene: () => {
    run = run_command("--help")
    expect run.exit_code == 0
    expect run.stdout == """
      usage: leave-cover [options] LEAVE_FILE
      Turns approved leave into on-call cover, on the paging server at PAGER_URL.
        LEAVE_FILE    a CSV file of person, first_day, last_day, status and perhaps substitute
        --dry-run     show what would change, and change nothing
        --days N      plan this many days ahead (1 to 36600) (90 by default)
        --rest HOURS  hours off call that a substitute should have before and after (0 to 2160) (12 by default)
        --cap HOURS   the most hours of cover to give anyone in any 168 hours in a row (1 to 168)
        -h, --help

      """
  })
}

test "the rest is at most 2,160 hours, and the days at most 36,600" {
  scenarios.run(main, autostart: false, scene: () => {
    approve([("bob", 1, 7)])
    for (options, blamed) in [
      ("--rest 2160 --days 36600", "PAGER_URL"),
      ("--rest 2161", "--rest"),
      ("--days 36601", "--days"),
    ] {
      run = run_command("leave.csv {options}")
      expect run.exit_code == 2 and run.stdout == "" and run.stderr.contains(blamed)
    }
  })
}

test "the cap is a whole number of hours from 1 to 168" {
  scenarios.run(main, autostart: false, scene: () => {
    approve([("bob", 1, 7)])
    for (cap, blamed) in [
      ("0", "--cap"),
      ("169", "--cap"),
      ("1.5", "--cap"),
      ("23:59", "--cap"),
      ("", "--cap"),
      ("1", "PAGER_URL"),
      ("1 --dry-run", "PAGER_URL"),
      ("24", "PAGER_URL"),
      ("168", "PAGER_URL"),
    ] {
      run = run_command("leave.csv --cap {cap}")
      expect run.exit_code == 2 and run.stdout == "" and run.stderr.contains(blamed)
    }
  })
}

test "the substitute is a column, and not an option" {
  scenarios.run(main, autostart: false, scene: () => {
    for (name, options, blamed) in [
      ("eve", "", "PAGER_URL"),
      ("", "--dry-run", "PAGER_URL"),
      ("", "--substitute eve", "--substitute"),
      ("eve", "--days 0", "--days"),
    ] {
      write_leave("bob,2027-02-01,2027-02-05,approved,{name}\n", named_header)
      run = run_command("leave.csv {options}")
      expect run.exit_code == 2 and run.stdout == "" and run.stderr.contains(blamed)
    }
  })
}

// ## The leave file

test "columns are found by their exact headings, in any order" {
  in_berlin(() => {
    (header, rows, person) = each(
      (
        "status,substitute,last_day,first_day,person",
        "approved,eve,2027-02-05,2027-02-01,bob",
        "eve",
      ),
      (
        "person,first_day,last_day,status,Substitute,reason",
        "bob,2027-02-01,2027-02-05,approved,eve,ski",
        "cat",
      ),
    )
    expect outcome_of(rows, header: header)
      == Outcome { changes: ["Add {person} as primary, Mon 01 09:00 to Sat 06 00:00"] }
  })
}

test "a canceled row doesn't undo an approved one for the same days" {
  in_berlin(() => {
    rows = "bob,2027-02-01,2027-02-05,approved,\nbob,2027-02-01,2027-02-05,canceled,"
    expect named_outcome(rows)
      == Outcome { changes: ["Add cat as primary, Mon 01 09:00 to Sat 06 00:00"] }
  })
}

test "leave that can't be trusted is refused" {
  with_pager(() => {
    expect run_command("missing.csv").exit_code == 2
    write_file("leave.csv", "")
    expect run_command("leave.csv").exit_code == 2

    approve([("bob", 2, 2), ("Ann", 1, 1)])
    run = run_command("leave.csv")
    expect run.exit_code == 2 and run.stderr.contains("Ann has leave, but isn't on the schedule")
    expect Peers.rows.is_empty()

    write_leave("gone,2027-02-01,2027-02-28,approved")
    expect run_command("leave.csv").exit_code == 0
  })
}

test "a malformed row stops the run, whatever its status" {
  in_berlin(() => {
    bad_row = each("cat,2027-02-01,,pending", "cat,2027-02-05,2027-02-01,canceled")
    expect outcome_of("bob,2027-02-01,2027-02-05,approved\n{bad_row}") == Outcome { exit_code: 2 }
  })
}

test "a busy row that isn't over has to name someone on the schedule" {
  in_berlin(() => {
    expect outcome_of("Cat,2027-02-02,2027-02-02,busy") == Outcome { exit_code: 2 }
    expect outcome_of("gone,2027-01-02,2027-01-19,busy") == Outcome {}
  })
}

test "leave for a substitute who has left the team is refused before anything is written" {
  with_pager(() => {
    approve([("bob", 2, 2), ("ann", 30, 30)])
    expect run_command("leave.csv --days 9").exit_code == 0
      and Peers.listing() == "primary ann 24-48"
    Peers.primary = "zed bob cat dan eve"
    Peers.backup = "cat dan eve zed bob"
    expect run_command("leave.csv --days 9").exit_code == 2 and Peers.writes == 1
  })
}
