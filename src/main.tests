// These tests run the real main, most of them against a fake paging server.
import random
import server/scenarios { Peers, run_command, wait, write_file }
import ./end_to_end/fake_pager { FakePager, Row, row, this_hour }
import ./end_to_end/harness {
  MarchLeave, Outcome, approve, in_berlin, named_header, named_outcome, outcome_of, with_pager,
  write_leave,
}
import ./samples { hour, moment }
import ./schedule { Role }
import ./worlds { holder, hours_covered, names }

with scenarios
with Peers = FakePager {}

test "a dry run shows the changes and their result" {
  with_pager(() => {
    approve([("bob", 2, 2)])
    run = run_command("leave.csv --days 2 --dry-run")
    expect run.exit_code == 0 and run.stderr == "" and Peers.rows.is_empty()
    expect run.stdout == """
      Add ann as primary, Tue 2027-03-02 00:00 UTC to Wed 2027-03-03 00:00 UTC
      Dry run: 1 change needed.

      Timeline
      From                      To                        Primary        Backup
      Mon 2027-03-01 09:00 UTC  Tue 2027-03-02 00:00 UTC  ann            cat
      Tue 2027-03-02 00:00 UTC  Wed 2027-03-03 00:00 UTC  ann (for bob)  dan
      Wed 2027-03-03 00:00 UTC  Thu 2027-03-04 00:00 UTC  cat            eve

      Cover
      Person  Last 90 days  Planned  Total
      ann             0h00    24h00  24h00
      bob             0h00     0h00   0h00
      cat             0h00     0h00   0h00
      dan             0h00     0h00   0h00
      eve             0h00     0h00   0h00

      """
  })
}

test "an override entered by hand is reported if it puts someone on call during leave" {
  with_pager(() => {
    Peers.add_by_hand(row(:primary, "zed", 30, 40))
    approve([("zed", 2, 2)])
    run = run_command("leave.csv")
    expect run.exit_code == 1 and run.stdout.contains("zed is primary while on leave")
    expect Peers.rows.size == 1
  })
}

test "leave that can't be trusted is refused" {
  with_pager(() => {
    expect run_command("missing.csv").exit_code == 2
    write_file("leave.csv", "")
    expect run_command("leave.csv").exit_code == 2

    approve([("bob", 2, 2), ("Ann", 1, 1)])
    run = run_command("leave.csv")
    expect run.exit_code == 2 and run.stderr.contains("Ann has leave, but isn't on the schedule")
    expect Peers.rows.is_empty()

    write_leave("gone,2027-02-01,2027-02-28,approved")
    expect run_command("leave.csv").exit_code == 0
  })
}

// ## Writing

test "leave is covered as the dry run said, and a rerun changes nothing" {
  with_pager(() => {
    approve([("bob", 2, 5)])
    preview = run_command("leave.csv --dry-run")
    first = run_command("leave.csv")
    expect first.exit_code == 0 and first.stderr == ""
    expect first.stdout == preview.stdout.replace("Dry run: 2 changes needed.\n", "")
    expect Peers.listing() == "primary ann 24-48, backup cat 96-120"

    second = run_command("leave.csv")
    expect second.exit_code == 0 and second.stdout.starts_with("No changes needed.\n")
    expect second.stdout.cut_text("Timeline").1 == first.stdout.cut_text("Timeline").1
    expect Peers.writes == 2
  })
}

test "canceled leave loses its cover, but the hours that were served still count" {
  with_pager(() => {
    approve([("bob", 2, 5)])
    expect run_command("leave.csv").exit_code == 0
    wait(21h)
    write_leave("bob,2027-03-02,2027-03-05,canceled")
    run = run_command("leave.csv")
    expect run.exit_code == 0 and Peers.listing() == "primary ann 24-30"
    expect run.stdout.contains("ann             6h00     0h00   6h00")
  })
}

test "leave that has begun is covered from this minute" {
  with_pager(() => {
    approve([("ann", 1, 1)])
    expect run_command("leave.csv").exit_code == 0 and Peers.listing() == "primary eve 9-24"
  })
}

test "if nobody is free, that's reported and the rest is still covered" {
  with_pager(() => {
    approve([("bob", 2, 5), ("ann", 2, 2), ("cat", 2, 2), ("eve", 2, 2)])
    run = run_command("leave.csv")
    expect run.exit_code == 1 and run.stdout.contains("bob is primary while on leave, and nobody")
    expect Peers.listing() == "backup ann 96-120"
  })
}

test "leave that loses its cover is reported, even if that cover was what the window reached to" {
  with_pager(() => {
    approve([("bob", 7, 7)])
    expect run_command("leave.csv").exit_code == 0 and Peers.listing() == "primary ann 144-168"

    approve([("bob", 7, 7), ("ann", 7, 7), ("cat", 7, 7), ("eve", 7, 7)])
    preview = run_command("leave.csv --days 2 --dry-run")
    run = run_command("leave.csv --days 2")
    expect Peers.rows.is_empty()
    expect run.exit_code == 1 and run.stdout.contains("bob is primary while on leave, and nobody")
    expect run.stdout == preview.stdout.replace("Dry run: 1 change needed.\n", "")
  })
}

test "cover that keeps two overrides entered by hand apart stays, and the report says why" {
  with_pager(() => {
    Peers.add_by_hand(row(:primary, "eve", 200, 210))
    approve([("bob", 2, 2)])
    expect run_command("leave.csv").exit_code == 0

    // The older override is moved under Ann's cover, and Eve is made backup too.
    Peers.rows[0] = Row { ..row(:primary, "eve", 24, 48), id: Peers.rows[0].id }
    Peers.add_by_hand(row(:backup, "eve", 24, 48))
    approve([("bob", 2, 2), ("ann", 2, 2)])
    run = run_command("leave.csv")
    expect run.exit_code == 1 and Peers.writes == 1
    expect run.stdout.contains(
      "ann is primary while on leave, since overrides entered by hand would"
    )
  })
}

test "cover that should go, but can't, is reported even if its substitute isn't on leave" {
  with_pager(() => {
    Peers.primary = "ann"
    Peers.backup = "bob bob cat"
    Peers.add_by_hand(row(:primary, "eve", 200, 210))
    approve([("ann", 2, 2)])
    expect run_command("leave.csv").exit_code == 0

    approve([("bob", 2, 2)])
    message = if each(true, false) {
      // Cat leaves the team, and Ann now has both turns on that day.
      Peers.backup = "bob ann bob bob"
      "cat is still primary, though in neither rotation"
    } else {
      Peers.rows[0] = Row { ..row(:primary, "eve", 24, 48), id: Peers.rows[0].id }
      Peers.add_by_hand(row(:backup, "eve", 24, 48))
      "cat is still primary, though eve was entered by hand"
    }

    run = run_command("leave.csv --days 2")
    expect run.exit_code == 1 and run.stdout.contains(message) and Peers.writes == 1
  })
}

test "leave for a substitute who has left the team is refused before anything is written" {
  with_pager(() => {
    approve([("bob", 2, 2), ("ann", 30, 30)])
    expect run_command("leave.csv --days 9").exit_code == 0
      and Peers.listing() == "primary ann 24-48"
    Peers.primary = "zed bob cat dan eve"
    Peers.backup = "cat dan eve zed bob"
    expect run_command("leave.csv --days 9").exit_code == 2 and Peers.writes == 1
  })
}

// ## Times and limits

test "leave for part of a day is covered for just that time, and a bad time writes nothing" {
  in_berlin(() => {
    expect outcome_of("bob,2027-02-02 13:00,2027-02-02 13:45,approved")
      == Outcome { changes: ["Add cat as primary, Tue 02 13:00 to Tue 02 13:45"] }
    for end in ["13:00", "24:00", "6pm"] {
      expect outcome_of("bob,2027-02-02 13:00,2027-02-02 {end},approved")
        == Outcome { exit_code: 2 }
    }
  })
}

test "cover passes on for just the time that its holder is busy, or stays and is listed" {
  in_berlin(() => {
    var rows = "bob,2027-02-02 13:00,2027-02-02,approved\n"
    expect outcome_of(rows)
      == Outcome { changes: ["Add cat as primary, Tue 02 13:00 to Wed 03 00:00"] }

    for name in ["ann", "cat"] { rows.add("{name},2027-02-02 18:00,2027-02-02 21:00,busy\n") }
    expect outcome_of(rows) == Outcome {
      changes: [
        "Add dan as primary, Tue 02 18:00 to Tue 02 21:00",
        "Add cat as primary, Tue 02 21:00 to Wed 03 00:00",
        "Cut cat as primary, Tue 02 13:00 to Wed 03 00:00, keeping Tue 02 13:00 to Tue 02 18:00",
      ],
    }

    for name in ["dan", "eve", "fay"] {
      rows.add("{name},2027-02-02 18:00,2027-02-02 21:00,busy\n")
    }

    expect outcome_of(rows) == Outcome {
      exit_code: 1,
      attention: ["Tue 02 18:00  Tue 02 21:00  dan is covering primary while busy"],
    }
  })
}

test "a busy person keeps their turns and overrides entered by hand, unless they're on leave too" {
  in_berlin(() => {
    (start, end) = (moment("2027-02-02T00:00:00Z"), moment("2027-02-03T00:00:00Z"))
    Peers.add_by_hand(Row { role: :backup, person: "eve", start, end })
    busy = "bob,2027-02-01,2027-12-31,busy\neve,2027-02-01,2027-02-07,busy\n"
    expect outcome_of(busy) == Outcome {}
    expect outcome_of("{busy}bob,2027-02-04,2027-02-04,approved")
      == Outcome { changes: ["Add cat as primary, Thu 04 00:00 to Fri 05 00:00"] }
  })
}

test "limits are only blamed if they alone held someone back" {
  in_berlin(() => {
    rows = ["bob", "cat", "dan", "eve"]
        .map(name => "{name},2027-02-02,2027-02-02,approved\n")
        .join("")
      + "ann,2027-02-02,2027-02-02,busy\nfay,2027-02-02,2027-02-02,busy\n"
    expect outcome_of("{rows}fay,2027-02-02 12:00,2027-02-02,approved") == Outcome {
      exit_code: 1,
      attention: [
        "Tue 02 00:00  Tue 02 12:00  bob is primary while on leave, and nobody is free within their limits",
        "Tue 02 12:00  Wed 03 00:00  bob is primary while on leave, and nobody is free",
      ],
    }
  })
}

test "a busy row that isn't over has to name someone on the schedule" {
  in_berlin(() => {
    expect outcome_of("Cat,2027-02-02,2027-02-02,busy") == Outcome { exit_code: 2 }
    expect outcome_of("gone,2027-01-02,2027-01-19,busy") == Outcome {}
  })
}

test "an override that ends as it starts stays on the server, and stops nothing" {
  in_berlin(() => {
    at = moment("2020-06-01T08:00:00Z")
    Peers.add_by_hand(Row { role: :primary, person: "dan", start: at, end: at })
    entered = copy Peers.rows[0]
    expect outcome_of("bob,2027-02-01,2027-02-05,approved")
      == Outcome { changes: ["Add cat as primary, Mon 01 09:00 to Sat 06 00:00"] }
    expect Peers.rows[0] == entered
  })
}

test "the cap is a whole number of hours from 1 to 168" {
  scenarios.run(main, autostart: false, scene: () => {
    approve([("bob", 1, 7)])
    for (cap, blamed) in [
      ("0", "--cap"),
      ("169", "--cap"),
      ("1.5", "--cap"),
      ("23:59", "--cap"),
      ("", "--cap"),
      ("1", "PAGER_URL"),
      ("1 --dry-run", "PAGER_URL"),
      ("24", "PAGER_URL"),
      ("168", "PAGER_URL"),
    ] {
      run = run_command("leave.csv --cap {cap}")
      expect run.exit_code == 2 and run.stdout == "" and run.stderr.contains(blamed)
    }
  })
}

test "the rest is at most 2,160 hours, and the days at most 36,600" {
  scenarios.run(main, autostart: false, scene: () => {
    approve([("bob", 1, 7)])
    for (options, blamed) in [
      ("--rest 2160 --days 36600", "PAGER_URL"),
      ("--rest 2161", "--rest"),
      ("--days 36601", "--days"),
    ] {
      run = run_command("leave.csv {options}")
      expect run.exit_code == 2 and run.stdout == "" and run.stderr.contains(blamed)
    }
  })
}

test "the help lists every option" {
  scenarios.run(main, autostart: false, scene: () => {
    run = run_command("--help")
    expect run.exit_code == 0
    expect run.stdout == """
      usage: leave-cover [options] LEAVE_FILE
      Turns approved leave into on-call cover, on the paging server at PAGER_URL.
        LEAVE_FILE    a CSV file of person, first_day, last_day, status and perhaps substitute
        --dry-run     show what would change, and change nothing
        --days N      plan this many days ahead (1 to 36600) (90 by default)
        --rest HOURS  hours off call that a substitute should have before and after (0 to 2160) (12 by default)
        --cap HOURS   the most hours of cover to give anyone in any 168 hours in a row (1 to 168)
        -h, --help

      """
  })
}

test "a break is enough if it's as long as the rest that's asked for" {
  in_berlin(() => {
    // Cat's own week begins 9 hours after this leave ends.
    (options, person) = each(("--rest 9", "cat"), ("--rest 10", "dan"), ("", "dan"))
    expect named_outcome("bob,2027-02-01,2027-02-07,approved,", options)
      == Outcome { changes: ["Add {person} as primary, Mon 01 09:00 to Mon 08 00:00"] }
  })
}

test "a canceled row doesn't undo an approved one for the same days" {
  in_berlin(() => {
    rows = "bob,2027-02-01,2027-02-05,approved,\nbob,2027-02-01,2027-02-05,canceled,"
    expect named_outcome(rows)
      == Outcome { changes: ["Add cat as primary, Mon 01 09:00 to Sat 06 00:00"] }
  })
}

test "columns are found by their exact headings, in any order" {
  in_berlin(() => {
    (header, rows, person) = each(
      (
        "status,substitute,last_day,first_day,person",
        "approved,eve,2027-02-05,2027-02-01,bob",
        "eve",
      ),
      (
        "person,first_day,last_day,status,Substitute,reason",
        "bob,2027-02-01,2027-02-05,approved,eve,ski",
        "cat",
      ),
    )
    expect outcome_of(rows, header: header)
      == Outcome { changes: ["Add {person} as primary, Mon 01 09:00 to Sat 06 00:00"] }
  })
}

test "the substitute is a column, and not an option" {
  scenarios.run(main, autostart: false, scene: () => {
    for (name, options, blamed) in [
      ("eve", "", "PAGER_URL"),
      ("", "--dry-run", "PAGER_URL"),
      ("", "--substitute eve", "--substitute"),
      ("eve", "--days 0", "--days"),
    ] {
      write_leave("bob,2027-02-01,2027-02-05,approved,{name}\n", named_header)
      run = run_command("leave.csv {options}")
      expect run.exit_code == 2 and run.stdout == "" and run.stderr.contains(blamed)
    }
  })
}

// ## Time passing

// Checks the schedule and the printed tallies against the model, after a run.
fn check_result(stdout: Str, leave: [MarchLeave], days: Int) {
  (schedule, now) = (Peers.schedule(), this_hour())
  for at in now..now + 24 * days {
    on_call = Role.all.map(role => holder(schedule, role, at).person)
    absent = names.filter(
      name => leave.any(((person, first, last)) => person == name and first <= 1 + at / 24 <= last)
    )
    if names.all(name => on_call.has(name) or absent.has(name)) { continue }
    for role in Role.all {
      expect holder(schedule, role, at).is_by_hand
        or not absent.has(holder(schedule, role, at).person)
    }
  }

  for person in names {
    served = hours_covered(schedule, person, 0, now)
    planned = hours_covered(schedule, person, now, 24 * 14)
    expected = "{person} {served}h00 {planned}h00 {served + planned}h00"
    expect stdout.lines().any(line => line.words().list().join(" ") == expected)
  }
}

test "as days pass and leave changes, each run covers what it sees and counts it once" (seed: u64) {
  with_pager(() => {
    var rng = random.new(seed), leave = List<MarchLeave>()
    for _ in 0..4 {
      leave.retain(_ => rng.below(3) > 0)
      for _ in 0..rng.below(4) {
        first = 1 + this_hour() / 24 + rng.below(3)
        leave.push((names[rng.below(5)], first, first + rng.below(3)))
      }

      approve(leave)
      start = this_hour() + rng.below(48)
      Peers.add_by_hand(row(Role.all[rng.below(2)], names[rng.below(5)], start, start + 6))
      by_hand = Peers.rows.filter(each => each.id.starts_with("hand"))

      days = 1 + rng.below(3)
      run = run_command("leave.csv --days {days}")
      expect run.stderr == ""
        and run.exit_code == if run.stdout.contains("Needs attention") { 1 } else { 0 }
      expect Peers.rows.filter(each => each.id.starts_with("hand")) == by_hand
      check_result(run.stdout, leave, days)

      rerun = run_command("leave.csv --days {days}")
      expect rerun.stdout.starts_with("No changes needed.\n")
      check_result(rerun.stdout, leave, days)
      wait(1h * rng.below(40))
    }
  })
}

test "hours that were served drop out of the tally after 90 days" {
  with_pager(() => {
    approve([("bob", 2, 2)])
    expect run_command("leave.csv").exit_code == 0 and Peers.listing() == "primary ann 24-48"
    wait(24h * 90 + 21h)
    expect run_command("leave.csv").stdout.contains("ann            18h00     0h00  18h00")
    expect Peers.writes == 1
  })
}

test "cover that's served while a slow run is under way stays on the record" {
  with_pager(() => {
    Peers.primary = "bob"
    Peers.backup = "cat dan eve ann"
    approve([("cat", 1, 1), ("bob", 2, 9)])
    expect run_command("leave.csv").exit_code == 0

    // Bob's eight days of cover go first, so the run reaches Cat's at about 09:01:12.
    approve([])
    Peers.reply_delay = 8s
    run = run_command("leave.csv")
    expect run.exit_code == 0 and run.stderr == ""
    expect Peers.rows.map(each => (each.start, each.end)) == [(hour(9), hour(9) + 1m)]
  })
}
