// Ordinary runs, with no cap and nobody named.
import server/scenarios { Peers, run_command }
import ../samples { moment }
import ./fake_pager { FakePager, Row, row }
import ./harness { Outcome, approve, in_berlin, named_outcome, outcome_of, with_pager }

with scenarios
with Peers = FakePager {}

test "a dry run shows the changes and their result" {
  with_pager(() => {
    approve([("bob", 2, 2)])
    run = run_command("leave.csv --days 2 --dry-run")
    expect run.exit_code == 0 and run.stderr == "" and Peers.rows.is_empty()
    expect run.stdout == """
      Add ann as primary, Tue 2027-03-02 00:00 UTC to Wed 2027-03-03 00:00 UTC
      Dry run: 1 change needed.

      Timeline
      From                      To                        Primary        Backup
      Mon 2027-03-01 09:00 UTC  Tue 2027-03-02 00:00 UTC  ann            cat
      Tue 2027-03-02 00:00 UTC  Wed 2027-03-03 00:00 UTC  ann (for bob)  dan
      Wed 2027-03-03 00:00 UTC  Thu 2027-03-04 00:00 UTC  cat            eve

      Cover
      Person  Last 90 days  Planned  Total
      ann             0h00    24h00  24h00
      bob             0h00     0h00   0h00
      cat             0h00     0h00   0h00
      dan             0h00     0h00   0h00
      eve             0h00     0h00   0h00

      """
  })
}

test "leave is covered as the dry run said, and a rerun changes nothing" {
  with_pager(() => {
    approve([("bob", 2, 5)])
    preview = run_command("leave.csv --dry-run")
    first = run_command("leave.csv")
    expect first.exit_code == 0 and first.stderr == ""
    expect first.stdout == preview.stdout.replace("Dry run: 2 changes needed.\n", "")
    expect Peers.listing() == "primary ann 24-48, backup cat 96-120"

    second = run_command("leave.csv")
    expect second.exit_code == 0 and second.stdout.starts_with("No changes needed.\n")
    expect second.stdout.cut_text("Timeline").1 == first.stdout.cut_text("Timeline").1
    expect Peers.writes == 2
  })
}

test "leave for part of a day is covered for just that time, and a bad time writes nothing" {
  in_berlin(() => {
    expect outcome_of("bob,2027-02-02 13:00,2027-02-02 13:45,approved")
      == Outcome { changes: ["Add cat as primary, Tue 02 13:00 to Tue 02 13:45"] }
    for end in ["13:00", "24:00", "6pm"] {
      expect outcome_of("bob,2027-02-02 13:00,2027-02-02 {end},approved")
        == Outcome { exit_code: 2 }
    }
  })
}

test "a break is enough if it's as long as the rest that's asked for" {
  in_berlin(() => {
    // Cat's own week begins 9 hours after this leave ends.
    (options, person) = each(("--rest 9", "cat"), ("--rest 10", "dan"), ("", "dan"))
    expect named_outcome("bob,2027-02-01,2027-02-07,approved,", options)
      == Outcome { changes: ["Add {person} as primary, Mon 01 09:00 to Mon 08 00:00"] }
  })
}

test "an override that ends as it starts stays on the server, and stops nothing" {
  in_berlin(() => {
    at = moment("2020-06-01T08:00:00Z")
    Peers.add_by_hand(Row { role: :primary, person: "dan", start: at, end: at })
    entered = copy Peers.rows[0]
    expect outcome_of("bob,2027-02-01,2027-02-05,approved")
      == Outcome { changes: ["Add cat as primary, Mon 01 09:00 to Sat 06 00:00"] }
    expect Peers.rows[0] == entered
  })
}

// ## Busy rows

test "cover passes on for just the time that its holder is busy, or stays and is listed" {
  in_berlin(() => {
    var rows = "bob,2027-02-02 13:00,2027-02-02,approved\n"
    expect outcome_of(rows)
      == Outcome { changes: ["Add cat as primary, Tue 02 13:00 to Wed 03 00:00"] }

    for name in ["ann", "cat"] { rows.add("{name},2027-02-02 18:00,2027-02-02 21:00,busy\n") }
    expect outcome_of(rows) == Outcome {
      changes: [
        "Add dan as primary, Tue 02 18:00 to Tue 02 21:00",
        "Add cat as primary, Tue 02 21:00 to Wed 03 00:00",
        "Cut cat as primary, Tue 02 13:00 to Wed 03 00:00, keeping Tue 02 13:00 to Tue 02 18:00",
      ],
    }

    for name in ["dan", "eve", "fay"] {
      rows.add("{name},2027-02-02 18:00,2027-02-02 21:00,busy\n")
    }

    expect outcome_of(rows) == Outcome {
      exit_code: 1,
      attention: ["Tue 02 18:00  Tue 02 21:00  dan is covering primary while busy"],
    }
  })
}

test "a busy person keeps their turns and overrides entered by hand, unless they're on leave too" {
  in_berlin(() => {
    (start, end) = (moment("2027-02-02T00:00:00Z"), moment("2027-02-03T00:00:00Z"))
    Peers.add_by_hand(Row { role: :backup, person: "eve", start, end })
    busy = "bob,2027-02-01,2027-12-31,busy\neve,2027-02-01,2027-02-07,busy\n"
    expect outcome_of(busy) == Outcome {}
    expect outcome_of("{busy}bob,2027-02-04,2027-02-04,approved")
      == Outcome { changes: ["Add cat as primary, Thu 04 00:00 to Fri 05 00:00"] }
  })
}

// ## What needs attention

test "if nobody is free, that's reported and the rest is still covered" {
  with_pager(() => {
    approve([("bob", 2, 5), ("ann", 2, 2), ("cat", 2, 2), ("eve", 2, 2)])
    run = run_command("leave.csv")
    expect run.exit_code == 1 and run.stdout.contains("bob is primary while on leave, and nobody")
    expect Peers.listing() == "backup ann 96-120"
  })
}

test "limits are only blamed if they alone held someone back" {
  in_berlin(() => {
    rows = ["bob", "cat", "dan", "eve"]
        .map(name => "{name},2027-02-02,2027-02-02,approved\n")
        .join("")
      + "ann,2027-02-02,2027-02-02,busy\nfay,2027-02-02,2027-02-02,busy\n"
    expect outcome_of("{rows}fay,2027-02-02 12:00,2027-02-02,approved") == Outcome {
      exit_code: 1,
      attention: [
        "Tue 02 00:00  Tue 02 12:00  bob is primary while on leave, and nobody is free within their limits",
        "Tue 02 12:00  Wed 03 00:00  bob is primary while on leave, and nobody is free",
      ],
    }
  })
}

test "leave that loses its cover is reported, even if that cover was what the window reached to" {
  with_pager(() => {
    approve([("bob", 7, 7)])
    expect run_command("leave.csv").exit_code == 0 and Peers.listing() == "primary ann 144-168"

    approve([("bob", 7, 7), ("ann", 7, 7), ("cat", 7, 7), ("eve", 7, 7)])
    preview = run_command("leave.csv --days 2 --dry-run")
    run = run_command("leave.csv --days 2")
    expect Peers.rows.is_empty()
    expect run.exit_code == 1 and run.stdout.contains("bob is primary while on leave, and nobody")
    expect run.stdout == preview.stdout.replace("Dry run: 1 change needed.\n", "")
  })
}

test "an override entered by hand is reported if it puts someone on call during leave" {
  with_pager(() => {
    Peers.add_by_hand(row(:primary, "zed", 30, 40))
    approve([("zed", 2, 2)])
    run = run_command("leave.csv")
    expect run.exit_code == 1 and run.stdout.contains("zed is primary while on leave")
    expect Peers.rows.size == 1
  })
}

test "cover that keeps two overrides entered by hand apart stays, and the report says why" {
  with_pager(() => {
    Peers.add_by_hand(row(:primary, "eve", 200, 210))
    approve([("bob", 2, 2)])
    expect run_command("leave.csv").exit_code == 0

    // The older override is moved under Ann's cover, and Eve is made backup too.
    Peers.rows[0] = Row { ..row(:primary, "eve", 24, 48), id: Peers.rows[0].id }
    Peers.add_by_hand(row(:backup, "eve", 24, 48))
    approve([("bob", 2, 2), ("ann", 2, 2)])
    run = run_command("leave.csv")
    expect run.exit_code == 1 and Peers.writes == 1
    expect run.stdout.contains(
      "ann is primary while on leave, since overrides entered by hand would"
    )
  })
}

test "cover that should go, but can't, is reported even if its substitute isn't on leave" {
  with_pager(() => {
    Peers.primary = "ann"
    Peers.backup = "bob bob cat"
    Peers.add_by_hand(row(:primary, "eve", 200, 210))
    approve([("ann", 2, 2)])
    expect run_command("leave.csv").exit_code == 0

    approve([("bob", 2, 2)])
    message = if each(true, false) {
      // Cat leaves the team, and Ann now has both turns on that day.
      Peers.backup = "bob ann bob bob"
      "cat is still primary, though in neither rotation"
    } else {
      Peers.rows[0] = Row { ..row(:primary, "eve", 24, 48), id: Peers.rows[0].id }
      Peers.add_by_hand(row(:backup, "eve", 24, 48))
      "cat is still primary, though eve was entered by hand"
    }

    run = run_command("leave.csv --days 2")
    expect run.exit_code == 1 and run.stdout.contains(message) and Peers.writes == 1
  })
}
