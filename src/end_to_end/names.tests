// Runs whose leave names a substitute. Those under a cap are in cap.tests.
import server/scenarios { Peers, run_command }
import ../samples { moment }
import ./fake_pager { FakePager, Row }
import ./harness { Outcome, in_berlin, named_header, named_outcome, write_leave }

with scenarios
with Peers = FakePager {}

// ## Checking the name

test "a substitute has to be in a rotation, even if the row is far off or a later one decides" {
  in_berlin(() => {
    (start, end) = (moment("2027-02-02T00:00:00Z"), moment("2027-02-03T00:00:00Z"))
    Peers.add_by_hand(Row { role: :backup, person: "zoe", start, end })
    (name, days) = (each("zoe", "Eve"), each("2027-02-01,2027-02-05", "2030-02-01,2030-02-05"))
    write_leave("bob,{days},approved,{name}\nbob,{days},approved,fay", named_header)
    for options in ["", "--dry-run"] {
      run = run_command("leave.csv {options}")
      expect run.exit_code == 2 and run.stdout == "" and Peers.writes == 0
      expect run.stderr.contains("{name} is named as a substitute, but is in neither rotation")
    }
  })
}

test "the substitute is ignored in a row that isn't approved, or is over" {
  in_berlin(() => {
    for status in ["pending", "busy", "declined", "canceled"] {
      expect named_outcome("bob,2027-02-01,2027-02-05,{status},zoe") == Outcome {}
    }

    expect named_outcome("bob,2027-01-04,2027-01-05,approved,zoe") == Outcome {}
  })
}

// ## Who covers

test "the named person covers both roles, gets the credit, and is let off if the leave is canceled" {
  in_berlin(() => {
    covers = [
      "eve as primary, Mon 01 09:00 to Mon 08 09:00",
      "eve as backup, Mon 08 09:00 to Thu 11 00:00",
    ]
    expect named_outcome("bob,2027-02-01,2027-02-10,approved,eve")
      == Outcome { changes: covers.map(cover => "Add {cover}") }

    shown = run_command("leave.csv").stdout
    expect shown.count("eve (for bob)") == 2
    expect shown.contains("eve             0h00   231h00  231h00")
    expect named_outcome("bob,2027-02-01,2027-02-10,canceled,eve")
      == Outcome { changes: covers.map(cover => "Remove {cover}") }
  })
}

test "where rows overlap, the last that names someone decides" {
  in_berlin(() => {
    rows = """
      bob,2027-02-01,2027-02-05,approved,eve
      bob,2027-02-03 18:00,2027-02-03,approved,fay
      bob,2027-02-04,2027-02-07,approved,
      """
    expect named_outcome(rows) == Outcome {
      changes: [
        "Add eve as primary, Mon 01 09:00 to Wed 03 18:00",
        "Add fay as primary, Wed 03 18:00 to Thu 04 00:00",
        "Add eve as primary, Thu 04 00:00 to Sat 06 00:00",
        "Add dan as primary, Sat 06 00:00 to Mon 08 00:00",
      ],
    }
  })
}

test "cover passes to whoever is named, and stays when the cell is emptied" {
  in_berlin(() => {
    (leave, cover) =
      ("bob,2027-02-01,2027-02-05,approved,", "as primary, Mon 01 09:00 to Sat 06 00:00")
    expect named_outcome(leave) == Outcome { changes: ["Add cat {cover}"] }
    expect named_outcome("{leave}eve")
      == Outcome { changes: ["Add eve {cover}", "Remove cat {cover}"] }
    expect named_outcome("{leave}fay")
      == Outcome { changes: ["Add fay {cover}", "Remove eve {cover}"] }
    expect named_outcome(leave) == Outcome {}
  })
}

test "emptying a cell passes its cover to whoever an earlier row names" {
  in_berlin(() => {
    rows = "bob,2027-02-01,2027-02-05,approved,eve\nbob,2027-02-03 18:00,2027-02-03,approved,"
    cover = "as primary, Wed 03 18:00 to Thu 04 00:00"
    expect named_outcome("{rows}fay").exit_code == 0
    expect named_outcome(rows) == Outcome { changes: ["Add eve {cover}", "Remove fay {cover}"] }
  })
}

// ## Names that are passed over

test "someone else covers for just the time that the named person is on leave or busy" {
  in_berlin(() => {
    rows = "bob,2027-02-01,2027-02-05,approved,eve\n"
    expect named_outcome("{rows}eve,2027-02-03,2027-02-03,{each("approved", "busy")},") == Outcome {
      changes: [
        "Add eve as primary, Mon 01 09:00 to Wed 03 00:00",
        "Add cat as primary, Wed 03 00:00 to Thu 04 00:00",
        "Add eve as primary, Thu 04 00:00 to Sat 06 00:00",
      ],
      passed_over: [
        "Wed 03 00:00  Thu 04 00:00  eve is named for bob, but cat is covering primary",
      ],
    }

    expect named_outcome(rows) == Outcome {
      changes: [
        "Add eve as primary, Wed 03 00:00 to Thu 04 00:00",
        "Remove cat as primary, Wed 03 00:00 to Thu 04 00:00",
      ],
    }
  })
}

test "naming the backup, or oneself, leaves the choice to the order of preference" {
  in_berlin(() => {
    name = each("ann", "bob")
    expect named_outcome("bob,2027-02-01,2027-02-05,approved,{name}") == Outcome {
      changes: ["Add cat as primary, Mon 01 09:00 to Sat 06 00:00"],
      passed_over: [
        "Mon 01 09:00  Sat 06 00:00  {name} is named for bob, but cat is covering primary",
      ],
    }
  })
}

test "a name that's passed over comes after the tallies, unless nobody covers that time" {
  in_berlin(() => {
    var rows = "bob,2027-02-01,2027-02-05,approved,eve\neve,2027-02-03,2027-02-03,busy,\n"
    write_leave(rows, named_header)
    expect run_command("leave.csv --dry-run").stdout.ends_with("""
      0h00

      Named, but not covering
      Wed 2027-02-03 00:00 CET  Thu 2027-02-04 00:00 CET  eve is named for bob, but cat is covering primary

      """)

    for name in ["cat", "dan", "fay"] { rows.add("{name},2027-02-03,2027-02-03,busy,\n") }
    outcome = named_outcome(rows)
    expect outcome.exit_code == 1 and outcome.attention.size == 1
    expect not run_command("leave.csv").stdout.contains("Named, but not covering")
  })
}
