// Runs with `--cap`.
import server/scenarios { FakeResponse, Peers, run_command, wait }
import ../samples { moment }
import ../schedule { Span }
import ../tally
import ./fake_pager { FakePager }
import ./harness {
  Outcome, in_berlin, named_header, named_outcome, outcome_of, run_overtaken, set_clock,
  write_leave,
}

with scenarios
with Peers = FakePager {}

test "a cap shares out a gap, and a lower one takes nothing away" {
  in_berlin(() => {
    rows = "bob,2027-02-01,2027-02-07,approved"
    expect outcome_of(rows, "--cap 48") == Outcome {
      changes: [
        "Add cat as primary, Mon 01 09:00 to Wed 03 09:00",
        "Add dan as primary, Wed 03 09:00 to Fri 05 09:00",
        "Add eve as primary, Fri 05 09:00 to Sun 07 09:00",
        "Add fay as primary, Sun 07 09:00 to Mon 08 00:00",
      ],
    }

    expect outcome_of(rows, "--cap 24") == Outcome {
      exit_code: 1,
      attention: [
        "Mon 01 09:00  Wed 03 09:00  cat is covering primary over the cap",
        "Wed 03 09:00  Fri 05 09:00  dan is covering primary over the cap",
        "Fri 05 09:00  Sun 07 09:00  eve is covering primary over the cap",
      ],
    }
  })
}

test "where the cap leaves nobody, cover resumes at the first minute that somebody has room" {
  in_berlin(() => {
    rows = "bob,2027-02-01,2027-02-10,approved\nann,2027-02-08,2027-02-14,busy"
    why = "while on leave, and nobody is free within their limits"
    expect outcome_of(rows, "--cap 24") == Outcome {
      exit_code: 1,
      changes: [
        "Add cat as primary, Mon 01 09:00 to Tue 02 09:00",
        "Add dan as primary, Tue 02 09:00 to Wed 03 09:00",
        "Add eve as primary, Wed 03 09:00 to Thu 04 09:00",
        "Add fay as primary, Thu 04 09:00 to Fri 05 09:00",
        "Add dan as backup, Tue 09 09:00 to Wed 10 09:00",
        "Add eve as backup, Wed 10 09:00 to Thu 11 00:00",
      ],
      attention: [
        "Fri 05 09:00  Mon 08 09:00  bob is primary {why}",
        "Mon 08 09:00  Tue 09 09:00  bob is backup {why}",
      ],
    }

    // The first four still count once they've been served.
    set_clock("2027-02-06T10:00:00+01:00")
    expect outcome_of(rows, "--cap 24").changes.is_empty()
  })
}

test "if a substitute takes leave and the rest are at the cap, the pager goes back" {
  in_berlin(() => {
    rows = "bob,2027-02-01,2027-02-05 09:00,approved\n"
    expect outcome_of(rows, "--cap 24").exit_code == 0
    expect outcome_of("{rows}dan,2027-02-02,2027-02-03,approved", "--cap 24") == Outcome {
      exit_code: 1,
      changes: ["Remove dan as primary, Tue 02 09:00 to Wed 03 09:00"],
      attention: [
        "Tue 02 09:00  Wed 03 09:00  bob is primary while on leave, and nobody is free within their limits",
      ],
    }
  })
}

// ## Names and trades

test "the named person stops at the cap, and resumes as soon as they have room" {
  in_berlin(() => {
    expect named_outcome("bob,2027-02-02,2027-02-10,approved,eve", "--cap 100") == Outcome {
      changes: [
        "Add eve as primary, Tue 02 00:00 to Sat 06 04:00",
        "Add dan as primary, Sat 06 04:00 to Mon 08 09:00",
        "Add fay as backup, Mon 08 09:00 to Tue 09 00:00",
        "Add eve as backup, Tue 09 00:00 to Thu 11 00:00",
      ],
      passed_over: [
        "Sat 06 04:00  Mon 08 09:00  eve is named for bob, but dan is covering primary",
        "Mon 08 09:00  Tue 09 00:00  eve is named for bob, but fay is covering backup",
      ],
    }
  })
}

test "room that a run frees goes first to the cover that its person is named for" {
  in_berlin(() => {
    expect named_outcome("cat,2027-02-09,2027-02-09,approved,ann", "--cap 24").exit_code == 0
    var rows = """
      cat,2027-02-09,2027-02-09,approved,fay
      cat,2027-02-13,2027-02-13,approved,ann
      dan,2027-02-18,2027-02-18,approved,
      """
    for name in each("", "dan eve fay").words() { rows.add("\n{name},2027-02-13,2027-02-13,busy,") }
    outcome = named_outcome(rows, "--cap 24")
    expect outcome.exit_code == 0
      and outcome.changes.sorted() == [
        "Add ann as primary, Sat 13 00:00 to Sun 14 00:00",
        "Add bob as primary, Thu 18 00:00 to Fri 19 00:00",
        "Add fay as primary, Tue 09 00:00 to Wed 10 00:00",
        "Remove ann as primary, Tue 09 00:00 to Wed 10 00:00",
      ]
  })
}

test "two people at or near the cap trade cover in four writes" {
  in_berlin(() => {
    (from, to) = each(("", ""), (" 00:00", " 23:59"))
    second = "2027-02-02{from},2027-02-02{to}"
    fourth = "2027-02-04{from},2027-02-04{to}"
    unnamed = "bob,{second},approved,\nbob,{fourth},approved,\n"
    others_busy = "eve,2027-02-01,2027-02-05,busy,\nfay,2027-02-01,2027-02-05,busy,"
    (before, after, people) = each(
      (
        "bob,{second},approved,eve\nbob,{fourth},approved,fay",
        "bob,{second},approved,fay\nbob,{fourth},approved,eve",
        "fay eve",
      ),
      (unnamed, "{unnamed}cat,{second},busy,\ndan,{fourth},busy,\n{others_busy}", "dan cat"),
    )
    expect named_outcome(before, "--cap 24").exit_code == 0
    times = Peers.rows.map(each => (each.start, each.end))

    outcome = named_outcome(after, "--cap 24")
    expect outcome.exit_code == 0 and outcome.changes.size == 4
    expect Peers.rows.map(each => (each.start, each.end)) == times
    expect Peers.rows.map(each => each.person).join(" ") == people
  })
}

// ## Slow runs

fn time_covered_by(person: Str) -> Duration {
  winter = Span { start: moment("2026-12-31T00:00:00Z"), end: moment("2027-03-01T00:00:00Z") }
  tally.within(Peers.schedule(), winter).of(person)
}

test "a slow or stopped run leaves someone whose cover is being cut within the cap" {
  in_berlin(() => {
    Peers.time_zone = "UTC"
    Peers.first_handoff = moment("2027-01-04T09:00:00Z")
    set_clock("2027-01-08T03:00:00Z")
    expect named_outcome("ann,2027-01-08 03:45,2027-01-08 06:45,approved,eve").exit_code == 0

    write_leave("ann,2027-01-10,2027-01-11,approved,eve", named_header)
    set_clock("2027-01-08T04:45:55Z")
    if each(true, false) {
      Peers.reply_delay = 3s
    } else {
      Peers.refusals = [none, FakeResponse { status: 403 }]
      expect run_command("leave.csv --cap 24").exit_code == 3
      wait(10s)
    }

    expect run_command("leave.csv --cap 24").exit_code == 0
    expect time_covered_by("eve") == 24h
    expect run_command("leave.csv --cap 24").stdout.starts_with("No changes needed.\n")
  })
}

// Eve and Fay each cover a day for Bob, and then trade the two minutes on each side of midnight.
// That's 65 seconds away.
fn prepare_late_trade() {
  rows = "bob,2027-02-02,2027-02-02,approved,eve\nbob,2027-02-03,2027-02-03,approved,fay\n"
  expect named_outcome(rows, "--cap 24").exit_code == 0
  traded = """
    bob,2027-02-02 23:58,2027-02-02,approved,fay
    bob,2027-02-03,2027-02-03 00:02,approved,eve
    """
  write_leave("{rows}{traded}", named_header)
  scenarios.move_clock(Peers.rows[0].end - 65s - Clock.now())
}

test "a slow trade of cover that's under way keeps the cap" {
  in_berlin(() => {
    prepare_late_trade()
    Peers.reply_delay = 1s * each(0..10)
    expect run_command("leave.csv --cap 24").exit_code == 0 and Peers.writes > 2
    expect time_covered_by("eve") == 24h and time_covered_by("fay") == 24h
  })
}

test "a run that's held up in a trade until it can't keep the cap doesn't finish" {
  in_berlin(() => {
    prepare_late_trade()
    Peers.reply_delay = 3s

    // The clock jumps once the first write has been made.
    run = run_overtaken("leave.csv --cap 24", 4s, () => scenarios.move_clock(10m)).run
    expect run.exit_code == 3 and run.stderr.contains("has left fay over the cap")
    rerun = run_command("leave.csv --cap 24")
    expect rerun.exit_code == 1 and rerun.stdout.starts_with("No changes needed.\n")
    for shown in [run, rerun] {
      expect shown.stdout.contains("fay is covering primary over the cap")
    }
  })
}
