// Runs that meet a failing server, race each other, or have the leave change under them.
import random
import tasks
import server/scenarios {
  Behavior, FakeResponse, Peers, run_command, set_peer, set_peer_behavior, wait,
}
import ../generated/worlds { names }
import ./fake_pager { FakePager, row }
import ./harness {
  MarchLeave, Outcome, approve, in_berlin, named_header, named_outcome, run_overtaken, with_pager,
  write_leave,
}

with scenarios
with Peers = FakePager {}

// ## A server that fails

test "a server that can't be read is reported" {
  with_pager(() => {
    approve([])
    set_peer("pager", each(:down, :stall, :status(401), :status(503)))
    run = run_command("leave.csv")
    expect run.exit_code == 3
      and run.stdout == ""
      and run.stderr.contains("can't read the schedule")
  })
}

test "a run stops if its writes are refused or keep failing" {
  with_pager(() => {
    approve([("bob", 2, 2)])
    (behavior, message) = each(
      (Behavior { response: :status(403) }, "the server refused a change"),
      (Behavior { response: :status(412) }, "aren't getting through"),
      (Behavior { response: :stall }, "aren't getting through"),
    )
    set_peer_behavior("pager", Behavior { ..behavior, path: "/overrides" })
    run = run_command("leave.csv")
    expect run.exit_code == 3 and run.stderr.contains(message)
  })
}

test "a run stops if the server confirms writes and then forgets them" {
  with_pager(() => {
    approve([("bob", 2, 2)])
    Peers.is_forgetful = true
    run = run_command("leave.csv")
    expect run.exit_code == 3 and run.stderr.contains("aren't getting through")
  })
}

test "a write that's confirmed by an unreadable reply isn't made twice" {
  with_pager(() => {
    approve([("bob", 2, 2)])
    set_peer_behavior("pager", Behavior { path: "/overrides", body: "<html>" })
    expect run_command("leave.csv").exit_code == 0 and Peers.writes == 1
  })
}

test "while the leave is unchanged, a write waits as it's told to and is sent again" {
  in_berlin(() => {
    Peers.refusals = [FakeResponse { status: each(429, 503), headers: [("retry-after", "25")] }]
    expect named_outcome("bob,2027-02-01,2027-02-05,approved,eve")
      == Outcome { changes: ["Add eve as primary, Mon 01 09:00 to Sat 06 00:00"] }
    expect Peers.arrivals is [first, second] and second - first >= 25s
  })
}

test "a run stops if its writes keep being told to wait 60 seconds" {
  with_pager(() => {
    approve([("bob", 2, 2)])
    Peers.refusals =
      List.filled_by(20, _ => some(FakeResponse { status: 429, headers: [("retry-after", "60")] }))
    began = Clock.now()
    run = run_command("leave.csv")
    expect run.exit_code == 3 and run.stderr.contains("aren't getting through")
    expect Peers.writes == 0 and Clock.now() - began < 60s
  })
}

// ## Faults and races

test "an override that's entered by hand during a run is planned around" {
  with_pager(() => {
    approve([("bob", 2, 2)])
    Peers.next_by_hand = row(:backup, "ann", 24, 48)
    expect run_command("leave.csv").exit_code == 0
    expect Peers.listing() == "backup ann 24-48, primary dan 24-48"
  })
}

// Sets up a run that has to add, copy, cut and remove. Dan's four days as primary are covered by
// Ann. Then he cancels the second, Ann takes leave on the fourth, and Bob cancels his own leave.
fn prepare_tangle() {
  Peers.primary = "dan"
  Peers.backup = "bob bob bob bob bob bob bob bob bob bob bob bob ann cat eve"
  approve([("dan", 2, 5), ("cat", 2, 5), ("eve", 2, 5), ("bob", 7, 7)])
  expect run_command("leave.csv --days 9").exit_code == 0
  Peers.add_by_hand(row(:backup, "eve", 192, 198))
  expect Peers.listing() == "primary ann 24-120, backup cat 144-168, backup eve 192-198"

  approve([("dan", 2, 2), ("dan", 4, 5), ("ann", 5, 5)])
  Peers.must_stay_covered = [("dan", 24, 48), ("dan", 72, 120)]
}

const untangled = "primary ann 24-48, primary ann 72-96, primary cat 96-120, backup eve 192-198"

test "whatever fails, the rules hold, and a rerun finishes the job" {
  with_pager(() => {
    prepare_tangle()
    _ = simulate(() => run_command("leave.csv --days 9"))
    expect run_command("leave.csv --days 9").exit_code == 0
    wait(1m)  // Any write that's still on its way arrives now.
    expect Peers.listing() == untangled
  })
}

test "several runs at once, on a flaky server, make each change once" {
  with_pager(() => {
    prepare_tangle()
    writes_before = Peers.writes
    set_peer("pager", :flaky(each(0, 30)))
    _ = simulate(only: [], () => tasks.map_index(3, _ => run_command("leave.csv --days 9")))

    set_peer("pager", :ok)
    expect run_command("leave.csv --days 9").exit_code == 0
    wait(1m)
    expect Peers.listing() == untangled and Peers.writes - writes_before == 4
  })
}

// Tries both one run that meets faults, and three runs that race. A rerun then has to succeed.
fn fail_or_race_then_rerun(command: Str) {
  if each(true, false) {
    _ = simulate(() => run_command(command))
  } else {
    _ = simulate(only: [], () => tasks.map_index(3, _ => run_command(command)))
  }

  expect run_command(command).exit_code == 0
  wait(1m)  // Any write that's still on its way arrives now.
}

test "runs with limits that fail or race keep the rules, and end as one run would" {
  with_pager(() => {
    Peers.primary = "dan"
    Peers.backup = "bob bob bob bob bob bob bob bob bob bob bob bob ann cat eve"
    rows = "dan,2027-03-02,2027-03-03,approved\n"
    command = "leave.csv --days 9 --cap 24"
    write_leave(rows)
    expect run_command(command).exit_code == 0
    expect Peers.listing() == "primary ann 24-48, primary cat 48-72"

    // Only Cat can replace Ann, and she only has room once Eve has taken her busy hours.
    changes = """
      ann,2027-03-02,2027-03-02 12:00,approved
      eve,2027-03-02,2027-03-02,busy
      cat,2027-03-03 12:00,2027-03-03,busy
      """
    write_leave(rows + changes)
    Peers.must_stay_covered = [("dan", 24, 72)]
    fail_or_race_then_rerun(command)
    expect Peers.listing()
      == "primary cat 24-36, primary ann 36-48, primary cat 48-60, primary eve 60-72"
  })
}

test "as named substitutes swap roles, runs that fail or race never page someone on leave" {
  with_pager(() => {
    (bob, dan) = ("bob,2027-03-02,2027-03-02,approved", "dan,2027-03-02,2027-03-02,approved")
    command = "leave.csv --days 9"
    write_leave("{bob},ann\n{dan},eve", named_header)
    expect run_command(command).exit_code == 0
    expect Peers.listing() == "backup eve 24-48, primary ann 24-48"

    write_leave("{bob},eve\n{dan},ann", named_header)
    Peers.must_stay_covered = [("bob", 24, 48), ("dan", 24, 48)]
    fail_or_race_then_rerun(command)
    expect Peers.listing() == "backup ann 24-48, primary eve 24-48"
  })
}

test "as two people at the cap trade, runs that fail or race end as one run would" {
  with_pager(() => {
    (second, seventh) = ("bob,2027-03-02,2027-03-02,approved", "bob,2027-03-07,2027-03-07,approved")
    command = "leave.csv --days 9 --cap 24"
    write_leave("{second},ann\n{seventh},eve", named_header)
    expect run_command(command).exit_code == 0

    write_leave("{second},eve\n{seventh},ann", named_header)
    Peers.must_stay_covered = [("bob", 24, 48), ("bob", 144, 168)]
    fail_or_race_then_rerun(command)
    expect Peers.listing() == "primary eve 24-48, primary ann 144-168"
  })
}

// ## Leave that changes during a run

test "a run that began before my leave was approved doesn't remove its cover" {
  with_pager(() => {
    approve([("bob", 2, 2)])
    Peers.reply_delay = 5s
    older = run_overtaken("leave.csv --days 9", 1s, () => {
      Peers.reply_delay = 0s
      approve([("bob", 2, 5)])
      expect run_command("leave.csv --days 9").exit_code == 0
    })

    expect Peers.listing() == "primary ann 24-48, backup cat 96-120"
    expect older.run.exit_code == 3 and older.run.stderr.contains("the leave may have changed")
  })
}

fn random_leave(edit rng: random.Rng) -> List<MarchLeave> {
  List.filled_by(rng.below(4), _ => {
    first = 1 + rng.below(6)
    (names[rng.below(5)][..], first, first + rng.below(3))
  })
}

test "whenever the leave changes, no run goes on to write or report by the old leave" (seed: u64) {
  with_pager(() => {
    var rng = random.new(seed)
    (earlier, later) = (random_leave(edit rng), random_leave(edit rng))
    approve(earlier)

    // The change comes during any one of the run's requests.
    plan = run_command("leave.csv --days 9 --dry-run").stdout
    adds = plan.lines().count(line => line.starts_with("Add "))
    requests = if adds == 0 { 1 } else { adds + 2 }
    head_start = 5s * rng.below(requests) + 1s
    has_newer_run = rng.below(2) == 0
    Peers.reply_delay = 5s
    older = run_overtaken("leave.csv --days 9", head_start, () => {
      Peers.reply_delay = 0s
      approve(later)
      if has_newer_run { expect run_command("leave.csv --days 9").stderr == "" }
    })

    if later == earlier {
      expect older.run.stdout.contains("Timeline")
    } else {
      expect older.later_writes == 0
      expect older.run.exit_code == 3 and not older.run.stdout.contains("Timeline")
    }

    if has_newer_run or later == earlier {
      expect run_command("leave.csv --days 9").stdout.starts_with("No changes needed.\n")
    }
  })
}

test "a write that was told to wait isn't sent again once the leave has changed" {
  in_berlin(() => {
    rows = "bob,2027-02-01,2027-02-05,approved,eve"
    expect named_outcome(rows).exit_code == 0
    write_leave(rows.replace("approved", "canceled"), named_header)
    Peers.arrivals = []
    Peers.refusals = [FakeResponse { status: each(429, 503), headers: [("retry-after", "6")] }]
    run = run_overtaken("leave.csv", 2s, () => write_leave(rows, named_header)).run
    expect run.exit_code == 3 and run.stderr.contains("the leave may have changed")
    expect Peers.arrivals.size == 1
    expect Peers.rows.map(each => (each.person, each.end - each.start)) == [("eve", 111h)]
  })
}

// A status of 0 closes the connection with no reply.
test "however writes fail, none is sent once the leave has changed" (seed: u64) {
  in_berlin(() => {
    var rng = random.new(seed)
    write_leave("bob,2027-02-01,2027-02-10,approved,eve", named_header)
    statuses = [0, 408, 409, 412, 429, 500, 502, 503, 504]
    Peers.refusals = List.filled_by(20, _ => some(FakeResponse {
      status: statuses[rng.below(statuses.size)],
      headers: [("retry-after", "{rng.below(4)}")],
      delay_ms: [3000, 4000, 15_000][rng.below(3)],
    }))

    head_start = 1s * (1 + rng.below(20))
    overtaken = run_overtaken("leave.csv", head_start, () => write_leave("", named_header))
    run = overtaken.run
    expect run.exit_code == 3 and run.stderr.contains("the leave may have changed")

    // One that was already on its way takes a moment to arrive.
    expect Peers.arrivals.all(arrival => arrival < overtaken.at + 10ms)
  })
}
