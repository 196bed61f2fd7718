// What runs do as time passes, and cover is served.
import random
import server/scenarios { Peers, run_command, wait }
import ../generated/model { holder, hours_covered }
import ../generated/worlds { names }
import ../samples { hour }
import ../schedule { Role }
import ./fake_pager { FakePager, row, this_hour }
import ./harness { MarchLeave, approve, with_pager, write_leave }

with scenarios
with Peers = FakePager {}

test "leave that has begun is covered from this minute" {
  with_pager(() => {
    approve([("ann", 1, 1)])
    expect run_command("leave.csv").exit_code == 0 and Peers.listing() == "primary eve 9-24"
  })
}

test "canceled leave loses its cover, but the hours that were served still count" {
  with_pager(() => {
    approve([("bob", 2, 5)])
    expect run_command("leave.csv").exit_code == 0
    wait(21h)
    write_leave("bob,2027-03-02,2027-03-05,canceled")
    run = run_command("leave.csv")
    expect run.exit_code == 0 and Peers.listing() == "primary ann 24-30"
    expect run.stdout.contains("ann             6h00     0h00   6h00")
  })
}

test "cover that's served while a slow run is under way stays on the record" {
  with_pager(() => {
    Peers.primary = "bob"
    Peers.backup = "cat dan eve ann"
    approve([("cat", 1, 1), ("bob", 2, 9)])
    expect run_command("leave.csv").exit_code == 0

    // Bob's eight days of cover go first, so the run reaches Cat's at about 09:01:12.
    approve([])
    Peers.reply_delay = 8s
    run = run_command("leave.csv")
    expect run.exit_code == 0 and run.stderr == ""
    expect Peers.rows.map(each => (each.start, each.end)) == [(hour(9), hour(9) + 1m)]
  })
}

test "hours that were served drop out of the tally after 90 days" {
  with_pager(() => {
    approve([("bob", 2, 2)])
    expect run_command("leave.csv").exit_code == 0 and Peers.listing() == "primary ann 24-48"
    wait(24h * 90 + 21h)
    expect run_command("leave.csv").stdout.contains("ann            18h00     0h00  18h00")
    expect Peers.writes == 1
  })
}

// Checks the schedule and the printed tallies against the model, after a run.
fn check_result(stdout: Str, leave: [MarchLeave], days: Int) {
  (schedule, now) = (Peers.schedule(), this_hour())
  for at in now..now + 24 * days {
    on_call = Role.all.map(role => holder(schedule, role, at).person)
    absent = names.filter(
      name => leave.any(((person, first, last)) => person == name and first <= 1 + at / 24 <= last)
    )
    if names.all(name => on_call.has(name) or absent.has(name)) { continue }
    for role in Role.all {
      expect holder(schedule, role, at).is_by_hand
        or not absent.has(holder(schedule, role, at).person)
    }
  }

  for person in names {
    served = hours_covered(schedule, person, 0, now)
    planned = hours_covered(schedule, person, now, 24 * 14)
    expected = "{person} {served}h00 {planned}h00 {served + planned}h00"
    expect stdout.lines().any(line => line.words().list().join(" ") == expected)
  }
}

test "as days pass and leave changes, each run covers what it sees and counts it once" (seed: u64) {
  with_pager(() => {
    var rng = random.new(seed), leave = List<MarchLeave>()
    for _ in 0..4 {
      leave.retain(_ => rng.below(3) > 0)
      for _ in 0..rng.below(4) {
        first = 1 + this_hour() / 24 + rng.below(3)
        leave.push((names[rng.below(5)], first, first + rng.below(3)))
      }

      approve(leave)
      start = this_hour() + rng.below(48)
      Peers.add_by_hand(row(Role.all[rng.below(2)], names[rng.below(5)], start, start + 6))
      by_hand = Peers.rows.filter(each => each.id.starts_with("hand"))

      days = 1 + rng.below(3)
      run = run_command("leave.csv --days {days}")
      expect run.stderr == ""
        and run.exit_code == if run.stdout.contains("Needs attention") { 1 } else { 0 }
      expect Peers.rows.filter(each => each.id.starts_with("hand")) == by_hand
      check_result(run.stdout, leave, days)

      rerun = run_command("leave.csv --days {days}")
      expect rerun.stdout.starts_with("No changes needed.\n")
      check_result(rerun.stdout, leave, days)
      wait(1h * rng.below(40))
    }
  })
}
