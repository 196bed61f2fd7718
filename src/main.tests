// These tests run the real main against a fake paging server. Each begins at hour 9, which is
// 09:00 UTC on Monday 2027-03-01. From that day on, the primary is Ann, Bob, Cat, Dan, Eve, and the
// backup is Cat, Dan, Eve, Ann, Bob.
import server/scenarios { Peers, peer_address, run_command, set_peer, write_file }
import ./fake_pager { FakePager }

with scenarios
with Peers = FakePager {}

fn with_pager(story: fn()) {
  settings: [Str] = ["PAGER_URL={peer_address("pager")}", "PAGER_TOKEN=placeholder-token"]
  scenarios.run(main, autostart: false, settings: settings, story)
}

// Replaces the leave file. Each entry is a name, and the first and last day of leave in March.
fn approve(entries: [(Str, Int, Int)]) {
  rows = entries.map(
    ((
      person,
      first,
      last,
    )) => "{person},2027-03-{first.zero_pad(2)},2027-03-{last.zero_pad(2)},approved\n"
  )
  write_file("leave.csv", "person,first_day,last_day,status\n{rows.join("")}")
}

test "a dry run shows the changes and their result" {
  with_pager(() => {
    approve([("bob", 2, 2)])
    run = run_command("leave.csv --days 2")
    expect run.exit_code == 0 and run.stderr == "" and Peers.rows.is_empty()
    expect run.stdout == """
      Add ann as primary, Tue 2027-03-02 00:00 UTC to Wed 2027-03-03 00:00 UTC
      Dry run: 1 change needed.

      Timeline
      From                      To                        Primary        Backup
      Mon 2027-03-01 09:00 UTC  Tue 2027-03-02 00:00 UTC  ann            cat
      Tue 2027-03-02 00:00 UTC  Wed 2027-03-03 00:00 UTC  ann (for bob)  dan
      Wed 2027-03-03 00:00 UTC  Thu 2027-03-04 00:00 UTC  cat            eve

      Cover
      Person  Last 90 days  Planned  Total
      ann             0h00    24h00  24h00
      bob             0h00     0h00   0h00
      cat             0h00     0h00   0h00
      dan             0h00     0h00   0h00
      eve             0h00     0h00   0h00

      """
  })
}

test "an override entered by hand is reported if it puts someone on call during leave" {
  with_pager(() => {
    Peers.enter_by_hand(:primary, "zed", 30, 40)
    approve([("zed", 2, 2)])
    run = run_command("leave.csv")
    expect run.exit_code == 1 and run.stdout.contains("zed is primary while on leave")
    expect Peers.rows.size == 1
  })
}

test "leave that can't be trusted is refused" {
  with_pager(() => {
    expect run_command("missing.csv").exit_code == 2
    write_file("leave.csv", "")
    expect run_command("leave.csv").exit_code == 2

    approve([("bob", 2, 2), ("Ann", 1, 1)])
    run = run_command("leave.csv")
    expect run.exit_code == 2 and run.stderr.contains("Ann has leave, but isn't on the schedule")
    expect Peers.rows.is_empty()

    write_file("leave.csv", "person,first_day,last_day,status\ngone,2027-02-01,2027-02-28,approved")
    expect run_command("leave.csv").exit_code == 0
  })
}

test "a server that can't be read is reported" {
  with_pager(() => {
    approve([])
    set_peer("pager", each(:down, :stall, :status(401), :status(503)))
    run = run_command("leave.csv")
    expect run.exit_code == 3
      and run.stdout == ""
      and run.stderr.contains("can't read the schedule")
  })
}
