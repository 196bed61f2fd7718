import tzdata
import ./samples { away, by_hand, cover, daily, hour, hours, quiet }

fn utc() -> zone.Zone { zone.Zone.new_utc() }

test "the summary has the timeline and each person's cover" {
  schedule =
    daily("ann ann cat", "bob", [cover(:primary, "cat", -2, 30), by_hand(:backup, "zed", 48, 50)])
  leave = Leave { absences: [away("ann", -2, 30), away("bob", 99, 120)] }
  shown = summary(schedule, leave, Span { start: hour(0) + 5m, end: hour(72) }, utc())
  expect not shown.needs_attention
  expect shown.text == """
    Timeline
    From                      To                        Primary        Backup
    Mon 2027-03-01 00:05 UTC  Tue 2027-03-02 06:00 UTC  cat (for ann)  bob
    Tue 2027-03-02 06:00 UTC  Wed 2027-03-03 00:00 UTC  ann            bob
    Wed 2027-03-03 00:00 UTC  Wed 2027-03-03 02:00 UTC  cat            zed (by hand)
    Wed 2027-03-03 02:00 UTC  Thu 2027-03-04 00:00 UTC  cat            bob
    Leave after Thu 2027-03-04 00:00 UTC is left for a later run.

    Cover
    Person  Last 90 days  Planned  Total
    ann             0h00     0h00   0h00
    bob             0h00     0h00   0h00
    cat             2h05    29h55  32h00

    """
}

test "whatever is still wrong is listed" {
  schedule = daily("ann", "bob", [by_hand(:backup, "ann", 1, 2), by_hand(:backup, "zed", 4, 5)])
  leave = Leave { absences: [away("zed", 0, 9), away("ann", 20, 30)] }
  shown = summary(schedule, leave, hours(0, 48), utc())
  expect shown.needs_attention and shown.text.contains("zed (by hand) ON LEAVE")
  expect shown.text.cut_text("Needs attention\n").1 == """
    Mon 2027-03-01 01:00 UTC  Mon 2027-03-01 02:00 UTC  ann is both primary and backup
    Mon 2027-03-01 04:00 UTC  Mon 2027-03-01 05:00 UTC  zed is backup while on leave, by an override entered by hand
    Mon 2027-03-01 20:00 UTC  Tue 2027-03-02 06:00 UTC  ann is primary while on leave, and nobody is free

    """
}

test "cover for canceled leave is listed if two people couldn't swap back" {
  schedule = daily("ann", "bob", [cover(:primary, "bob", 1, 2), cover(:backup, "ann", 1, 2)])
  expect summary(schedule, Leave {}, hours(0, 48), utc()).text.cut_text("Needs attention\n").1
    == """
      Mon 2027-03-01 01:00 UTC  Mon 2027-03-01 02:00 UTC  bob is still primary, though ann isn't on leave, so that nobody has both roles
      Mon 2027-03-01 01:00 UTC  Mon 2027-03-01 02:00 UTC  ann is still backup, though bob isn't on leave, so that nobody has both roles

      """
}

test "cover still to come is listed if it's in any 168 hours that are over the cap" {
  schedule = quiet([
    cover(:primary, "cat", -24, 0),
    cover(:backup, "cat", 143, 145),
    cover(:primary, "cat", 200, 210),
  ])
  leave = Leave { absences: [away("bob", 143, 145), away("ann", 200, 210)] }
  expect not summary(schedule, leave, hours(0, 240), utc(), Cap { limit: 25h }).needs_attention
  shown = summary(schedule, leave, hours(0, 240), utc(), Cap { limit: 24h })
  expect shown.text.cut_text("Needs attention\n").1
    == "Sat 2027-03-06 23:00 UTC  Sun 2027-03-07 01:00 UTC  cat is covering backup over the cap\n"
}

test "a change is one line, in local time" {
  berlin = tzdata.load("Europe/Berlin") else panic("that's a zone")
  schedule = daily("ann", "bob", [cover(:primary, "cat", 0, 720)])
  expect change(schedule, :remove(0), berlin)
    == "Remove cat as primary, Mon 2027-03-01 01:00 CET to Wed 2027-03-31 02:00 CEST"
  expect change(schedule, :cut(0, Span { start: hour(0), end: hour(1) + 7s }), berlin)
    .ends_with(", keeping Mon 2027-03-01 01:00 CET to Mon 2027-03-01 02:00:07 CET")
  expect not change(schedule, :add(cover(:backup, "a\nb", 0, 1)), berlin).contains("\n")
}
