import tzdata
import ./samples { away, hour, hours }

const header = "person,first_day,last_day,status\n"

fn read_in(zone_name: Str, rows: Str) -> Leave {
  approved(parse("{header}{rows}"), tzdata.load(zone_name) else panic("that's a zone"))
}

fn complaint(text: Str) -> Text {
  _ = parse(text) catch e { return "{e}" }
  "none"
}

test "only approved leave counts, and it includes its last day" {
  leave = read_in(
    "UTC",
    """
      ann, 2027-03-02, 2027-03-03, approved
      bob,2027-03-02,2027-03-03,pending
      cat,2027-03-02,2027-03-03,declined
      dan,2027-03-02,2027-03-03,canceled
      """,
  )
  expect leave.absences == [away("ann", 24, 72)]
  expect leave.is_away("ann", hour(24)) and leave.is_away("ann", hour(72) - 1us)
  expect not leave.is_away("ann", hour(72)) and not leave.is_away("bob", hour(24))
  expect leave.people_away(hour(30)) == ["ann"] and leave.people_away(hour(23)).is_empty()
}

test "days are the team's own, even when the clocks change" {
  expect read_in("Europe/Berlin", "ann,2027-03-02,2027-03-02,approved").absences[0].span
    == hours(23, 47)
  expect read_in("Europe/Berlin", "ann,2027-03-28,2027-03-28,approved").absences[0].span.length()
    == 23h
  expect read_in("Pacific/Apia", "ann,2011-12-30,2011-12-30,approved").absences.is_empty()
}

test "leave can run until further notice" {
  leave = read_in(each("UTC", "America/Adak"), "ann,2027-03-02,9999-12-31,approved")
  expect leave.is_away("ann", hour(24 * 365 * 7000))
}

test "a file with no rows has no leave, but one with no header is refused" {
  expect parse(header).is_empty()
  expect complaint(each("", "\n", "<html>\n", "ann,2027-03-02,2027-03-03,approved\n")) != "none"
}

test "a bad row is refused by its line" {
  row = each(
    "ann,2027-03-03,2027-03-02,approved",
    "ann,2027-02-30,2027-03-02,approved",
    "ann,2027-03-02,2027-03-03,aproved",
    "ann,2027-03-02,2027-03-03",
  )
  expect complaint("{header}{row}").contains("line 2")
}

test "the next change is the nearest edge of anyone's leave" {
  leave = Leave { absences: [away("ann", 24, 72), away("bob", 0, 48)] }
  expect [0, 24, 48, 72].map(at => leave.next_change(hour(at), hour(99)))
    == [24, 48, 72, 99].map(at => hour(at))
}
