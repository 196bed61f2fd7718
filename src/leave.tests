import tzdata
import ./samples { away, busy_time, hour, hours }

const header = "person,first_day,last_day,status\n"

fn read_in(zone_name: Str, rows: Str) -> Leave {
  from_requests(parse("{header}{rows}"), tzdata.load(zone_name) else panic("that's a zone"))
}

fn complaint(text: Str) -> Text {
  _ = parse(text) catch e { return "{e}" }
  "none"
}

test "only approved leave counts, and it includes its last day" {
  leave = read_in(
    "UTC",
    """
      ann, 2027-03-02, 2027-03-03, approved
      bob,2027-03-02,2027-03-03,pending
      cat,2027-03-02,2027-03-03,declined
      dan,2027-03-02,2027-03-03,canceled
      """,
  )
  expect leave.absences == [away("ann", 24, 72)]
  expect leave.is_away("ann", hour(24)) and leave.is_away("ann", hour(72) - 1us)
  expect not leave.is_away("ann", hour(72)) and not leave.is_away("bob", hour(24))
  expect leave.people_away(hour(30)) == ["ann"] and leave.people_away(hour(23)).is_empty()
}

test "days are the team's own, even when the clocks change" {
  expect read_in("Europe/Berlin", "ann,2027-03-02,2027-03-02,approved").absences[0].span
    == hours(23, 47)
  expect read_in("Europe/Berlin", "ann,2027-03-28,2027-03-28,approved").absences[0].span.length()
    == 23h
  expect read_in("Pacific/Apia", "ann,2011-12-30,2011-12-30,approved").absences.is_empty()
}

// Returns when a row starts and ends in UTC.
fn utc_times(zone_name: Str, days: Str) -> Text {
  absence = read_in(zone_name, "ann,{days},approved").absences.first() else return "never"
  "{zone.format("%m-%d %R", absence.span.start)} to {zone.format("%m-%d %R", absence.span.end)}"
}

test utc_times {
  "Europe/Berlin", "2027-02-02 13:00,2027-02-02"             => "02-02 12:00 to 02-02 23:00"
  "Europe/Berlin", "2027-02-02,2027-02-02 00:01"             => "02-01 23:00 to 02-01 23:01"
  "Europe/Berlin", "2027-02-02 23:59,2027-02-03 00:00"       => "02-02 22:59 to 02-02 23:00"
  "Europe/Berlin", "2027-10-31 02:30,2027-10-31 02:45"       => "10-31 00:30 to 10-31 01:45"
  "Europe/Berlin", "2027-03-28 02:30,2027-03-28"             => "03-28 01:00 to 03-28 22:00"
  "Europe/Berlin", "2027-03-28 01:30,2027-03-28 02:00"       => "03-28 00:30 to 03-28 01:00"
  "Europe/Berlin", "2027-03-28 02:00,2027-03-28 02:59"       => "never"
  "Europe/Berlin", "2100-03-28 02:59,2100-03-28 03:01"       => "03-28 01:00 to 03-28 01:01"
  "Australia/Lord_Howe", "2027-10-03 02:10,2027-10-03 03:00" => "10-02 15:30 to 10-02 16:00"
  "Pacific/Apia", "2011-12-30 12:00,2011-12-31 01:00"        => "12-30 10:00 to 12-30 11:00"
}

test "a time in any other form, or that doesn't end the row after it starts, is refused" {
  days = each(
    "2027-02-02 13:00,2027-02-02 13:00",
    "2027-02-02 13:00,2027-02-02 12:59",
    "2027-02-02,2027-02-02 00:00",
    "2027-02-03 00:00,2027-02-02",
    "2027-10-31 02:45,2027-10-31 02:30",
    "2027-02-02 13:00,2027-02-02 24:00",
    "2027-02-02 13:00,2027-02-02 6pm",
    "2027-02-02 13:60,2027-02-03",
    "2027-02-02 9:00,2027-02-03",
    "2027-02-02 +9:00,2027-02-03",
    "2027-02-02  9:00,2027-02-03",
    "2027-02-02 13:00:00,2027-02-03",
    "2027-02-02 13.00,2027-02-03",
    "2027-02-02T13:00,2027-02-03",
  )
  expect complaint("{header}ann,{days},{each("approved", "canceled")}").contains("line 2")
}

test "leave can run until further notice" {
  days = each("2027-03-02,9999-12-31", "0000-01-01 00:00,9999-12-31 23:59")
  leave = read_in(each("UTC", "America/Adak", "Asia/Tokyo"), "ann,{days},approved")
  expect leave.is_away("ann", hour(24 * 365 * 7000))
}

test "a file with no rows has no leave, but one with no header is refused" {
  expect parse(header).is_empty()
  expect complaint(each("", "\n", "<html>\n", "ann,2027-03-02,2027-03-03,approved\n")) != "none"
}

test "a bad row is refused by its line" {
  row = each(
    "ann,2027-03-03,2027-03-02,approved",
    "ann,2027-02-30,2027-03-02,approved",
    "ann,2027-03-02,2027-03-03,aproved",
    "ann,2027-03-02,2027-03-03",
  )
  expect complaint("{header}{row}").contains("line 2")
}

test "only an approved row names a substitute, and an empty cell names nobody" {
  (cells, expected) = each<(Str, Text?)>(
    ("approved,eve", "eve"),
    ("approved, eve ", "eve"),
    ("approved,", none),
    ("approved,  ", none),
    (`approved,""`, none),
  )
  rows = parse("{header.trim()},substitute\nann,2027-03-02,2027-03-03,{cells}")
  leave = from_requests(rows, zone.Zone.new_utc())
  expect leave.absences.map(row => row.substitute) == [expected] and leave.busy.is_empty()

  busy_rows = parse("{header.trim()},substitute\nann,2027-03-02,2027-03-03,busy,eve")
  expect from_requests(busy_rows, zone.Zone.new_utc()) == Leave { busy: [busy_time("ann", 24, 72)] }
}

test "the next change is the nearest edge of anyone's leave" {
  leave = Leave { absences: [away("ann", 24, 72), away("bob", 0, 48)] }
  expect [0, 24, 48, 72].map(at => leave.next_change(hour(at), hour(99)))
    == [24, 48, 72, 99].map(at => hour(at))
}
