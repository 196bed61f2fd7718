// The leave file, and the times at which it says that people are away or busy.
import csv
import io
import time
import zone
import ./schedule { Span }

// Any other word is refused, since taking a misspelled "approved" as canceled would remove cover.
type Status = approved | busy | pending | declined | canceled

// A day, and perhaps a time on it, as the team's clocks show it.
pub data Day { date: time.Date, clock: time.TimeOfDay? = none }

Day is Shown {
  fn text(self) -> Text {
    clock = @clock else return "{@date}"
    "{@date} {clock.hour.zero_pad(2)}:{clock.minute.zero_pad(2)}"
  }
}

Day is FromText {
  misfit = "must be a date, such as 2026-01-02, or a time, such as 2026-01-02 18:00"

  fn read(text: Str) -> Day? {
    (date_text, rest) = text.cut(' ')
    date = try time.Date.read(date_text)
    clock_text = rest else return Day { date }
    if clock_text.size != "18:00".size { return none }
    Day { date, clock: try time.TimeOfDay.parse(clock_text) }
  }
}

// A row of the file. A day that has no time is included whole.
pub data Request { person: Text, first_day: Day, last_day: Day, status: Status, substitute: Text? }
  where first_day.date <= last_day.date, "last_day is before first_day",
    first_day.date < last_day.date or is_earlier_in_day(first_day, last_day),
    "the row doesn't end after it starts"

fn is_earlier_in_day(first: Day, last: Day) -> Bool {
  end = last.clock else return true
  (first.clock?.ms_since_midnight() else 0) < end.ms_since_midnight()
}

Request is csv.Csv

// An approved row.
pub data Absence { person: Text, span: Span, substitute: Text? = none }

// A time at which a person keeps their own turns, but isn't to be chosen as cover.
pub data BusyTime { person: Text, span: Span }

// The rows that have an effect. They may overlap, and are in the order of the file.
pub data Leave { absences: List<Absence> = [], busy: List<BusyTime> = [] }

// The file as it was read. `text` is none for a pipe, which can't be read again to compare.
pub type File { pub readonly requests: List<Request>, path: Path, text: Text? }

pub fn read(path: Path) -> File {
  text = io.read_text(path)
  is_pipe = io.stat(path) is some(found) and found.kind is not :file
  File { requests: parse(text), path, text: if is_pipe { none } else { text } }
}

pub fn File.check_unchanged(self) {
  if @text is some(text) and io.read_text(@path) != text { fail io.error(@path, :changed) }
}

fn parse(text: Str) -> List<Request> {
  options = csv.RecordOptions { allow_missing: ["substitute"], trim_cells: true }
  csv.decode<Request>(text, ',', options)
}

// Days and times are in the team's time zone, and a whole day runs from midnight to midnight.
pub fn from_requests(requests: [Request], team_zone: zone.Zone) -> Leave {
  var leave = Leave {}
  for request in requests {
    if request.status is not :approved | :busy { continue }
    start = start_of(request.first_day, team_zone)
    end = end_of(request.last_day, team_zone)

    // A row has no length if the zone's clocks skipped all of it.
    if start >= end { continue }
    span = Span { start, end }
    if request.status is :busy {
      leave.busy.push(BusyTime { person: request.person, span })
    } else {
      leave.absences.push(Absence { person: request.person, span, substitute: request.substitute })
    }
  }

  leave
}

fn start_of(day: Day, team_zone: zone.Zone) -> Moment {
  clock = day.clock else return team_zone.start_of_day(day.date)
  moments_at(day.date, clock, team_zone).0
}

fn end_of(day: Day, team_zone: zone.Zone) -> Moment {
  if day.clock is some(clock) { return moments_at(day.date, clock, team_zone).1 }
  match day.date.plus_days(1) {
    some(next) => team_zone.start_of_day(next)
    // 9999-12-31 often stands for "until further notice".
    none => team_zone.start_of_day(day.date) + 24h
  }
}

// Returns the first and the last moment at which the clocks show a time. If they skip it, both are
// the moment that they jump.
fn moments_at(date: time.Date, clock: time.TimeOfDay, team_zone: zone.Zone) -> (Moment, Moment) {
  match team_zone.to_moment(zone.LocalTime { date, time: clock }) {
    :unique(at) => (at, at)
    :ambiguous(earlier, later) => (earlier, later)
    :skipped(before, _) => {
      jump = team_zone.next_change(before) else panic("a time is only skipped by a change")
      (jump, jump)
    }
  }
}

pub spec fn is_on_leave(leave: Leave, person: Str, at: Moment) -> Bool {
  any absence in leave.absences {
    absence.person == person and absence.span.start <= at < absence.span.end
  }
}

pub fn Leave.is_away(self, person: Str, at: Moment) -> Bool {
  @absences.any(absence => absence.span.has(at) and absence.person == person)
}

pub fn Leave.people_away(self, at: Moment) -> List<Text> {
  claim every person: Text { result.has(person) == is_on_leave(self, person, at) }

  @absences.filter(absence => absence.span.has(at)).map(absence => absence.person)
}

// Of a person's rows for one moment, the last that names someone decides.
pub spec fn has_named(leave: Leave, person: Str, substitute: Str, at: Moment) -> Bool {
  any i, row in leave.absences {
    row.person == person
      and row.span.start <= at < row.span.end
      and (row.substitute is some(name) and name == substitute)
      and every j, later in leave.absences {
        if j > i and later.person == person and later.span.start <= at < later.span.end {
          later.substitute is none
        }
      }
  }
}

pub fn Leave.substitute_for(self, person: Str, at: Moment) -> Text? {
  claim every name: Text { (result == name) == has_named(self, person, name, at) }

  deciding = try @absences.last_where(
    row => row.substitute is not none and row.span.has(at) and row.person == person
  )
  deciding.substitute
}

pub spec fn is_marked_busy(leave: Leave, person: Str, at: Moment) -> Bool {
  any row in leave.busy { row.person == person and row.span.start <= at < row.span.end }
}

pub fn Leave.people_busy(self, at: Moment) -> List<Text> {
  claim every person: Text { result.has(person) == is_marked_busy(self, person, at) }

  @busy.filter(row => row.span.has(at)).map(row => row.person)
}

// Whether someone is neither on leave nor busy.
pub fn Leave.is_available(self, person: Str, at: Moment) -> Bool {
  not @is_away(person, at) and not @busy.any(row => row.span.has(at) and row.person == person)
}

// Returns the first moment after `at` at which a row starts or ends, or `limit` if that's sooner.
pub fn Leave.next_change(self, at: Moment, limit: Moment) -> Moment {
  claim result <= limit
  claim every absence in @absences {
    not at < absence.span.start < result and not at < absence.span.end < result
  }

  claim every row in @busy {
    not at < row.span.start < result and not at < row.span.end < result
  }

  // A large run spends much of its time in these two loops.
  var next = limit
  for absence in @absences { next = min(next, next_edge(absence.span, at, limit)) }
  for row in @busy { next = min(next, next_edge(row.span, at, limit)) }
  next
}

// Returns the span's first edge after `at`, or `otherwise` if it's over by then.
fn next_edge(span: Span, at: Moment, otherwise: Moment) -> Moment {
  edge = if at < span.start { span.start } else { span.end }
  if at < edge { edge } else { otherwise }
}
