// The leave file, and the times at which it says that people are away.
import csv
import io
import time
import zone
import ./schedule { Span }

// Any other word is refused, since taking a misspelled "approved" as canceled would remove cover.
type Status = approved | pending | declined | canceled

// A row of the file. Both days are days of leave.
pub data Request { person: Text, first_day: time.Date, last_day: time.Date, status: Status }
  where first_day <= last_day, "last_day is before first_day"

Request is csv.Csv

pub data Absence { person: Text, span: Span }

// All of the approved leave. Absences may overlap, and are in no order.
pub data Leave { absences: List<Absence> = [] }

// The file as it was read. `text` is none for a pipe, which can't be read again to compare.
pub type File { pub readonly requests: List<Request>, path: Path, text: Text? }

pub fn read(path: Path) -> File {
  text = io.read_text(path)
  is_pipe = io.stat(path) is some(found) and found.kind is not :file
  File { requests: parse(text), path, text: if is_pipe { none } else { text } }
}

pub fn File.check_unchanged(self) {
  if @text is some(text) and io.read_text(@path) != text { fail io.error(@path, :changed) }
}

fn parse(text: Str) -> List<Request> {
  csv.decode<Request>(text, ',', csv.RecordOptions { trim_cells: true })
}

// A day of leave runs from midnight to midnight in the team's time zone.
pub fn approved(requests: [Request], team_zone: zone.Zone) -> Leave {
  var absences = List<Absence>()
  for request in requests {
    if request.status is not :approved { continue }
    start = team_zone.start_of_day(request.first_day)
    end = end_of_day(request.last_day, team_zone)

    // A day has no length if the zone skipped it, by crossing the date line.
    if start < end {
      absences.push(Absence { person: request.person, span: Span { start, end } })
    }
  }

  Leave { absences }
}

fn end_of_day(day: time.Date, team_zone: zone.Zone) -> Moment {
  match day.plus_days(1) {
    some(next) => team_zone.start_of_day(next)
    // 9999-12-31 often stands for "until further notice".
    none => team_zone.start_of_day(day) + 24h
  }
}

pub spec fn is_on_leave(leave: Leave, person: Str, at: Moment) -> Bool {
  any absence in leave.absences {
    absence.person == person and absence.span.start <= at < absence.span.end
  }
}

pub fn Leave.is_away(self, person: Str, at: Moment) -> Bool {
  @absences.any(absence => absence.span.has(at) and absence.person == person)
}

pub fn Leave.people_away(self, at: Moment) -> List<Text> {
  claim every person: Text { result.has(person) == is_on_leave(self, person, at) }

  @absences.filter(absence => absence.span.has(at)).map(absence => absence.person)
}

// Returns the first moment after `at` at which someone leaves or comes back, or `limit` if that's
// sooner.
pub fn Leave.next_change(self, at: Moment, limit: Moment) -> Moment {
  claim result <= limit
  claim every absence in @absences {
    not at < absence.span.start < result and not at < absence.span.end < result
  }

  var next = limit
  for absence in @absences {
    if at < absence.span.start < next { next = absence.span.start }
    if at < absence.span.end < next { next = absence.span.end }
  }

  next
}
