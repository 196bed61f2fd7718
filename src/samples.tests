// Short ways to write schedules in tests. Times are hours since Monday 2027-03-01, 00:00 UTC.
import time
import ./leave { Absence, BusyTime }
import ./schedule { ByRole, Override, Role, Rotation, Schedule, Span }

pub fn moment(rfc_3339: Str) -> Moment { time.parse(rfc_3339) else panic("that's a time") }

const hour_zero: Moment = moment("2027-03-01T00:00:00Z")

pub fn hour(hours: Int) -> Moment { hour_zero + 1h * hours }

pub fn hours(start: Int, end: Int) -> Span { Span { start: hour(start), end: hour(end) } }

// Returns a rotation of the people in `names`, such as "ann bob", that begins at hour 0.
pub fn rotation(names: Str, shift: Duration = 24h) -> Rotation {
  Rotation { start: hour(0), shift, people: names.words().map(name => "{name}") }
}

// Returns a schedule whose shifts last a day.
pub fn daily(primary: Str, backup: Str, take overrides: List<Override> = []) -> Schedule {
  Schedule { rotations: ByRole { primary: rotation(primary), backup: rotation(backup) }, overrides }
}

// Ann is primary and Bob is backup for 100 days on each side of hour 0. Cat, Dan and Eve are free.
pub fn quiet(take overrides: List<Override> = []) -> Schedule {
  rotations = ByRole {
    primary: Rotation { ..rotation("ann cat dan eve", 4800h), start: hour(-2400) },
    backup: Rotation { ..rotation("bob ann ann ann", 4800h), start: hour(-2400) },
  }

  Schedule { rotations, overrides }
}

pub fn cover(role: Role, person: Str, start: Int, end: Int) -> Override {
  Override { role, person, span: hours(start, end), is_cover: true }
}

pub fn by_hand(role: Role, person: Str, start: Int, end: Int) -> Override {
  Override { role, person, span: hours(start, end), is_cover: false }
}

pub fn away(person: Str, start: Int, end: Int) -> Absence {
  Absence { person, span: hours(start, end) }
}

pub fn busy_time(person: Str, start: Int, end: Int) -> BusyTime {
  BusyTime { person, span: hours(start, end) }
}

pub fn naming(substitute: Str, take absence: Absence) -> Absence {
  Absence { ..absence, substitute }
}
