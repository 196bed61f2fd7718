// The paging server's HTTP API, which README.md describes.
import error
import json { Json }
import time { Timestamp }
import tzdata
import web
import zone
import ./schedule { ByRole, Override, Role, Rotation, Schedule, Span }

pub type Pager { api: web.Client }

pub fn from_env() -> Pager {
  api = web.from_env(url: "PAGER_URL", bearer: "PAGER_TOKEN")
  headers: List<(Text, Text)> = [("cache-control", "no-cache")]
  Pager { api: web.Client { ..api, headers, retry: web.Retry {} } }
}

// The schedule as the server had it at one version. `ids` has the id of each of its overrides.
pub type Snapshot {
  pub readonly schedule: Schedule,
  pub readonly team_zone: zone.Zone,
  version: Int,
  ids: List<Text>,
}

pub fn Pager.read(self) -> Snapshot {
  body = @api.get_json<ScheduleBody>("/schedule")
  team_zone =
    tzdata.load(body.time_zone) else fail error.other("unknown time zone {body.time_zone}")
  ids = body.overrides.map(each => each.id)
  if Set.of(ids).size != ids.size { fail error.other("two overrides have the same id") }

  rotations = ByRole { primary: body.primary.rotation(), backup: body.backup.rotation() }
  overrides = body.overrides.map(each => each.override())
  Snapshot { schedule: Schedule { rotations, overrides }, team_zone, version: body.version, ids }
}

// The note that marks an override as this command's. It repeats the other fields, so a cover that
// someone edits no longer matches it, and is from then on an override entered by hand.
//
// Changing these words would make all of the cover that exists look like that too.
fn cover_note(role: Role, person: Str, span: Span) -> Text {
  "leave-cover: {person} as {role.name} from {Timestamp.of(span.start)} to {Timestamp.of(span.end)}"
}

data ScheduleBody is Json {
  version: Int,
  time_zone: Text,
  primary: RotationBody,
  backup: RotationBody,
  overrides: List<StoredOverride>,
}

// Handoffs have to stay on the calendar.
type ShiftMinutes = Int where 1 <= it <= 100 * 366 * 24 * 60
type People = List<Text> where it.size > 0, "can't be empty"

data RotationBody is Json { start: Timestamp, shift_minutes: ShiftMinutes, people: People }

fn RotationBody.rotation(self) -> Rotation {
  Rotation { start: @start.moment(), shift: 1m * @shift_minutes, people: @people }
}

data StoredOverride is Json {
  id: Text,
  role: Role,
  person: Text,
  start: Timestamp,
  end: Timestamp,
  note: Text?,
}

fn StoredOverride.override(self) -> Override {
  (start, end) = (@start.moment(), @end.moment())
  if start >= end {
    fail error.other("override {@id} doesn't end after it starts")
  }

  span = Span { start, end }
  Override {
    role: @role,
    person: @person,
    span,
    is_cover: @note == cover_note(@role, @person, span),
  }
}
