// The paging server's HTTP API, which README.md describes.
import error
import json { Json }
import time { Timestamp }
import tzdata
import web
import zone
import ./schedule { ByRole, Override, Role, Rotation, Schedule, Span, Write }

pub type Pager { api: web.Client }

pub fn from_env() -> Pager {
  api = web.from_env(url: "PAGER_URL", bearer: "PAGER_TOKEN")
  headers: List<(Text, Text)> = [("cache-control", "no-cache")]
  Pager { api: web.Client { ..api, headers, retry: web.Retry {} } }
}

// The schedule as the server had it at one version. `ids` has the id of each of its overrides.
pub type Snapshot {
  pub readonly schedule: Schedule,
  pub readonly team_zone: zone.Zone,
  version: Int,
  ids: List<Text>,
}

pub fn Pager.read(self) -> Snapshot {
  body = @api.get_json<ScheduleBody>("/schedule")
  team_zone =
    tzdata.load(body.time_zone) else fail error.other("unknown time zone {body.time_zone}")
  ids = body.overrides.map(each => each.id)
  if Set.of(ids).size != ids.size { fail error.other("two overrides have the same id") }

  rotations = ByRole { primary: body.primary.rotation(), backup: body.backup.rotation() }
  overrides = body.overrides.map(each => each.override())
  Snapshot { schedule: Schedule { rotations, overrides }, team_zone, version: body.version, ids }
}

// Makes one write, and brings the snapshot up to date. The server refuses it unless the schedule is
// still at the snapshot's version. So a write only ever lands on the schedule that it was checked
// against, however late it arrives or however often it's sent.
//
// If this fails, the write may still have been made, and the snapshot is of no more use.
pub fn Pager.write(self, edit snapshot: Snapshot, write: Write) {
  headers: [(Str, Str)] = [("if-match", "\"{snapshot.version}\"")]
  call = web.Request { headers, effect: :repeatable }
  receipt = match write {
    :add(cover) => {
      body = cover_json(cover)
      response =
        @api.request("/overrides", web.Request { ..call, method: "POST", body: :json(body) })
      snapshot.ids.push(response.parse_json<Created>().id)
      response
    }
    :cut(at, keep) => {
      body = cover_json(Override { ..snapshot.schedule.overrides[at], span: keep })
      id = snapshot.ids[at]
      @api.request("/overrides/{id}", web.Request { ..call, method: "PUT", body: :json(body) })
    }
    :remove(at) => {
      id = snapshot.ids[at]
      response = @api.request("/overrides/{id}", web.Request { ..call, method: "DELETE" })
      _ = snapshot.ids.remove(at)
      response
    }
  }

  snapshot.version = receipt.parse_json<Receipt>().version
  snapshot.schedule.apply(write)
}

// Whether the server turned a write down for a reason that reading the schedule again won't mend.
pub fn is_refusal(failure: error.Error) -> Bool {
  failure.code.to_int() is some(status)
    and 400 <= status < 500
    and status is not 404 | 408 | 409 | 412 | 429
}

data Receipt is Json { version: Int }
data Created is Json { id: Text }

data OverrideBody is Json { role: Role, person: Text, start: Timestamp, end: Timestamp, note: Text }

fn cover_json(cover: Override) -> Text {
  json.encode(OverrideBody {
    role: cover.role,
    person: cover.person,
    start: Timestamp.of(cover.span.start),
    end: Timestamp.of(cover.span.end),
    note: cover_note(cover.role, cover.person, cover.span),
  })
}

// The note that marks an override as this command's. It repeats the other fields, so a cover that
// someone edits no longer matches it, and is from then on an override entered by hand.
//
// Changing these words would make all of the cover that exists look like that too.
fn cover_note(role: Role, person: Str, span: Span) -> Text {
  "leave-cover: {person} as {role.name} from {Timestamp.of(span.start)} to {Timestamp.of(span.end)}"
}

data ScheduleBody is Json {
  version: Int,
  time_zone: Text,
  primary: RotationBody,
  backup: RotationBody,
  overrides: List<StoredOverride>,
}

// Handoffs have to stay on the calendar.
type ShiftMinutes = Int where 1 <= it <= 100 * 366 * 24 * 60
type People = List<Text> where it.size > 0, "can't be empty"

data RotationBody is Json { start: Timestamp, shift_minutes: ShiftMinutes, people: People }

fn RotationBody.rotation(self) -> Rotation {
  Rotation { start: @start.moment(), shift: 1m * @shift_minutes, people: @people }
}

data StoredOverride is Json {
  id: Text,
  role: Role,
  person: Text,
  start: Timestamp,
  end: Timestamp,
  note: Text?,
}

fn StoredOverride.override(self) -> Override {
  (start, end) = (@start.moment(), @end.moment())
  if start >= end {
    fail error.other("override {@id} doesn't end after it starts")
  }

  span = Span { start, end }
  Override {
    role: @role,
    person: @person,
    span,
    is_cover: @note == cover_note(@role, @person, span),
  }
}
