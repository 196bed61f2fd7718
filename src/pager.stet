// The paging server's HTTP API, which README.md describes.
import error
import io
import json { Json }
import time { Timestamp }
import tzdata
import web
import zone
import ./leave
import ./schedule { ByRole, Override, Role, Rotation, Schedule, Span, Write, applied, is_of_cover }

pub type Pager { api: web.Client }

pub fn from_env() -> Pager {
  api = web.from_env(url: "PAGER_URL", bearer: "PAGER_TOKEN")
  headers: List<(Text, Text)> = [("cache-control", "no-cache")]
  Pager { api: web.Client { ..api, headers, retry: web.Retry {} } }
}

// The schedule as the server had it at one version. `ids` has the id of each of its overrides.
pub type Snapshot {
  pub readonly schedule: Schedule,
  pub readonly team_zone: zone.Zone,
  version: Int,
  ids: List<Text>,
  by_hand_ids: ProofOnly<List<Text>>,  // as the server listed them
}
  claim @ids.size == @schedule.overrides.size
  claim every j in 0..@ids.size {
    every i in 0..j { @ids[i] != @ids[j] }
  }

  // However the positions shift, no cover ever has the id of an override entered by hand.
  claim every id in @by_hand_ids { @ids.has(id) }
  claim every i, id in @ids {
    not (@schedule.overrides[i].is_cover and @by_hand_ids.has(id))
  }

pub fn Pager.read(self) -> Snapshot {
  claim never uses network except [web.Client.get_json]
  claim if succeeds {
    any web.Client.get_json<ScheduleBody>(_, _) returned body { is_snapshot_of(result, body) }
  }

  snapshot_of(@api.get_json<ScheduleBody>("/schedule"))
}

// Whether each position has the id and the override of the same row of the server's list. Only the
// rows that end as they start are left out.
spec fn is_snapshot_of(snapshot: Snapshot, body: ScheduleBody) -> Bool {
  rows = body.overrides.filter(row => not row.is_empty())
  snapshot.version == body.version and snapshot.ids.size == rows.size and every i, row in rows {
    snapshot.ids[i] == row.id
      and is_read_from(snapshot.schedule.overrides[i], row)
      and (snapshot.schedule.overrides[i].is_cover or snapshot.by_hand_ids.has(row.id))
  }
}

spec fn is_read_from(override: Override, row: StoredOverride) -> Bool {
  override.role == row.role
    and override.person == row.person
    and override.span.start == row.start.moment()
    and override.span.end == row.end.moment()
}

fn snapshot_of(body: ScheduleBody) -> Snapshot {
  claim if succeeds { is_snapshot_of(result, body) }

  team_zone =
    tzdata.load(body.time_zone) else fail error.other("unknown time zone {body.time_zone}")
  rows = body.overrides.filter(row => not row.is_empty())
  ids = rows.map(each => each.id)

  // A write mustn't be able to land on a row that's left out, either.
  known = Set.of(ids)
  if known.size != ids.size or body.overrides.any(row => row.is_empty() and known.has(row.id)) {
    fail error.other("two overrides have the same id")
  }

  rotations = ByRole { primary: body.primary.rotation(), backup: body.backup.rotation() }
  overrides = rows.map(each => each.override())
  spec by_hand = range_list(0, ids.size).filter(i => not overrides[i].is_cover).map(i => ids[i])
  Snapshot {
    schedule: Schedule { rotations, overrides },
    team_zone,
    version: body.version,
    ids,
    by_hand_ids: proof_only(by_hand),
  }
}

// Makes one write, and brings the snapshot up to date. The server refuses it unless the schedule is
// still at the snapshot's version. So a write only ever lands on the schedule that it was checked
// against, however late it arrives or however often it's sent.
//
// It fails with an `io.Error` once `leave_file` has changed. However it fails, the write may still
// have been made, and the snapshot is of no more use.
pub fn Pager.write(self, edit snapshot: Snapshot, write: Write, leave_file: leave.File) {
  proved require is_of_cover(write, snapshot.schedule)
  claim never uses network except [Pager.send]
  claim never uses Pager.send except [Pager.post, Pager.put, Pager.delete]

  // No request names an override entered by hand.
  claim before Pager.put(_, _, id, _) { not (old snapshot).by_hand_ids.has(id) }
  claim before Pager.delete(_, _, id) { not (old snapshot).by_hand_ids.has(id) }
  claim snapshot.by_hand_ids == (old snapshot).by_hand_ids

  // The request is the write that was asked for, on the version that it was checked against.
  claim before Pager.post(_, version, cover) {
    version == (old snapshot).version and write == :add(cover)
  }

  claim before Pager.put(_, version, id, cover) {
    version == (old snapshot).version
      and write is :cut(at, keep)
      and id == (old snapshot).ids[at]
      and cover == Override { ..(old snapshot).schedule.overrides[at], span: keep }
  }

  claim before Pager.delete(_, version, id) {
    version == (old snapshot).version and write is :remove(at) and id == (old snapshot).ids[at]
  }

  // The ids move with their overrides.
  claim if succeeds { snapshot.schedule == applied((old snapshot).schedule, write) }
  claim if succeeds and write is :add(_) {
    any Pager.post(_, _, _) returned created { snapshot.ids == (old snapshot).ids + [created.id] }
  }

  claim if succeeds and write is :cut(_, _) { snapshot.ids == (old snapshot).ids }
  claim if succeeds and write is :remove(at) { snapshot.ids == (old snapshot).ids.without(at) }

  match write {
    :add(cover) => {
      created = @post(snapshot.version, cover, leave_file)
      if snapshot.ids.has(created.id) {
        fail error.other("the new override's id is already in use")
      }

      snapshot.version = created.version
      snapshot.ids.push(created.id)
    }
    :cut(at, keep) => {
      cover = Override { ..snapshot.schedule.overrides[at], span: keep }
      snapshot.version = @put(snapshot.version, snapshot.ids[at], cover, leave_file).version
    }
    :remove(at) => {
      snapshot.version = @delete(snapshot.version, snapshot.ids[at], leave_file).version
      _ = snapshot.ids.remove(at)
    }
  }

  snapshot.schedule.apply(write)
}

fn Pager.post(self, version: Int, cover: Override, leave_file: leave.File) -> Created {
  claim before Pager.send(_, method, path, sent_version, _) {
    method == "POST" and path == "/overrides" and sent_version == version
  }

  @send("POST", "/overrides", version, :json(cover_json(cover)), leave_file).parse_json<Created>()
}

fn Pager.put(self, version: Int, id: Str, cover: Override, leave_file: leave.File) -> Receipt {
  claim before Pager.send(_, method, path, sent_version, _) {
    method == "PUT" and path == path_of(id) and sent_version == version
  }

  @send("PUT", path_of(id), version, :json(cover_json(cover)), leave_file).parse_json<Receipt>()
}

fn Pager.delete(self, version: Int, id: Str, leave_file: leave.File) -> Receipt {
  claim before Pager.send(_, method, path, sent_version, _) {
    method == "DELETE" and path == path_of(id) and sent_version == version
  }

  @send("DELETE", path_of(id), version, :empty, leave_file).parse_json<Receipt>()
}

fn path_of(id: Str) -> Url { "/overrides/{id}" }

fn Pager.send(
  self,
  method: Str,
  path: Url,
  version: Int,
  body: web.Body,
  leave_file: leave.File,
) -> web.Response {
  claim never uses network except [web.Client.send]
  claim before web.Client.send(_, sent_path, call) {
    sent_path == path and call.method == method and call.headers == [("if-match", "\"{version}\"")]
  }

  headers: [(Str, Str)] = [("if-match", "\"{version}\"")]
  call = web.Request { method, headers, body, effect: :repeatable }
  var stale: io.Error? = none
  reply = web.with_retries(call, web.Retry { keep_last_response: true }, () => {
    leave_file.check_unchanged() catch e {
      stale = e
      return :canceled(none)
    }

    // Otherwise the client would send it again by itself, with no look at the file.
    @api.send(path, web.Request { ..call, effect: :once })
  })

  if stale is some(e) { fail e }
  reply.require_success(call)
}

// Whether the server turned a write down for a reason that reading the schedule again won't mend.
pub fn is_refusal(failure: error.Error) -> Bool {
  failure.code.to_int() is some(status)
    and 400 <= status < 500
    and status is not 404 | 408 | 409 | 412 | 429
}

data Receipt is Json { version: Int }
data Created is Json { id: Text, version: Int }

data OverrideBody is Json { role: Role, person: Text, start: Timestamp, end: Timestamp, note: Text }

fn cover_json(cover: Override) -> Text {
  json.encode(OverrideBody {
    role: cover.role,
    person: cover.person,
    start: Timestamp.of(cover.span.start),
    end: Timestamp.of(cover.span.end),
    note: cover_note(cover.role, cover.person, cover.span),
  })
}

// The note that marks an override as this command's. It repeats the other fields, so a cover that
// someone edits no longer matches it, and is from then on an override entered by hand.
//
// Changing these words would make all of the cover that exists look like that too.
fn cover_note(role: Role, person: Str, span: Span) -> Text {
  "leave-cover: {person} as {role.name} from {Timestamp.of(span.start)} to {Timestamp.of(span.end)}"
}

data ScheduleBody is Json {
  version: Int,
  time_zone: Text,
  primary: RotationBody,
  backup: RotationBody,
  overrides: List<StoredOverride>,
}

// Handoffs have to stay on the calendar.
type ShiftMinutes = Int where 1 <= it <= 100 * 366 * 24 * 60
type People = List<Text> where it.size > 0, "can't be empty"

data RotationBody is Json { start: Timestamp, shift_minutes: ShiftMinutes, people: People }

fn RotationBody.rotation(self) -> Rotation {
  Rotation { start: @start.moment(), shift: 1m * @shift_minutes, people: @people }
}

data StoredOverride is Json {
  id: Text,
  role: Role,
  person: Text,
  start: Timestamp,
  end: Timestamp,
  note: Text?,
}

// Whether it ends as it starts, to the microsecond, and so puts nobody on call.
fn StoredOverride.is_empty(self) -> Bool { @start <= @end and @start.moment() == @end.moment() }

fn StoredOverride.override(self) -> Override {
  claim if succeeds { is_read_from(result, self) }

  (start, end) = (@start.moment(), @end.moment())
  if start >= end {
    fail error.other("override {@id} doesn't end after it starts")
  }

  span = Span { start, end }
  Override {
    role: @role,
    person: @person,
    span,
    is_cover: @note == cover_note(@role, @person, span),
  }
}
